// The first screen, which an editor checks before going home.
import tab
import ../../share/forecast
import ../../share/spans { Span }
import ../../src/account
import ../../src/board { Board, WatchedSlot }
import ./board_row { BoardRow }
import ./freshness { freshness }
import ./layout { Shell }
import ./night_banner { NightBanner }
import ./slot_dialog { Choice, SlotDialog }
import ./timeline { Axis, Key }

data Opened { slot_id: Text, choice: Choice }

view BoardScreen() at "/" in Shell {
  live watch = await Server.board.tonight()
  live is_chief = await Server.account.is_chief()
  live age = freshness(@watch)
  live flagged = @watch.slots
    .filter(slot => slot.is_flagged)
    .sorted_by(slot => forecast.expiry(slot.spells) else 0)
  live others = @watch.slots.filter(slot => not slot.is_flagged)

  // The dialog isn't a row's, since a colleague's change can move that row to the other group.
  var opened: Opened? = none
  live opened_slot =
    @watch.slots.first_where(slot => @opened?.slot_id == slot.id and not slot.is_retired)

  // A dialog that goes with its retired slot stays closed if the slot is brought back.
  task forget_dialog {
    run while @opened is not none and @opened_slot is none

    @opened = none
  }

  // A hidden tab doesn't follow changes, but the count in its title still shows.
  task refresh_title {
    run while not tab.visible

    loop {
      await sleep(30s)
      Server.refresh()
    }
  }

  if not @flagged.is_empty() { <title>"({@flagged.size}) Still True at Breakfast"</title> }
  <NightBanner watch={@watch} is_out_of_date={@age.is_out_of_date}/>
  if @watch.slots.is_empty() {
    <div class="empty">
      if @is_chief {
        <a class="button primary" href="/slots">"Add the homepage’s slots"</a>
      } else {
        <p>"The homepage’s slots will be here once a chief has added them."</p>
      }
    </div>
  }
  <SlotGroup
    title="Flagged for the night"
    slots={@flagged}
    watch={@watch}
    on.open={@opened = value}
  />
  <SlotGroup
    title={if @age.is_out_of_date { "Not flagged when last updated" } else { "Safe to leave" }}
    slots={@others}
    watch={@watch}
    on.open={@opened = value}
  />
  if @opened is some(opened) and @opened_slot is some(slot) {
    <SlotDialog
      key={slot.id}
      choice={opened.choice}
      slot={slot}
      watch={@watch}
      on.close={@opened = none}
    />
  }
  if not @watch.slots.is_empty() {
    <div class="row legend">
      <Key kind="now">"Now"</Key>
      <Key kind="fresh">"True"</Key>
      <Key kind="stale">"Stale"</Key>
      <Key kind="change">"Lined-up change"</Key>
      <Key kind="unstaffed">"Desk empty"</Key>
    </div>
  }
}

view SlotGroup(title: Str, slots: [WatchedSlot], watch: Board, on.open: Opened) {
  if slots.is_empty() { return }

  window = window_for(watch)

  <div class="panel">
    <div class="board-heading">
      <h2>"{title} "<span class="badge">"{slots.size}"</span></h2>
      <Axis window={window}/>
    </div>
    <ul class="board-rows">
      for slot in slots {
        <BoardRow
          slot={slot}
          watch={watch}
          window={window}
          on.choose={on.open(Opened { slot_id: slot.id, choice: value })}
        />
      }
    </ul>
  </div>
}

// The tracks run from just before now until just after someone is back, for up to four days.
fn window_for(watch: Board) -> Span {
  back = watch.night.ends else (watch.night.starts + 12 * 60)
  ahead = min(back - watch.now, 4 * 24 * 60)
  margin = max(60, ahead / 7)
  Span { start: watch.now - margin, end: watch.now + ahead + margin }
}
