// One slot on the board: its wording, how that fares through the night, and what to do about it.
import icons { Icon }
import widgets/toasts
import ../../share/direction { isolated }
import ../../share/forecast
import ../../share/spans { Span }
import ../../share/uk_time { Minute }
import ../../share/versions { Version }
import ../../src/board { Board, WatchedSlot }
import ../../src/wording
import ./entry_text { Byline, Query, Quoted }
import ./layout { Name }
import ./slot_dialog { Choice }
import ./timeline { Bar, Mark, Track }
import ./waiting_list { WaitingList }

pub view BoardRow(slot: WatchedSlot, watch: Board, window: Span, on.choose: Choice) {
  <li class.flagged={slot.is_flagged}>
    <div class="promotion">
      <a class="slot-name" href="/history/{slot.id}"><Name text={slot.name}/></a>
      <Quoted entry={slot.latest}/>
      <div class="byline">
        <small class="muted"><Byline entry={slot.latest} now={watch.now}/></small>
        if slot.offers_undo { <UndoButton slot={slot}/> }
      </div>
    </div>
    <Lifeline slot={slot} watch={watch} window={window}/>
    <div class="outlook"><Outlook slot={slot} watch={watch}/></div>
    <div class="choices">
      if slot.is_retired {
        <span class="badge">"Retired"</span>
      } else {
        <Choices slot={slot} on.choose={on.choose(value)}/>
      }
    </div>
    if not slot.waiting.is_empty() {
      <div class="lined-up">
        <WaitingList changes={slot.waiting} now={watch.now}>
          view buttons(change) {
            <button
              class="ghost small"
              aria-label="Cancel {slot.name} at {uk_time.when(change.starts, watch.now)}"
              on.click={on.choose(:cancel(change.starts))}
            >
              "Cancel"
            </button>
          }
        </WaitingList>
      </div>
    }
  </li>
}

view Choices(slot: WatchedSlot, on.choose: Choice) {
  if slot.latest.promotion is none {
    <button class="ghost" aria-label="Add wording to {slot.name}" on.click={on.choose(:replace)}>
      "Add wording"
    </button>
  } else {
    <button
      class.ghost={not slot.is_flagged}
      aria-label="Replace {slot.name}"
      on.click={on.choose(:replace)}
    >
      "Replace"
    </button>
    <button
      class.ghost={not slot.is_flagged}
      aria-label="Confirm {slot.name}"
      on.click={on.choose(:confirm)}
    >
      "Confirm"
    </button>
  }
  <button
    class.ghost={not slot.is_flagged}
    aria-label="Line up {slot.name}"
    on.click={on.choose(:line_up)}
  >
    "Line up"
  </button>
}

view UndoButton(slot: WatchedSlot) {
  <button
    class="small"
    aria-label="Undo {slot.name}"
    on.click={
      await Server.wording.undo(slot.id, slot.revision)
      toasts.show("Your change to {isolated(slot.name)} is undone.")
    }
  >
    <Icon name={icons.undo_2}/>"Undo"
  </button>
}

view Lifeline(slot: WatchedSlot, watch: Board, window: Span) {
  starts = watch.night.starts
  unstaffed = Span { start: starts, end: watch.night.ends else max(starts, window.end) }

  <Track window={window} unstaffed={[unstaffed]} now={watch.now}>
    for span in true_stretches(slot.revision.versions(), window.end) key span.start {
      <Bar window={window} span={span} kind="fresh"/>
    }
    for spell in slot.spells key spell.start {
      end = max(spell.start, spell.end else unstaffed.end)
      <Bar window={window} span={Span { start: spell.start, end }} kind="stale"/>
    }
    for change in slot.waiting { <Mark window={window} minute={change.starts}/> }
  </Track>
}

// Each wording is true until it expires or the next change goes up, or else to the track's `end`.
fn true_stretches(in_order: [Version], end: Minute) -> List<Span> {
  var stretches = List<Span>()
  for i, version in in_order {
    promotion = version.promotion else continue
    until = min(promotion.expires else end, in_order.get(i + 1)?.at else end)
    stretches.push(Span { start: version.at, end: max(version.at, until) })
  }

  stretches
}

view Outlook(slot: WatchedSlot, watch: Board) {
  match forecast.expiry(slot.spells) {
    some(expiry) if slot.is_flagged => <Warning
      expiry={expiry}
      stale_minutes={slot.stale_minutes}
      watch={watch}
    />
    some(expiry) => {
      <strong>"True when someone is back"</strong>
      <small class="muted">"Until {uk_time.when(expiry, watch.now)}"</small>
    }
    none if not slot.waiting.is_empty() => <strong>"Won’t go stale"</strong>
    none => if slot.latest.promotion is not none { <strong>"Doesn’t date"</strong> }
  }
  <Query promotion={slot.latest.promotion}/>
}

view Warning(expiry: Minute, stale_minutes: Int?, watch: Board) {
  <strong class="danger">
    match stale_minutes {
      some(minutes) => "Stale for {uk_time.length(minutes)}"
      none => "Stale indefinitely"
    }
  </strong>
  <small class="muted">"From {uk_time.when(expiry, watch.now)}"</small>
  if expiry <= watch.now {
    <span class="badge danger">"Stale now, {uk_time.length(watch.now - expiry)} so far"</span>
  }
}
