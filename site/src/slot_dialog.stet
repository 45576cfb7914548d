// The dialog in which an editor changes a slot. It says what the slot has and what has happened to
// it since, around whichever form they chose.
import widgets/dialog
import ../../share/uk_time { Minute }
import ../../src/board { Board, WatchedSlot }
import ./entry_text { Byline, Quoted }
import ./layout { Name }
import ./line_up_forms { CancelForm, LineUpForm }
import ./messages { DialogMessages }
import ./open_slot { OpenSlot }
import ./slot_news { entry_key, SlotNews }
import ./waiting_list { WaitingList }
import ./wording_forms { ConfirmForm, ReplaceForm }

pub type Choice = replace | confirm | line_up | cancel(starts: Minute)

pub view SlotDialog(choice: Choice, slot: WatchedSlot, watch: Board, on.close) {
  var seen = slot
  live open = OpenSlot { slot, seen: @seen, now: watch.now, night: watch.night }

  <dialog.AlertDialog class="slot-dialog" aria-label={slot.name} on.close={on.close()}>
    <ChosenForm choice={choice} open={@open} on.close={on.close()}>
      view summary() {
        <h2><Name text={slot.name}/></h2>
        <div class="quoted">
          <Quoted entry={@seen.latest}/>
          <small class="muted"><Byline entry={@seen.latest} now={watch.now}/></small>
          <WaitingList changes={@seen.waiting} now={watch.now}/>
        </div>
        if @open.has_changed() {
          <SlotNews seen={@seen} slot={slot} now={watch.now} on.read={@seen = slot}/>
        }
      }
    </ChosenForm>
    <DialogMessages/>
  </dialog.AlertDialog>
}

// Each form draws the `summary` above its fields, so that they scroll together and its buttons stay
// put. It also names its first focus, which would otherwise go to the part that scrolls.
view ChosenForm(choice: Choice, open: OpenSlot, summary: view(), on.close) {
  match choice {
    :replace => <ReplaceForm open={open} summary={summary} on.close={on.close()}/>
    // Confirm's expiry is about the entry that was seen, so it starts afresh if the editor carries
    // on from another. The other forms hold the editor's own words and times, and keep them.
    :confirm => <ConfirmForm
      key={entry_key(open.seen)}
      open={open}
      summary={summary}
      on.close={on.close()}
    />
    :line_up => <LineUpForm open={open} summary={summary} on.close={on.close()}/>
    :cancel(starts) => <CancelForm
      starts={starts}
      open={open}
      summary={summary}
      on.close={on.close()}
    />
  }
}
