// Where an editor records a replacement, or confirms that the wording will last.
import widgets/dialog
import widgets/toasts
import ../../share/uk_time { Minute }
import ../../src/board { Board, ShownEntry, WatchedSlot }
import ../../src/wording
import ./entry_text { byline, Quoted }
import ./expiry_fields { ExpiryFields, TypedExpiry }

pub type Choice = replace | confirm

pub view WordingDialog(choice: Choice, slot: WatchedSlot, watch: Board, on.close) {
  // The board follows colleagues' changes, but this only does once the editor says that they've
  // read them. Until then the server refuses the form.
  var seen = slot.latest

  <dialog.AlertDialog class="wording-dialog" aria-label={slot.name} on.close={on.close()}>
    <div class="stack">
      <h2>{slot.name}</h2>
      <div class="quoted">
        <Quoted entry={@seen}/><small class="muted">{byline(@seen, watch.now)}</small>
      </div>
      if slot.latest.number != @seen.number {
        <div class="quoted overtaken" role="alert">
          <strong class="warning">"This slot has changed since you opened it"</strong>
          <Quoted entry={slot.latest}/>
          <small class="muted">{byline(slot.latest, watch.now)}</small>
          <button type="button" class="small" on.click={@seen = slot.latest}>
            "Carry on from this"
          </button>
        </div>
      }
      match choice {
        :replace => <ReplaceForm slot={slot} seen={@seen} watch={watch} on.close={on.close()}/>
        :confirm => <ConfirmForm
          key={@seen.number}
          slot={slot}
          seen={@seen}
          watch={watch}
          on.close={on.close()}
        />
      }
    </div>
  </dialog.AlertDialog>
}

view ReplaceForm(slot: WatchedSlot, seen: ShownEntry, watch: Board, on.close) {
  var expiry = TypedExpiry { day: uk_time.date_of(watch.now) }

  <form
    on.submit={
      // allow(unchecked-edit): the wording starts blank, and `seen` guards what it replaces.
      await Server.wording.replace(slot.id, seen.number, @expiry.expires(), form)
      toasts.show("{slot.name} has its new wording.", kind: :success)
      on.close()
    }
  >
    <div>
      <label>"New wording" <textarea name="wording" rows="2" required autofocus></textarea></label>
    </div>
    <ExpiryFields typed={edit @expiry} watch={watch}/>
    <footer>
      if seen.promotion is not none {
        <button
          type="button"
          class="ghost take-down"
          on.click={
            await Server.wording.take_down(slot.id, seen.number)
            toasts.show("{slot.name} is now empty.")
            on.close()
          }
        >
          "Take it down instead"
        </button>
      }
      <button type="button" on.click={on.close()}>"Cancel"</button>
      <button class="primary">"Record wording"</button>
    </footer>
  </form>
}

view ConfirmForm(slot: WatchedSlot, seen: ShownEntry, watch: Board, on.close) {
  var expiry = first_offer(seen, watch)

  <form
    on.submit={
      await Server.wording.confirm(slot.id, seen.number, @expiry.expires())
      toasts.show("{slot.name} is confirmed.", kind: :success)
      on.close()
    }
  >
    // Once a colleague has recorded something, the expiry that was seen no longer applies.
    if slot.latest.number == seen.number and stale_since(seen, watch) is some(since) {
      <p class="alert danger" role="alert">
        "This has been stale since {uk_time.when(since, watch.now)}."
      </p>
    }
    <ExpiryFields typed={edit @expiry} watch={watch}/>
    <footer>
      <button type="button" on.click={on.close()}>"Cancel"</button>
      <button class="primary">"Confirm it will last"</button>
    </footer>
  </form>
}

fn stale_since(seen: ShownEntry, watch: Board) -> Minute? {
  expiry = try seen.promotion?.expires
  if expiry <= watch.now { expiry } else { none }
}

// A confirmation starts out as the least that would last until someone is back. If the wording is
// already stale, it starts blank, so that the editor has to choose.
fn first_offer(seen: ShownEntry, watch: Board) -> TypedExpiry {
  if stale_since(seen, watch) is not none { return TypedExpiry {} }
  expiry = seen.promotion?.expires else return TypedExpiry { is_timeless: true }
  TypedExpiry(max(expiry, watch.night.ends else expiry))
}

// Pressing Confirm twice never clears the flag from wording that's already untrue. For any other
// wording it does so if anyone is due, and never brings the expiry forward.
pub proof fn only_true_wording_is_confirmed_unasked(
  seen: ShownEntry,
  watch: Board,
  expiry: Minute,
) {
  require seen.promotion?.expires == expiry

  spec offered = first_offer(seen, watch)
  claim if expiry <= watch.now { offered.expires() fails _ }
  claim if expiry > watch.now {
    offered.expires() returns sent
      and sent is some(minute)
      and minute >= expiry
      and (watch.night.ends is none or not watch.night.flags(minute))
  }
}
