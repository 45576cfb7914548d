// Where an editor records a replacement, takes the wording down, or confirms that it will last.
import widgets/toasts
import ../../share/direction { isolated }
import ../../share/night { Night }
import ../../share/uk_time { Minute }
import ../../src/board { ShownEntry }
import ../../src/wording
import ./expiry_fields { ExpiryFields, TypedExpiry }
import ./forecasts { WordingForecast }
import ./open_slot { OpenSlot }

pub view ReplaceForm(open: OpenSlot, summary: view(), on.close) {
  var expiry = TypedExpiry.on_day_of(open.now)
  var cancels_waiting = false

  <form
    on.submit={
      // allow(unchecked-edit): the wording starts blank, and `seen` guards what it replaces.
      await Server.wording.replace(open.slot.id, open.seen.revision, @expiry.expires(), form)
      toasts.show("{isolated(open.slot.name)} has its new wording.", kind: :success)
      on.close()
    }
  >
    <div class="dialog-body">
      summary()
      <div>
        <label>
          "New wording" <textarea name="wording" dir="auto" rows="2" required autofocus></textarea>
        </label>
      </div>
      <ExpiryFields typed={edit @expiry} open={open}/>
      if not open.seen.waiting.is_empty() {
        <label>
          <input type="checkbox" name="cancels_waiting" checked={edit @cancels_waiting}/>
          "Cancel what’s lined up too"
        </label>
      }
      <WordingForecast expiry={@expiry} open={open} cancels_waiting={@cancels_waiting}/>
    </div>
    <footer>
      if open.seen.latest.promotion is not none {
        <button
          type="button"
          class="ghost take-down"
          on.click={
            await Server.wording.take_down(open.slot.id, open.seen.revision, @cancels_waiting)
            toasts.show("{isolated(open.slot.name)} is now empty.")
            on.close()
          }
        >
          "Take it down instead"
        </button>
      }
      <button type="button" on.click={on.close()}>"Cancel"</button>
      <button class="primary">"Record wording"</button>
    </footer>
  </form>
}

pub view ConfirmForm(open: OpenSlot, summary: view(), on.close) {
  var expiry = first_offer(open.seen.latest, open.now, open.night)

  <form
    on.submit={
      await Server.wording.confirm(open.slot.id, open.seen.revision, @expiry.expires())
      toasts.show("{isolated(open.slot.name)} is confirmed.", kind: :success)
      on.close()
    }
  >
    <div class="dialog-body">
      summary()
      // Once the slot has changed, the expiry that was seen may no longer apply.
      if not open.has_changed() and stale_since(open.seen.latest, open.now) is some(since) {
        <p class="alert danger" role="alert">
          "This has been stale since {uk_time.when(since, open.now)}."
        </p>
      }
      <ExpiryFields typed={edit @expiry} open={open} autofocus={true}/>
      <WordingForecast expiry={@expiry} open={open}/>
    </div>
    <footer>
      <button type="button" on.click={on.close()}>"Cancel"</button>
      <button class="primary">"Confirm it will last"</button>
    </footer>
  </form>
}

fn stale_since(seen: ShownEntry, now: Minute) -> Minute? {
  expiry = try seen.promotion?.expires
  if expiry <= now { expiry } else { none }
}

// A confirmation starts out as the least that would last until someone is back. If the wording is
// already stale, it starts blank, so that the editor has to choose.
fn first_offer(seen: ShownEntry, now: Minute, coming: Night) -> TypedExpiry {
  if stale_since(seen, now) is not none { return TypedExpiry {} }
  expiry = seen.promotion?.expires else return TypedExpiry { is_timeless: true }
  TypedExpiry(max(expiry, coming.ends else expiry))
}

// Pressing Confirm twice never clears the flag from wording that's already untrue. For any other
// wording it lasts until someone is back, if anyone is due, and never brings the expiry forward.
pub proof fn only_true_wording_is_confirmed_unasked(
  seen: ShownEntry,
  now: Minute,
  coming: Night,
  expiry: Minute,
) {
  require seen.promotion?.expires == expiry

  spec offered = first_offer(seen, now, coming)
  claim if expiry <= now { offered.expires() fails _ }
  claim if expiry > now {
    offered.expires() returns sent
      and sent is some(minute)
      and minute >= expiry
      and (coming.ends is none or not coming.flags(minute))
  }
}
