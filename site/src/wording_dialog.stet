// Where an editor records a replacement, confirms that the wording will last, or changes what's
// lined up.
import widgets/dialog
import widgets/toasts
import ../../share/direction { isolated }
import ../../share/uk_time { Minute }
import ../../src/board { Board, ShownEntry, WatchedSlot }
import ../../src/wording
import ./entry_text { Byline, Quoted }
import ./expiry_fields { ExpiryFields, TypedExpiry }
import ./forecasts { WordingForecast }
import ./layout { Name }
import ./line_up_forms { CancelForm, LineUpForm }
import ./messages { DialogMessages }
import ./slot_news { entry_key, SlotNews }
import ./waiting_list { WaitingList }

pub type Choice = replace | confirm | line_up | cancel(starts: Minute)

pub view WordingDialog(choice: Choice, slot: WatchedSlot, watch: Board, on.close) {
  // The board follows colleagues' changes, but this only does once the editor says that they've
  // read them. Until then the server refuses the form.
  var seen = slot

  <dialog.AlertDialog class="wording-dialog" aria-label={slot.name} on.close={on.close()}>
    <ChosenForm choice={choice} slot={slot} seen={@seen} watch={watch} on.close={on.close()}>
      view summary() {
        <h2><Name text={slot.name}/></h2>
        <div class="quoted">
          <Quoted entry={@seen.latest}/>
          <small class="muted"><Byline entry={@seen.latest} now={watch.now}/></small>
          <WaitingList changes={@seen.waiting} now={watch.now}/>
        </div>
        if slot.revision != @seen.revision {
          <SlotNews seen={@seen} slot={slot} now={watch.now} on.read={@seen = slot}/>
        }
      }
    </ChosenForm>
    <DialogMessages/>
  </dialog.AlertDialog>
}

// Each form draws the `summary` above its fields, so that they scroll together and its buttons stay
// put. It also names its first focus, which would otherwise go to the part that scrolls.
view ChosenForm(
  choice: Choice,
  slot: WatchedSlot,
  seen: WatchedSlot,
  watch: Board,
  summary: view(),
  on.close,
) {
  match choice {
    :replace => <ReplaceForm
      slot={slot}
      seen={seen}
      watch={watch}
      summary={summary}
      on.close={on.close()}
    />
    :confirm => <ConfirmForm
      key={entry_key(seen)}
      slot={slot}
      seen={seen}
      watch={watch}
      summary={summary}
      on.close={on.close()}
    />
    :line_up => <LineUpForm
      key={slot.id}
      slot={slot}
      seen={seen}
      watch={watch}
      summary={summary}
      on.close={on.close()}
    />
    :cancel(starts) => <CancelForm
      starts={starts}
      slot={slot}
      seen={seen}
      watch={watch}
      summary={summary}
      on.close={on.close()}
    />
  }
}

view ReplaceForm(slot: WatchedSlot, seen: WatchedSlot, watch: Board, summary: view(), on.close) {
  var expiry = TypedExpiry { day: uk_time.date_of(watch.now) }
  var cancels_waiting = false

  <form
    on.submit={
      // allow(unchecked-edit): the wording starts blank, and `seen` guards what it replaces.
      await Server.wording.replace(slot.id, seen.revision, @expiry.expires(), form)
      toasts.show("{isolated(slot.name)} has its new wording.", kind: :success)
      on.close()
    }
  >
    <div class="dialog-body">
      summary()
      <div>
        <label>
          "New wording" <textarea name="wording" dir="auto" rows="2" required autofocus></textarea>
        </label>
      </div>
      <ExpiryFields typed={edit @expiry} watch={watch}/>
      if not seen.waiting.is_empty() {
        <label>
          <input type="checkbox" name="cancels_waiting" checked={edit @cancels_waiting}/>
          "Cancel what’s lined up too"
        </label>
      }
      <WordingForecast
        typed={@expiry}
        waiting={if @cancels_waiting { [] } else { slot.revision.waiting[..] }}
        slot={slot}
        watch={watch}
      />
    </div>
    <footer>
      if seen.latest.promotion is not none {
        <button
          type="button"
          class="ghost take-down"
          on.click={
            await Server.wording.take_down(slot.id, seen.revision, @cancels_waiting)
            toasts.show("{isolated(slot.name)} is now empty.")
            on.close()
          }
        >
          "Take it down instead"
        </button>
      }
      <button type="button" on.click={on.close()}>"Cancel"</button>
      <button class="primary">"Record wording"</button>
    </footer>
  </form>
}

view ConfirmForm(slot: WatchedSlot, seen: WatchedSlot, watch: Board, summary: view(), on.close) {
  var expiry = first_offer(seen.latest, watch)

  <form
    on.submit={
      await Server.wording.confirm(slot.id, seen.revision, @expiry.expires())
      toasts.show("{isolated(slot.name)} is confirmed.", kind: :success)
      on.close()
    }
  >
    <div class="dialog-body">
      summary()
      // Once the slot has changed, the expiry that was seen may no longer apply.
      if slot.revision == seen.revision and stale_since(seen.latest, watch) is some(since) {
        <p class="alert danger" role="alert">
          "This has been stale since {uk_time.when(since, watch.now)}."
        </p>
      }
      <ExpiryFields typed={edit @expiry} watch={watch} autofocus={true}/>
      <WordingForecast typed={@expiry} waiting={slot.revision.waiting} slot={slot} watch={watch}/>
    </div>
    <footer>
      <button type="button" on.click={on.close()}>"Cancel"</button>
      <button class="primary">"Confirm it will last"</button>
    </footer>
  </form>
}

fn stale_since(seen: ShownEntry, watch: Board) -> Minute? {
  expiry = try seen.promotion?.expires
  if expiry <= watch.now { expiry } else { none }
}

// A confirmation starts out as the least that would last until someone is back. If the wording is
// already stale, it starts blank, so that the editor has to choose.
fn first_offer(seen: ShownEntry, watch: Board) -> TypedExpiry {
  if stale_since(seen, watch) is not none { return TypedExpiry {} }
  expiry = seen.promotion?.expires else return TypedExpiry { is_timeless: true }
  TypedExpiry(max(expiry, watch.night.ends else expiry))
}

// Pressing Confirm twice never clears the flag from wording that's already untrue. For any other
// wording it lasts until someone is back, if anyone is due, and never brings the expiry forward.
pub proof fn only_true_wording_is_confirmed_unasked(
  seen: ShownEntry,
  watch: Board,
  expiry: Minute,
) {
  require seen.promotion?.expires == expiry

  spec offered = first_offer(seen, watch)
  claim if expiry <= watch.now { offered.expires() fails _ }
  claim if expiry > watch.now {
    offered.expires() returns sent
      and sent is some(minute)
      and minute >= expiry
      and (watch.night.ends is none or not watch.night.flags(minute))
  }
}
