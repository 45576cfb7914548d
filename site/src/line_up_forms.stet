// Where an editor lines up a change for later, or cancels one.
import calls
import widgets/toasts
import ../../share/direction { isolated }
import ../../share/uk_time { Minute }
import ../../src/board { WatchedSlot }
import ../../src/line_ups
import ./expiry_fields { ExpiryFields, TypedExpiry }
import ./forecasts { CancelForecast, ChangeForecast }
import ./layout { Field }
import ./open_slot { OpenSlot }
import ./typed_time { TypedTime }

table Kind  | label: Str {
  wording   | "Put up wording"
  take_down | "Take it down"
}

pub view LineUpForm(open: OpenSlot, summary: view(), on.close) {
  var start = offered_start(open.seen, open.now).map(minute => TypedTime(minute)) else TypedTime {}
  var expiry = TypedExpiry.on_day_of(offered_start(open.seen, open.now) else open.now)
  var kind = Kind.wording

  <form
    on.submit={
      starts = @start.minute() else fail calls.invalid("Say when the change starts.")
      if @kind is :take_down {
        await Server.line_ups.add_take_down(open.slot.id, open.seen.revision, starts)
      } else {
        // allow(unchecked-edit): the wording starts blank, and `seen` guards what it follows.
        await Server.line_ups.add_wording(
          open.slot.id,
          open.seen.revision,
          starts,
          @expiry.expires(),
          form,
        )
      }

      toasts.show("{isolated(open.slot.name)} has its change lined up.", kind: :success)
      on.close()
    }
  >
    <div class="dialog-body">
      summary()
      <fieldset class="expiry">
        <legend>"When does the change start?"</legend>
        <div class="pair">
          <Field label="Start day" type="date" value={edit @start.day} autofocus/>
          <Field label="UK start time" type="time" value={edit @start.at}/>
        </div>
        <div class="row kinds">
          for choice in Kind.all {
            <label>
              <input type="radio" name="kind" checked={@kind == choice} on.change={@kind = choice}/>
              {choice.label}
            </label>
          }
        </div>
      </fieldset>
      <div class="stack" hidden={@kind is :take_down}>
        <div>
          <label>
            "New wording"
            <textarea name="wording" dir="auto" rows="2" required={@kind is :wording}></textarea>
          </label>
        </div>
        <ExpiryFields typed={edit @expiry} open={open} starts={@start.minute()}/>
      </div>
      <ChangeForecast
        starts={@start.minute()}
        change={if @kind is :wording { :wording(@expiry) } else { :take_down }}
        open={open}
      />
    </div>
    <footer>
      <button type="button" on.click={on.close()}>"Cancel"</button>
      <button class="primary">"Line it up"</button>
    </footer>
  </form>
}

// The expiry of the slot's last wording, counting what's lined up, if that's still to come and
// has no change yet.
fn offered_start(slot: WatchedSlot, now: Minute) -> Minute? {
  waiting = slot.waiting.filter_map(change => copy change.promotion)
  last = waiting.last() else try slot.latest.promotion
  expiry = try last.expires
  is_free = slot.waiting.all(change => change.starts != expiry)
  if expiry > now and is_free { expiry } else { none }
}

// A cancelled change leaves no trace, so the editor first sees what the slot would do without it.
// That stays by the buttons, where a long line-up can't push it out of sight.
pub view CancelForm(starts: Minute, open: OpenSlot, summary: view(), on.close) {
  begins = uk_time.when(starts, open.now)

  if open.seen.waiting.any(change => change.starts == starts) {
    <form
      on.submit={
        await Server.line_ups.cancel(open.slot.id, open.seen.revision, starts)
        toasts.show("That change to {isolated(open.slot.name)} is cancelled.")
        on.close()
      }
    >
      <div class="dialog-body">summary()</div>
      <div class="dialog-question">
        <strong>"Cancel the change for {begins}?"</strong>
        <CancelForecast starts={starts} open={open}/>
      </div>
      <footer>
        <button type="button" autofocus on.click={on.close()}>"Keep it"</button>
        <button class="danger">"Cancel the change"</button>
      </footer>
    </form>
  } else {
    <div class="dialog-body">summary()</div>
    <p class="dialog-question">"The change for {begins} is no longer waiting."</p>
    <footer><button type="button" on.click={on.close()}>"Close"</button></footer>
  }
}
