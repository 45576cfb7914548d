// The fields for when some wording stops being true.
import calls
import time { Date, TimeOfDay }
import ../../share/uk_time { Minute }
import ../../src/board { Board }
import ./layout { Field }

// `offered` is the minute that the fields were filled from. They can't tell which 01:30 that was on
// the night that the clocks go back.
pub data TypedExpiry {
  day: Date? = none,
  at: TimeOfDay? = none,
  is_timeless: Bool = false,
  offered: Minute? = none,
}

pub fn TypedExpiry.new(minute: Minute) -> TypedExpiry {
  TypedExpiry { day: uk_time.date_of(minute), at: uk_time.time_of(minute), offered: minute }
}

// This fails if a field is blank, so that a blank is never taken for wording that doesn't date.
pub fn TypedExpiry.expires(self) -> Minute? {
  if @is_timeless { return none }
  some(@minute() else fail calls.invalid("Say when the wording stops being true."))
}

pub fn TypedExpiry.minute(self) -> Minute? {
  if @offered is some(offered) and self == TypedExpiry(offered) { return offered }
  uk_time.earliest(try @day, try @at)
}

// An expiry that the dialog offers is the one that's sent, unless the editor changes it.
pub proof fn offered_expiry_is_sent(minute: Minute) {
  claim TypedExpiry(minute).expires() returns sent and sent == some(minute)
}

// For wording that `starts` later, only the ready-made expiries after that are offered.
pub view ExpiryFields(
  edit typed: TypedExpiry,
  watch: Board,
  starts: Minute? = none,
  autofocus: Bool = false,
) {
  offers = suggestions(watch).filter(((_, minute)) => minute > (starts else watch.now))

  <fieldset class="expiry">
    <legend>"When does it stop being true?"</legend>
    <div class="row" hidden={offers.is_empty()}>
      for i, (label, minute) in offers key label {
        <button
          type="button"
          class="small"
          autofocus={autofocus and i == 0}
          on.click={@typed = TypedExpiry(minute)}
        >
          {label}
        </button>
      }
    </div>
    <div class="pair">
      <Field label="Day" type="date" value={edit @typed.day} disabled={@typed.is_timeless}/>
      <Field label="UK time" type="time" value={edit @typed.at} disabled={@typed.is_timeless}/>
    </div>
    <label><input type="checkbox" checked={edit @typed.is_timeless}/>"It doesn’t date"</label>
  </fieldset>
}

fn suggestions(watch: Board) -> List<(Text, Minute)> {
  today = uk_time.date_of(watch.now)
  var found: List<(Text, Minute)> = [
    ("At midnight", uk_time.start_of(uk_time.days_after(today, 1))),
  ]
  if watch.night.ends is some(back) { found.push(("When someone is back", back)) }
  found.push(("Midnight tomorrow", uk_time.start_of(uk_time.days_after(today, 2))))
  found
}
