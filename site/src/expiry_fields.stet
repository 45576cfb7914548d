// The fields for when some wording stops being true.
import calls
import ../../share/forecast { Turn }
import ../../share/uk_time { Minute }
import ./layout { Field }
import ./open_slot { OpenSlot }
import ./typed_time { TypedTime }

// The time stays in its fields while "It doesn’t date" is ticked.
pub data TypedExpiry { time: TypedTime = TypedTime {}, is_timeless: Bool = false }

pub fn TypedExpiry.new(minute: Minute) -> TypedExpiry { TypedExpiry { time: TypedTime(minute) } }

// An expiry with only its day filled in, which is that of this minute.
pub fn TypedExpiry.on_day_of(minute: Minute) -> TypedExpiry {
  TypedExpiry { time: TypedTime { day: uk_time.date_of(minute) } }
}

// This fails if a field is blank, so that a blank is never taken for wording that doesn't date.
pub fn TypedExpiry.expires(self) -> Minute? {
  if @is_timeless { return none }
  some(@time.minute() else fail calls.invalid("Say when the wording stops being true."))
}

// For wording that goes up `at` that minute. This is none while a field is blank.
pub fn TypedExpiry.turn_from(self, at: Minute) -> Turn? {
  Turn { at, expires: if @is_timeless { none } else { some(try @time.minute()) } }
}

// An expiry that the dialog offers is the one that's sent, unless the editor changes it.
pub proof fn offered_expiry_is_sent(minute: Minute) {
  claim TypedExpiry(minute).expires() returns sent and sent == some(minute)
}

// For wording that `starts` later, only the ready-made expiries after that are offered.
pub view ExpiryFields(
  edit typed: TypedExpiry,
  open: OpenSlot,
  starts: Minute? = none,
  autofocus: Bool = false,
) {
  offers = suggestions(open).filter(((_, minute)) => minute > (starts else open.now))

  <fieldset class="expiry">
    <legend>"When does it stop being true?"</legend>
    <div class="row" hidden={offers.is_empty()}>
      for i, (label, minute) in offers key label {
        <button
          type="button"
          class="small"
          autofocus={autofocus and i == 0}
          on.click={@typed = TypedExpiry(minute)}
        >
          {label}
        </button>
      }
    </div>
    <div class="pair">
      <Field label="Day" type="date" value={edit @typed.time.day} disabled={@typed.is_timeless}/>
      <Field label="UK time" type="time" value={edit @typed.time.at} disabled={@typed.is_timeless}/>
    </div>
    <label><input type="checkbox" checked={edit @typed.is_timeless}/>"It doesn’t date"</label>
  </fieldset>
}

fn suggestions(open: OpenSlot) -> List<(Text, Minute)> {
  today = uk_time.date_of(open.now)
  var found: List<(Text, Minute)> = [
    ("At midnight", uk_time.start_of(uk_time.days_after(today, 1))),
  ]
  if open.night.ends is some(back) { found.push(("When someone is back", back)) }
  found.push(("Midnight tomorrow", uk_time.start_of(uk_time.days_after(today, 2))))
  found
}
