// How desk hours are entered, changed and given up.
part of state

// Returns the hours as they were saved.
pub fn State.add_shift(edit self, edit tx: Tx, editor_id: Str, hours: Span) -> Span {
  check_may_change_hours(tx, editor_id)
  shift = Shift { editor_id, hours: still_to_come(hours, uk_time.minute_of(tx.now)) }
  id = tx.new_id()
  @check_shift_fits(id, shift)
  @shifts.insert(id, shift)
  shift.hours
}

// Returns the hours as they were saved.
pub fn State.move_shift(edit self, tx: Tx, id: Str, hours: Span) -> Span {
  (shift, now) = (@shift_to_change(tx, id), uk_time.minute_of(tx.now))
  has_begun = shift.hours.start < now
  if has_begun and hours.start != shift.hours.start {
    fail calls.invalid("Those hours have begun, so only their end can change.")
  }

  coming = still_to_come(hours, now)
  moved = Shift { ..shift, hours: if has_begun { hours } else { coming } }
  @check_shift_fits(id, moved)
  @shifts.put(id, moved)
  moved.hours
}

// Hours count only from when they're entered.
fn still_to_come(hours: Span, now: Minute) -> Span {
  claim succeeds == (hours.end > now)
  claim if succeeds {
    every minute: Minute { result.has(minute) == (hours.has(minute) and minute >= now) }
  }

  if hours.end <= now { fail calls.invalid("{describe(hours)} is already over.") }
  Span { start: max(hours.start, now), end: hours.end }
}

fn State.check_shift_fits(self, id: Str, shift: Shift) {
  require shift.hours.minutes() <= longest_shift

  if @clash_with(id, shift) is some(other) {
    fail calls.invalid("That overlaps {describe(other)}, which is already on the rota.")
  }
}

// Returns the hours of another shift that the same editor has at the same time.
fn State.clash_with(self, id: Str, shift: Shift) -> Span? {
  claim if @has_short_shifts() { (result is not none) == @clashes(id, shift) }

  for (other_id, other) in @shifts_near(shift) {
    if other_id != id and other.hours.within(shift.hours) is not none { return other.hours }
  }

  none
}

// The editor's shifts that could overlap this one. Every save looks through these for each of its
// shifts, so they mustn't grow with the rest of the rota.
fn State.shifts_near(self, shift: Shift) -> List<(Text, Shift)> {
  claim every (_, other) in result {
    shift.hours.start < other.hours.end <= shift.hours.end + longest_shift
  }

  @shifts_of(shift.editor_id, shift.hours.start, shift.hours.end + longest_shift)
}

// An editor's shifts that end after `minute` and before `until`, with their ids.
fn State.shifts_of(self, editor_id: Str, minute: Minute, until: Int) -> List<(Text, Shift)> {
  claim every (id, shift) in result {
    @shifts.row(id) == shift and shift.editor_id == editor_id and minute < shift.hours.end < until
  }

  claim every (id, shift) in @shifts.entries() {
    if shift.editor_id == editor_id and minute < shift.hours.end < until {
      result.map(row => row.0).has(id)
    }
  }

  // The steps show that the index gives all of those shifts, and no others.
  found = @shifts
    .all_by(it => it.editor_and_end)
    .after((editor_id, minute))
    .before((editor_id, until))
    .to_list()
  prove every (id, shift) in @shifts.entries() {
    @shifts.rows_with(it => it.editor_and_end, (shift.editor_id, shift.hours.end)).get(id)
      is not none
  }

  prove every (id, shift) in found { @shifts.row(id) == shift }
  prove every (id, _) in found {
    any key: (Text, Int) {
      key.0 == editor_id
        and minute < key.1 < until
        and @shifts.rows_with(it => it.editor_and_end, key).get(id) is not none
    }
  }

  found
}

fn describe(hours: Span) -> Text {
  "{hours.clocks()} on {uk_time.day(uk_time.date_of(hours.start))}"
}

// Takes what's still to come of a shift off the rota.
pub fn State.give_up_shift(edit self, tx: Tx, id: Str) {
  (shift, now) = (@shift_to_change(tx, id), uk_time.minute_of(tx.now))
  if shift.hours.start < now {
    @shifts.put(id, Shift { ..shift, hours: Span { start: shift.hours.start, end: now } })
  } else {
    @shifts.remove(id)
  }
}

// Gives up each of an editor's shifts that isn't over, and starts within `period` if there is one.
pub fn State.give_up_shifts(edit self, tx: Tx, editor_id: Str, period: Span?) -> Int {
  claim if succeeds and period is none { not @is_due(editor_id, uk_time.minute_of(tx.now)) }

  check_may_change_hours(tx, editor_id)
  var count = 0
  coming = @shifts_of(editor_id, uk_time.minute_of(tx.now), Int.max_value())
  for done, (id, shift) in coming {
    invariant if period is none {
      every (due_id, due) in @shifts.entries() {
        if due.editor_id == editor_id and due.hours.end > uk_time.minute_of(tx.now) {
          any i in done..coming.size { coming[i].0 == due_id }
        }
      }
    }

    if period is some(days) and not days.has(shift.hours.start) { continue }
    @give_up_shift(tx, id)
    count += 1
  }

  count
}
