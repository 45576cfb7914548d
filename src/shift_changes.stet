// How desk hours are entered, changed and given up.
part of state

pub fn State.add_shift(edit self, edit tx: Tx, editor_id: Str, hours: Span) {
  check_may_change_hours(tx, editor_id)
  (id, shift) = (tx.new_id(), Shift { editor_id, hours })
  @check_shift_fits(tx, id, shift)
  @shifts.insert(id, shift)
}

pub fn State.move_shift(edit self, tx: Tx, id: Str, hours: Span) {
  shift = @shift_to_change(tx, id)
  if shift.hours.start < uk_time.minute_of(tx.now) and hours.start != shift.hours.start {
    fail calls.invalid("Those hours have begun, so only their end can change.")
  }

  moved = Shift { ..shift, hours }
  @check_shift_fits(tx, id, moved)
  @shifts.put(id, moved)
}

fn State.check_shift_fits(self, tx: Tx, id: Str, shift: Shift) {
  if shift.hours.end <= uk_time.minute_of(tx.now) {
    fail calls.invalid("{describe(shift.hours)} is already over.")
  }

  if @clash_with(id, shift) is some(other) {
    fail calls.invalid("That overlaps {describe(other)}, which is already on the rota.")
  }
}

// Returns the hours of another shift that the same editor has at the same time.
fn State.clash_with(self, id: Str, shift: Shift) -> Span? {
  theirs = @shifts.all_by(it => it.editor_and_end).under(shift.editor_id)
  for row in theirs.after((shift.editor_id, shift.hours.start)) {
    hours = row.value().hours
    if row.key() != id and hours.within(shift.hours) is not none { return hours }
  }

  none
}

fn describe(hours: Span) -> Text {
  "{hours.clocks()} on {uk_time.day(uk_time.date_of(hours.start))}"
}

// Takes what's still to come of a shift off the rota.
pub fn State.give_up_shift(edit self, tx: Tx, id: Str) {
  (shift, now) = (@shift_to_change(tx, id), uk_time.minute_of(tx.now))
  if shift.hours.start < now {
    @shifts.put(id, Shift { ..shift, hours: Span { start: shift.hours.start, end: now } })
  } else {
    @shifts.remove(id)
  }
}

// Gives up each of an editor's shifts that isn't over, and starts within `period` if there is one.
pub fn State.give_up_shifts(edit self, tx: Tx, editor_id: Str, period: Span?) -> Int {
  check_may_change_hours(tx, editor_id)
  theirs = @shifts.all_by(it => it.editor_and_end).under(editor_id)
  var count = 0
  for (id, shift) in theirs.after((editor_id, uk_time.minute_of(tx.now))).to_list() {
    if period is some(days) and not days.has(shift.hours.start) { continue }
    @give_up_shift(tx, id)
    count += 1
  }

  count
}
