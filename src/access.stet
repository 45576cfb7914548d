// Who may see and do what. The desk's tables are private to State, so a query gets its rows from
// these functions, each of which needs someone who is signed in. So do `State.coming_spells` and
// `State.past_spells`, which have files of their own.
part of state

pub fn check_is_chief(user: User) {
  if not roles.is_chief(user.role) { fail calls.forbidden("That's only for a chief.") }
}

// ## Slots

// Every slot and its id, in the homepage's order.
pub fn State.all_slots(self, _user: User) -> List<(Text, Slot)> { @slots_in_order() }

pub fn State.slot(self, _user: User, id: Str) -> Slot { @existing_slot(id) }

fn State.slots_in_order(self) -> List<(Text, Slot)> {
  @slots.all().to_list().sorted_by(((_, slot)) => slot.position)
}

fn State.existing_slot(self, id: Str) -> Slot {
  @slots.get(id) else fail calls.not_found("There's no such slot.")
}

const undo_minutes = 10

// Why this user can't undo the slot's last change, or none if they can. The slot is `as_of` now.
pub fn Slot.undo_refusal(self, user_id: Str, now: Minute) -> Str? {
  claim (result is none) == @is_undoable_by(user_id, now)

  if @last_change is :line_up { return "Undo ended when what's lined up changed." }
  if @latest.action is :opened { return "There's nothing to undo." }
  if @latest.is_undo { return "An undo can't be undone." }
  if @latest.lined_up_at is not none { return "A lined-up change can't be undone." }
  if @latest.editor_id != user_id { return "Only the editor who made a change can undo it." }
  if not (0 <= now - @latest.at < undo_minutes) {
    return "A change can only be undone in the ten minutes after it's made."
  }

  none
}

// ## History

// A slot's past entries whose numbers are below `before`, newest first.
pub fn State.past_entries(self, _user: User, id: Str, before: Int, limit: Int) -> List<PastEntry> {
  @history.all().under(id).before((id, before)).reversed().limit(limit).values()
}

// ## Desk hours

// The shifts that aren't over by `minute`, with their ids, in the order that they start.
pub fn State.shifts_from(self, _user: User, minute: Minute) -> List<(Text, Shift)> {
  claim every later: Minute {
    if later >= minute {
      @is_staffed(later) == any (_, shift) in result { shift.hours.has(later) }
    }
  }

  // The steps show that the index misses no shift.
  found = @shifts.all_by(it => it.end).after(minute).to_list()
  prove every (id, shift) in @shifts.entries() {
    @shifts.rows_with(it => it.end, shift.hours.end).get(id) is not none
  }

  prove every (id, shift) in @shifts.entries() {
    if shift.hours.end > minute { found.map(row => row.0).has(id) }
  }

  prove every (id, shift) in @shifts.entries() {
    if shift.hours.end > minute {
      any row in found { row.0 == id and row.1 == shift }
    }
  }

  found.sorted_by(((_, shift)) => shift.hours.start)
}

pub fn State.shifts_within(self, user: User, period: Span) -> List<(Text, Shift)> {
  claim every minute: Minute {
    if period.has(minute) {
      @is_staffed(minute) == any (_, shift) in result { shift.hours.has(minute) }
    }
  }

  @shifts_from(user, period.start).filter(((_, shift)) => shift.hours.start < period.end)
}

pub fn may_change_hours(user_id: Str, rank: Int, editor_id: Str) -> Bool {
  // The rules and the mutations both call this, so only this claim would notice a mistake in it.
  claim if rank == Role.editor.rank() { result == (user_id == editor_id) }

  user_id == editor_id or roles.is_chief(rank)
}

fn check_may_change_hours(tx: Tx, editor_id: Str) {
  if not may_change_hours(tx.user_id, tx.role, editor_id) {
    fail calls.forbidden("Only a chief can change a colleague's hours.")
  }
}

pub fn State.shift_to_change(self, tx: Tx, id: Str) -> Shift {
  shift = @shifts.get(id) else fail calls.not_found("Those hours have been taken off the rota.")
  check_may_change_hours(tx, shift.editor_id)
  if shift.hours.end <= uk_time.minute_of(tx.now) {
    fail calls.invalid("Those hours are over, so they stay as they are.")
  }

  shift
}
