// What the saved rows mean, in the words that claims use. None of this is built, and it's kept
// apart from the code that it judges.
part of state

// ## Recording wording

// The slot is in use, and nobody has recorded anything since the entry that the editor saw.
pub spec fn State.is_as_seen(self, id: Str, seen: Int) -> Bool {
  @slots.row(id) is some(slot) and not slot.is_retired and slot.latest.number == seen
}

pub spec fn State.promotion_in(self, id: Str) -> Promotion? { @slots.row(id)?.latest.promotion }

// The slot's latest entry can only be later than now if the server's clock has been set back.
pub spec fn State.has_passed(self, tx: Tx, id: Str, expires: Minute?) -> Bool {
  expires is some(expiry)
    and @slots.row(id) is some(slot)
    and (expiry <= uk_time.minute_of(tx.now) or expiry <= slot.latest.at)
}

// The slot has one new entry, which is the caller's. The one before it has gone into the history,
// and nothing else about any slot has changed.
pub spec fn State.has_recorded(self, before: State, tx: Tx, id: Str, action: Action) -> Bool {
  before.slots.row(id) is some(was)
    and @slots.row(id) is some(now)
    and now == Slot { ..was, latest: now.latest }
    and now.latest.number == was.latest.number + 1
    and now.latest.action == action
    and now.latest.editor_id == tx.user_id
    and now.latest.at == max(uk_time.minute_of(tx.now), was.latest.at)
    and @history.row((id, was.latest.number))
      == PastEntry { entry: was.latest, ended: now.latest.at }
    and @slots.differs_only_at(before.slots, id)
    and @history.differs_only_at(before.history, (id, was.latest.number))
}

// ## The board

// Every slot and its id, including the retired ones.
pub spec fn State.saved_slots(self) -> List<(Text, Slot)> { @slots.entries() }

pub spec fn State.saved_slot(self, id: Str) -> Slot? { @slots.row(id) }

pub spec fn State.is_staffed(self, minute: Int) -> Bool {
  any (_, shift) in @shifts.entries() { shift.hours.start <= minute < shift.hours.end }
}

// The desk is staffed from `now` until the night starts, and then not until it ends.
pub spec fn State.is_next_night(self, coming: Night, now: Minute) -> Bool {
  now <= coming.starts
    and (every minute in now..coming.starts { @is_staffed(minute) })
    and (every minute: Minute {
      if minute >= coming.starts and @is_staffed(minute) {
        coming.ends is some(back) and back <= minute
      }
    })
    and (if coming.ends is some(back) { back > coming.starts and @is_staffed(back) })
}

// ## Desk hours

// The editor has hours that aren't over.
pub spec fn State.is_due(self, editor_id: Str, now: Minute) -> Bool {
  any (_, shift) in @shifts.entries() { shift.editor_id == editor_id and shift.hours.end > now }
}

spec fn State.has_short_shifts(self) -> Bool {
  every (_, shift) in @shifts.entries() { shift.hours.end - shift.hours.start <= longest_shift }
}

spec fn State.clashes(self, id: Str, shift: Shift) -> Bool {
  any (other_id, other) in @shifts.entries() {
    other_id != id
      and other.editor_id == shift.editor_id
      and max(other.hours.start, shift.hours.start) < min(other.hours.end, shift.hours.end)
  }
}

// ## The history

// Each past entry ended in the minute that the next one began, so a slot never had two up at once.
pub spec fn State.is_unbroken(self) -> Bool {
  every (key, past) in @history.entries() { @leads_on(key.0, key.1, past) }
}

spec fn State.leads_on(self, id: Text, number: Int, past: PastEntry) -> Bool {
  @slots.row(id) is some(slot)
    and number < slot.latest.number
    and past.entry.at <= past.ended
    and (if number + 1 == slot.latest.number {
      slot.latest.at == past.ended
    } else {
      @history.row((id, number + 1)) is some(next) and next.entry.at == past.ended
    })
}

pub proof fn new_state_is_unbroken() { claim State {}.is_unbroken() }

// By this minute, the saved entry or the last change to have started is untrue.
pub spec fn Slot.is_stale(self, minute: Int) -> Bool {
  (@latest.is_stale(minute) and every change in @lined_up { minute < change.starts })
    or any change in @lined_up {
      change.promotion?.expires is some(expiry)
        and expiry <= minute
        and every other in @lined_up { not (change.starts < other.starts <= minute) }
    }
}

spec fn State.was_stale(self, id: Text, minute: Int) -> Bool {
  (@slots.row(id) is some(slot) and slot.is_stale(minute)) or any number: Int {
    @history.row((id, number)) is some(past) and minute < past.ended and past.entry.is_stale(minute)
  }
}

// The minute has gone by, and the slot was stale in it. If the server's clock has been set back,
// the minutes before the slot's latest entry have still gone by.
pub spec fn State.has_been_stale(self, id: Text, minute: Int, now: Minute) -> Bool {
  @slots.row(id) is some(slot) and minute < max(now, slot.latest.at) and @was_stale(id, minute)
}
