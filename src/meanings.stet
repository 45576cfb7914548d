// What the saved rows mean, in the words that claims use. None of this is built, and it's kept
// apart from the code that it judges.
part of state

// ## Recording wording

// The slot as a call finds it, with every change whose minute has come.
pub spec fn State.slot_now(self, tx: Tx, id: Str) -> Slot? {
  @slots.row(id)?.as_of(uk_time.minute_of(tx.now))
}

// The slot is in use, and since the editor looked nobody has changed it and nothing has gone up.
pub spec fn State.is_as_seen(self, tx: Tx, id: Str, seen: Revision) -> Bool {
  @slots.row(id) is some(slot)
    and not slot.is_retired
    and seen.changes
      == slot.latest.number
        + slot.line_up_changes
        + slot.lined_up.count(change => change.starts <= uk_time.minute_of(tx.now))
    and slot.as_of(uk_time.minute_of(tx.now)).has_revision(seen)
}

pub spec fn Slot.has_revision(self, seen: Revision) -> Bool {
  seen.changes == @latest.number + @line_up_changes
    and seen.latest.at == @latest.at
    and seen.latest.promotion == @latest.promotion
    and seen.waiting.size == @lined_up.size
    and every i, change in @lined_up {
      seen.waiting[i].at == change.starts and seen.waiting[i].promotion == change.promotion
    }
}

pub spec fn State.promotion_in(self, tx: Tx, id: Str) -> Promotion? {
  @slot_now(tx, id)?.latest.promotion
}

// The slot's latest entry can only be later than now if the server's clock has been set back.
pub spec fn State.has_passed(self, tx: Tx, id: Str, time: Minute?) -> Bool {
  time is some(minute)
    and @slots.row(id) is some(slot)
    and (minute <= uk_time.minute_of(tx.now) or minute <= slot.latest.at)
}

// What a call was asked to record.
pub spec data Recording { action: Action, cancels_waiting: Bool = false, is_undo: Bool = false }

// The slot has one new entry, which is the caller's. The one before it has gone into the history,
// and nothing else about any slot has changed, unless the caller cancels what was waiting.
pub spec fn State.has_recorded(self, before: State, tx: Tx, id: Str, asked: Recording) -> Bool {
  before.slot_now(tx, id) is some(old_slot)
    and @slots.row(id) is some(new_slot)
    and is_arranged_alike(old_slot, new_slot)
    and new_slot.line_up_changes == old_slot.line_up_changes
    and (if asked.cancels_waiting {
      new_slot.lined_up.is_empty()
    } else {
      new_slot.lined_up == old_slot.lined_up
    })
    and new_slot.latest.number == old_slot.latest.number + 1
    and new_slot.latest.action == asked.action
    and new_slot.latest.is_undo == asked.is_undo
    and new_slot.latest.lined_up_at is none
    and new_slot.last_change is :entry
    and new_slot.latest.editor_id == tx.user_id
    and new_slot.latest.at == max(uk_time.minute_of(tx.now), old_slot.latest.at)
    and @slots.differs_only_at(before.slots, id)
    and every key: (Text, Int) {
      if key.0 == id and key.1 == old_slot.latest.number {
        @history.row(key) == PastEntry { entry: old_slot.latest, ended: new_slot.latest.at }
      } else {
        @history.row(key) == before.caught_up_row(id, uk_time.minute_of(tx.now), key)
      }
    }
}

// No other slot has changed, and the history has gained only the entries that this one's changes
// have ended by going up.
spec fn State.has_caught_up(self, before: State, tx: Tx, id: Str) -> Bool {
  @slots.differs_only_at(before.slots, id) and every key: (Text, Int) {
    @history.row(key) == before.caught_up_row(id, uk_time.minute_of(tx.now), key)
  }
}

spec fn Slot.has_nothing_due(self, tx: Tx) -> Bool {
  every change in @lined_up { change.starts > uk_time.minute_of(tx.now) }
}

// A row of the history, once one slot's changes that are due have been saved.
spec fn State.caught_up_row(self, id: Str, now: Minute, key: (Text, Int)) -> PastEntry? {
  slot = @slots.row(id) else return @history.row(key)
  (ended, place) = (slot.progress_by(now).ended, key.1 - slot.latest.number)
  if key.0 == id and 0 <= place < ended.size { ended[place] } else { @history.row(key) }
}

// Each minute that has gone by is as stale as it was, in every slot.
pub spec fn State.has_same_past(self, before: State, tx: Tx) -> Bool {
  every id: Text {
    every minute: Minute {
      if minute < uk_time.minute_of(tx.now) {
        @was_stale(id, minute) == before.was_stale(id, minute)
      }
    }
  }
}

// ## Undoing

// The slot's last change is one that this editor made by hand, in this minute or the nine before.
pub spec fn Slot.is_undoable_by(self, user_id: Str, now: Minute) -> Bool {
  @last_change is :entry
    and @latest.action is :replaced | :confirmed | :taken_down
    and @latest.lined_up_at is none
    and not @latest.is_undo
    and @latest.editor_id == user_id
    and @latest.at <= now <= @latest.at + 9
}

// The entry that the slot's latest saved one took over from.
pub spec fn State.previous_entry(self, id: Str) -> Entry? {
  slot = try @slots.row(id)
  if slot.latest.number == Int.min_value() { return none }
  @history.row((Text(id), slot.latest.number - 1))?.entry
}

// ## Lining up

pub spec fn State.has_change_for(self, tx: Tx, id: Str, starts: Minute) -> Bool {
  @slot_now(tx, id) is some(slot) and any change in slot.lined_up { change.starts == starts }
}

pub spec fn State.has_room_for(self, tx: Tx, id: Str, starts: Minute) -> Bool {
  not @has_passed(tx, id, starts)
    and not @has_change_for(tx, id, starts)
    and @slot_now(tx, id) is some(slot)
    and slot.lined_up.size < 10
}

// The slot has the caller's change waiting, beside those that it had.
pub spec fn State.has_lined_up(
  self,
  before: State,
  tx: Tx,
  id: Str,
  starts: Minute,
  promotion: Promotion?,
) -> Bool {
  @changes_only_line_up(before, tx, id, starts)
    and @slots.row(id) is some(new_slot)
    and any change in new_slot.lined_up {
      change.starts == starts
        and change.promotion == promotion
        and change.editor_id == tx.user_id
        and change.lined_up_at == uk_time.minute_of(tx.now)
    }
}

// Nothing about any slot has changed, apart from what this one has waiting for the minute `starts`.
pub spec fn State.changes_only_line_up(
  self,
  before: State,
  tx: Tx,
  id: Str,
  starts: Minute,
) -> Bool {
  before.slot_now(tx, id) is some(old_slot)
    and @slots.row(id) is some(new_slot)
    and is_arranged_alike(old_slot, new_slot)
    and new_slot.latest == old_slot.latest
    and (every change in old_slot.lined_up {
      change.starts == starts or new_slot.lined_up.has(change)
    })
    and (every change in new_slot.lined_up {
      change.starts == starts or old_slot.lined_up.has(change)
    })
    and @has_caught_up(before, tx, id)
}

// ## Going up

// The first `count` of the slot's changes have gone up, and the rest are still waiting.
spec fn Progress.is_after(self, was: Slot, count: Int) -> Bool {
  latest = @slot.latest
  0 <= count <= was.lined_up.size
    and @slot.lined_up == was.lined_up[count..]
    and is_arranged_alike(was, @slot)
    and latest.number + @slot.line_up_changes == was.latest.number + was.line_up_changes + count
    and (if count == 0 { @slot == was } else { latest.follows(was.lined_up[count - 1]) })
    and latest.number == was.latest.number + @ended.size
    and (@ended.first()?.entry else latest) == was.latest
    and every i, past in @ended {
      next = if i + 1 < @ended.size { @ended[i + 1].entry } else { latest }
      past.entry.number == was.latest.number + i
        and past.entry.at < past.ended <= latest.at
        and past.ended == next.at
        and (past.entry.promotion is not none or next.promotion is not none)
        and any change in was.lined_up[..count] { next.is_made_by(change) }
    }
}

spec fn Progress.times_stale(self, minute: Int) -> Int {
  @ended.count(past => minute < past.ended and past.entry.is_stale(minute))
    + Int(@slot.is_stale(minute))
}

// ## The board

// Every slot and its id, including the retired ones.
pub spec fn State.saved_slots(self) -> List<(Text, Slot)> { @slots.entries() }

pub spec fn State.saved_slot(self, id: Str) -> Slot? { @slots.row(id) }

pub spec fn State.is_staffed(self, minute: Int) -> Bool {
  any (_, shift) in @shifts.entries() { shift.hours.start <= minute < shift.hours.end }
}

// The desk is staffed from `now` until the night starts, and then not until it ends.
pub spec fn State.is_next_night(self, coming: Night, now: Minute) -> Bool {
  now <= coming.starts
    and (every minute in now..coming.starts { @is_staffed(minute) })
    and (every minute: Minute {
      if minute >= coming.starts and @is_staffed(minute) {
        coming.ends is some(back) and back <= minute
      }
    })
    and (if coming.ends is some(back) { back > coming.starts and @is_staffed(back) })
}

// ## Desk hours

// The editor has hours that aren't over.
pub spec fn State.is_due(self, editor_id: Str, now: Minute) -> Bool {
  any (_, shift) in @shifts.entries() { shift.editor_id == editor_id and shift.hours.end > now }
}

spec fn State.has_short_shifts(self) -> Bool {
  every (_, shift) in @shifts.entries() { shift.hours.end - shift.hours.start <= longest_shift }
}

spec fn State.clashes(self, id: Str, shift: Shift) -> Bool {
  any (other_id, other) in @shifts.entries() {
    other_id != id
      and other.editor_id == shift.editor_id
      and max(other.hours.start, shift.hours.start) < min(other.hours.end, shift.hours.end)
  }
}

// ## The history

// Each past entry ended in the minute that the next one began, so a slot never had two up at once.
pub spec fn State.is_unbroken(self) -> Bool {
  every (key, past) in @history.entries() { @leads_on(key.0, key.1, past) }
}

// What a claim about one slot's forecast assumes: the history is unbroken, and `saved` is the row
// that's saved under `id`.
pub spec fn State.is_unbroken_and_has(self, id: Str, saved: Slot) -> Bool {
  @is_unbroken() and @slots.row(id) == saved
}

spec fn State.leads_on(self, id: Text, number: Int, past: PastEntry) -> Bool {
  @slots.row(id) is some(slot)
    and number < slot.latest.number
    and past.entry.at <= past.ended
    and (if number + 1 == slot.latest.number {
      slot.latest.at == past.ended
    } else {
      @history.row((id, number + 1)) is some(next) and next.entry.at == past.ended
    })
}

pub proof fn new_state_is_unbroken() { claim State {}.is_unbroken() }

// By this minute, the saved entry or the last change to have started is untrue.
pub spec fn Slot.is_stale(self, minute: Int) -> Bool {
  (@latest.is_stale(minute) and every change in @lined_up { minute < change.starts })
    or any change in @lined_up {
      change.promotion?.expires is some(expiry)
        and expiry <= minute
        and every other in @lined_up { not (change.starts < other.starts <= minute) }
    }
}

// A minute that's still to come counts as it will if nobody changes anything.
pub spec fn State.was_stale(self, id: Text, minute: Int) -> Bool {
  (@slots.row(id) is some(slot) and slot.is_stale(minute)) or any number: Int {
    @history.row((id, number)) is some(past) and minute < past.ended and past.entry.is_stale(minute)
  }
}

// The review will count this minute against the slot, and it's before someone is `back`.
pub spec fn State.goes_stale(self, id: Text, now: Minute, back: Minute?) -> Bool {
  any minute: Minute {
    minute >= now and not (back is some(until) and until <= minute) and @was_stale(id, minute)
  }
}

// The minute is a stale one of an entry that hasn't ended by `now`, or of a waiting change.
pub spec fn State.is_in_coming_spell(self, id: Text, minute: Int, now: Minute) -> Bool {
  (@slots.row(id) is some(slot) and slot.as_of(now).is_stale(minute))
    or @is_in_early_spell(id, minute, now)
}

// The minute is a stale one of an entry that a fast clock has ended early.
spec fn State.is_in_early_spell(self, id: Text, minute: Int, now: Minute) -> Bool {
  any number: Int {
    @history.row((id, number)) is some(past)
      and now < past.ended
      and minute < past.ended
      and past.entry.is_stale(minute)
  }
}

// The minute has gone by, and the slot was stale in it. If the server's clock has been set back,
// the minutes before the slot's latest entry have still gone by.
pub spec fn State.has_been_stale(self, id: Text, minute: Int, now: Minute) -> Bool {
  @slots.row(id) is some(slot) and minute < max(now, slot.latest.at) and @was_stale(id, minute)
}
