// What the rules in rules.stet ask of each row that changes. A row is none before it's added, and
// after it's removed.
part of state

// Whether each slot that changed passes a check, given its id, the slot as the edit found it, and
// the slot as the edit left it.
fn all_slot_edits(
  before: State,
  after: State,
  now: Minute,
  passes: fn(Text, Slot?, Slot?) -> Bool,
) -> Bool {
  after.slots.all_changes(
    before.slots,
    (id, old_slot, new_slot) => passes(id, as_found(old_slot, new_slot, now), new_slot),
  )
}

// Whatever changes a slot's entry or its line-up has to put up the changes that are due first. The
// rules then judge what it did after that, so a change that has gone up can't be cancelled.
fn as_found(old_slot: Slot?, new_slot: Slot?, now: Minute) -> Slot? {
  if says_the_same(old_slot, new_slot) { old_slot } else { old_slot?.as_of(now) }
}

fn says_the_same(old_slot: Slot?, new_slot: Slot?) -> Bool {
  old_slot?.latest == new_slot?.latest and old_slot?.lined_up == new_slot?.lined_up
}

// Each entry that a change has ended by going up is in the history, and so is any that was then
// ended by hand.
fn State.loses_no_entry(self, id: Str, old_slot: Slot?, new_slot: Slot?, now: Minute) -> Bool {
  if says_the_same(old_slot, new_slot) { return true }
  Progress { slot, ended } = old_slot?.progress_by(now) else return true
  ended.all(past => @history.get((id, past.entry.number)) == past)
    and @moves_latest_to_history(id, slot, new_slot)
}

// A slot is never removed. Its latest entry only gives way to one with a higher number, and moves
// to the history as it does.
fn State.moves_latest_to_history(self, id: Str, old_slot: Slot?, new_slot: Slot?) -> Bool {
  before = old_slot?.latest else return true
  after = new_slot?.latest else return false
  after == before
    or (after.number > before.number
      and @history.get((id, before.number)) == PastEntry { entry: before, ended: after.at })
}

// Only a slot's latest entry, or a change that has gone up since, moves to its history.
fn was_up(row: PastEntry?, old_slot: Slot?, now: Minute) -> Bool {
  past = row else return false
  Progress { slot, ended } = old_slot?.progress_by(now) else return false
  past.entry == slot.latest or ended.has(past)
}

// Whether a slot's next entry began just as this one ended.
fn State.is_followed(self, id: Str, number: Int, past: PastEntry) -> Bool {
  claim result == @leads_on(id, number, past)

  latest = @slots.get(id)?.latest else return false
  if number >= latest.number or past.ended < past.entry.at { return false }
  if number + 1 == latest.number { return latest.at == past.ended }
  @history.get((id, number + 1))?.entry.at == past.ended
}

fn new_entry(old_slot: Slot?, new_slot: Slot?) -> Entry? {
  if new_slot?.latest == old_slot?.latest { none } else { new_slot?.latest }
}

fn is_signed_and_dated(old_slot: Slot?, new_slot: Slot?, user_id: Str, now: Minute) -> Bool {
  entry = new_entry(old_slot, new_slot) else return true
  entry.editor_id == user_id
    and entry.at == max(now, old_slot?.latest.at else now)
    and entry.lined_up_at is none
}

fn is_lined_up_fairly(old_slot: Slot?, new_slot: Slot?, user_id: Str, now: Minute) -> Bool {
  slot = new_slot else return true
  if old_slot?.lined_up == slot.lined_up { return true }
  slot.lined_up.all(
    change => (old_slot is some(was) and was.lined_up.has(change))
      or (change.editor_id == user_id
        and change.lined_up_at == now
        and change.starts > now
        and not (change.promotion is some(coming) and likeness.shows_nothing(coming.wording)))
  )
}

// A slot's count of changes only goes up, so an editor who missed one is always refused.
fn is_counted(old_slot: Slot?, new_slot: Slot?) -> Bool {
  (some(before), some(after)) = (old_slot?.changes(), new_slot?.changes()) else return true
  if says_the_same(old_slot, new_slot) { after == before } else { after > before }
}

// Undo goes by this, to tell that what's lined up has changed since the slot's latest entry.
fn marks_last_change(old_slot: Slot?, new_slot: Slot?) -> Bool {
  (some(before), some(after)) = (old_slot?.last_change, new_slot?.last_change) else return true
  if says_the_same(old_slot, new_slot) { return after == before }
  (after is :entry) == (new_entry(old_slot, new_slot) is not none)
}

fn State.undoes_fairly(
  self,
  id: Str,
  old_slot: Slot?,
  new_slot: Slot?,
  user_id: Str,
  now: Minute,
) -> Bool {
  entry = new_entry(old_slot, new_slot) else return true
  if not entry.is_undo { return true }
  slot = old_slot else return false
  earlier = @history.get((id, slot.latest.number - 1)) else return false
  slot.undo_refusal(user_id, now) is none
    and entry.promotion == earlier.entry.promotion
    and new_slot?.lined_up == slot.lined_up
}

fn starts_out_true(old_slot: Slot?, new_slot: Slot?) -> Bool {
  entry = new_entry(old_slot, new_slot) else return true
  expiry = entry.promotion?.expires else return true
  expiry > entry.at
}

fn confirms_same_words(old_slot: Slot?, new_slot: Slot?) -> Bool {
  entry = new_entry(old_slot, new_slot) else return true
  entry.action is not :confirmed or entry.promotion?.wording == old_slot?.latest.promotion?.wording
}

// Whether every new name and wording shows something.
fn all_text_shows(before: State, after: State, now: Minute) -> Bool {
  after.names.all_new_values(before.names, name => name, name => not likeness.shows_nothing(name))
    and after.slots.all_new_values(
      before.slots,
      slot => slot.name,
      name => not likeness.shows_nothing(name),
    )
    and all_slot_edits(before, after, now, (_, found, left) => new_words_show(found, left))
}

fn new_words_show(old_slot: Slot?, new_slot: Slot?) -> Bool {
  wording = new_slot?.latest.promotion?.wording else return true
  old_slot?.latest.promotion?.wording == wording or not likeness.shows_nothing(wording)
}

fn is_arranged_alike(old_slot: Slot?, new_slot: Slot?) -> Bool {
  old_slot?.name == new_slot?.name
    and old_slot?.position == new_slot?.position
    and old_slot?.is_retired == new_slot?.is_retired
}

// Slots that were named alike before this rule can still be used.
fn State.has_own_name(self, id: Str, old_slot: Slot?, new_slot: Slot?) -> Bool {
  slot = new_slot else return true
  old_slot?.name == slot.name or @slot_named_like(id, slot.name) is none
}

// The part of a shift that had gone by before `now`, if any had.
fn worked_part(row: Shift?, now: Minute) -> Shift? {
  shift = try row
  if shift.hours.start >= now { return none }
  Shift { ..shift, hours: Span { start: shift.hours.start, end: min(shift.hours.end, now) } }
}
