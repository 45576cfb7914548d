// What the saved rows mean, in the words that claims use. None of this is built, and it's kept
// apart from the code that it judges.
part of state

// ## Recording wording

// The slot is in use, and nobody has recorded anything since the entry that the editor saw.
pub spec fn State.is_as_seen(self, id: Str, seen: Int) -> Bool {
  @slots.row(id) is some(slot) and not slot.is_retired and slot.latest.number == seen
}

pub spec fn State.promotion_in(self, id: Str) -> Promotion? { @slots.row(id)?.latest.promotion }

// The slot's latest entry can only be later than now if the server's clock has been set back.
pub spec fn State.has_passed(self, tx: Tx, id: Str, expires: Minute?) -> Bool {
  expires is some(expiry)
    and @slots.row(id) is some(slot)
    and (expiry <= uk_time.minute_of(tx.now) or expiry <= slot.latest.at)
}

// The slot has one new entry, which is the caller's. The one before it has gone into the history,
// and nothing else about any slot has changed.
pub spec fn State.has_recorded(self, before: State, tx: Tx, id: Str, action: Action) -> Bool {
  before.slots.row(id) is some(was)
    and @slots.row(id) is some(now)
    and now == Slot { ..was, latest: now.latest }
    and now.latest.number == was.latest.number + 1
    and now.latest.action == action
    and now.latest.editor_id == tx.user_id
    and now.latest.at == max(uk_time.minute_of(tx.now), was.latest.at)
    and @history.row((id, was.latest.number))
      == PastEntry { entry: was.latest, ended: now.latest.at }
    and @slots.differs_only_at(before.slots, id)
    and @history.differs_only_at(before.history, (id, was.latest.number))
}
