// How editors change what a slot says. `seen` is the revision that their screen showed.
part of state

pub fn State.replace(
  edit self,
  tx: Tx,
  id: Str,
  seen: Revision,
  promotion: Promotion,
  cancels_waiting: Bool,
) {
  slot = @slot_as_seen(tx, id, seen)
  check_shows(promotion.wording)
  check_not_expired(promotion.expires, slot, tx)
  @record(tx, id, :replaced, promotion, cancels_waiting)
}

pub fn State.confirm(edit self, tx: Tx, id: Str, seen: Revision, expires: Minute?) {
  slot = @slot_as_seen(tx, id, seen)
  promotion = slot.latest.promotion else fail calls.invalid("There's no wording to confirm.")
  check_not_expired(expires, slot, tx)
  @record(tx, id, :confirmed, Promotion { ..promotion, expires })
}

pub fn State.take_down(edit self, tx: Tx, id: Str, seen: Revision, cancels_waiting: Bool = false) {
  slot = @slot_as_seen(tx, id, seen)
  if slot.latest.promotion is none { fail calls.invalid("That slot is already empty.") }
  @record(tx, id, :taken_down, none, cancels_waiting)
}

pub fn State.undo(edit self, tx: Tx, id: Str, seen: Revision) {
  (slot, now) = (@slot_as_seen(tx, id, seen), uk_time.minute_of(tx.now))
  if slot.undo_refusal(tx.user_id, now) is some(reason) { fail calls.invalid(reason) }

  past = @history.get((id, slot.latest.number - 1)) else panic("no entry is ever lost")
  earlier = past.entry.promotion
  if earlier is some(promotion) { check_can_go_back(slot, promotion, now) }
  @record(tx, id, if earlier is none { :taken_down } else { :replaced }, earlier, is_undo: true)
}

// Even an undo can't record an expiry that has passed, or put up wording that's invisible.
fn check_can_go_back(slot: Slot, earlier: Promotion, now: Minute) {
  refused = "That can't be undone, since what {isolated(slot.name)} had before"
  if earlier.expires is some(expiry) and expiry <= now {
    fail calls.invalid("{refused} expired at {uk_time.when(expiry, now)}.")
  }

  if slot.latest.promotion?.wording != earlier.wording and likeness.shows_nothing(earlier.wording) {
    fail calls.invalid("{refused} was invisible.")
  }
}

fn State.slot_as_seen(edit self, tx: Tx, id: Str, seen: Revision) -> Slot {
  claim succeeds == (old self).is_as_seen(tx, id, seen)
  claim if succeeds {
    (old self).slot_now(tx, id) == result and @slots.row(id) == result
  }

  claim if succeeds {
    result.has_nothing_due(tx) and @has_caught_up(old self, tx, id)
  }

  claim if succeeds {
    (old @slots).row(id) is some(saved)
      and entry_time(result.latest.at, uk_time.minute_of(tx.now))
        == entry_time(saved.latest.at, uk_time.minute_of(tx.now))
  }

  // A change whose minute has come ends Undo, so a slot that can be undone is just as it was saved.
  claim if succeeds and result.is_undoable_by(tx.user_id, uk_time.minute_of(tx.now)) {
    (old @slots).row(id) == result
      and every key: (Text, Int) { @history.row(key) == (old @history).row(key) }
  }

  claim @has_same_past(old self, tx)

  slot = @catch_up(id, uk_time.minute_of(tx.now))
  if slot.is_retired {
    fail calls.invalid("{isolated(slot.name)} has been retired, so nothing was saved.")
  }

  if slot.revision() == seen { return slot }

  colleague = isolated(@names.get(slot.latest.editor_id) else "Someone")
  news = "{last_news(slot, seen, colleague)} since you looked, so nothing was saved."
  fail calls.invalid(news).with_code("overtaken")
}

fn last_news(slot: Slot, seen: Revision, editor: Str) -> Text {
  // After a restore, the slot's last change may be older than the one that was seen.
  if slot.changes() <= seen.changes { return "This slot has changed" }
  if slot.last_change is :line_up { return "What's lined up has changed" }
  if slot.latest.is_undo { return "{editor} has undone a change" }
  if slot.latest.lined_up_at is none { return "{editor} {what_was_done(slot.latest.action)}" }
  if slot.latest.promotion is none { return "A take-down that {editor} lined up has happened" }
  "A change that {editor} lined up has gone up"
}

table what_was_done(action: Action) -> Str {
  :opened     => "has added this slot"
  :replaced   => "has replaced the wording"
  :confirmed  => "has confirmed the wording"
  :taken_down => "has taken the wording down"
}

fn check_shows(wording: Str) {
  if likeness.shows_nothing(wording) { fail calls.invalid("Enter the wording.", field: "wording") }
}

fn check_not_expired(expires: Minute?, slot: Slot, tx: Tx) {
  if expires is some(expiry) and expiry <= entry_time(slot.latest.at, uk_time.minute_of(tx.now)) {
    fail calls.invalid("That time has already passed. Check the date.")
  }
}

fn State.record(
  edit self,
  tx: Tx,
  id: Str,
  action: Action,
  promotion: Promotion?,
  cancels_waiting: Bool = false,
  is_undo: Bool = false,
) {
  proved require @slots.row(id) is some(found) and found.has_nothing_due(tx)

  // Whatever is recorded, each minute that has gone by is as stale as it was, in every slot.
  claim @has_same_past(old self, tx)

  slot = @existing_slot(id)
  (number, at) = (slot.latest.number, entry_time(slot.latest.at, uk_time.minute_of(tx.now)))
  @history.insert((id, number), PastEntry { entry: slot.latest, ended: at })
  latest = Entry { number: number + 1, action, promotion, at, editor_id: tx.user_id, is_undo }
  lined_up: List<Change> = if cancels_waiting { [] } else { slot.lined_up }

  // allow(slow-guard): Slot's `where` only goes through the line-up, which has at most ten changes.
  @slots.put(id, Slot { ..slot, latest, lined_up, last_change: :entry })
}
