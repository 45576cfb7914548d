// How editors change what a slot says. `seen` is the number of the entry that their screen showed.
part of state

pub fn State.replace(edit self, tx: Tx, id: Str, seen: Int, promotion: Promotion) {
  slot = @slot_as_seen(id, seen)
  if likeness.shows_nothing(promotion.wording) {
    fail calls.invalid("Enter the wording.", field: "wording")
  }

  check_not_expired(promotion.expires, entry_time(slot, tx))
  @record(tx, id, :replaced, promotion)
}

pub fn State.confirm(edit self, tx: Tx, id: Str, seen: Int, expires: Minute?) {
  slot = @slot_as_seen(id, seen)
  promotion = slot.latest.promotion else fail calls.invalid("There's no wording to confirm.")
  check_not_expired(expires, entry_time(slot, tx))
  @record(tx, id, :confirmed, Promotion { ..promotion, expires })
}

pub fn State.take_down(edit self, tx: Tx, id: Str, seen: Int) {
  slot = @slot_as_seen(id, seen)
  if slot.latest.promotion is none { fail calls.invalid("That slot is already empty.") }
  @record(tx, id, :taken_down, none)
}

// This compares numbers and not words, so it notices wording that was replaced and then put back.
fn State.slot_as_seen(self, id: Str, seen: Int) -> Slot {
  slot = @existing_slot(id)
  if slot.is_retired {
    fail calls.invalid("{slot.name} has been retired, so nothing was saved.")
  }

  if slot.latest.number == seen { return slot }

  colleague = @names.get(slot.latest.editor_id) else "Someone"
  news = "{colleague} {what_was_done(slot.latest.action)} since you looked, so nothing was saved."
  fail calls.invalid(news).with_code("overtaken")
}

table what_was_done(action: Action) -> Str {
  :opened     => "has added this slot"
  :replaced   => "has replaced the wording"
  :confirmed  => "has confirmed the wording"
  :taken_down => "has taken the wording down"
}

fn check_not_expired(expires: Minute?, now: Minute) {
  if expires is some(expiry) and expiry <= now {
    fail calls.invalid("That time has already passed. Check the date.")
  }
}

// If the server's clock is set back, a slot's entries still stay in order.
fn entry_time(slot: Slot, tx: Tx) -> Minute { max(uk_time.minute_of(tx.now), slot.latest.at) }

fn State.record(edit self, tx: Tx, id: Str, action: Action, promotion: Promotion?) {
  // Whatever is recorded, each minute that has gone by is as stale as it was, in every slot.
  claim every slot_id: Text {
    every minute: Minute {
      if minute < uk_time.minute_of(tx.now) {
        @was_stale(slot_id, minute) == (old self).was_stale(slot_id, minute)
      }
    }
  }

  slot = @existing_slot(id)
  (number, at) = (slot.latest.number, entry_time(slot, tx))
  @history.insert((id, number), PastEntry { entry: slot.latest, ended: at })
  latest = Entry { number: number + 1, action, promotion, at, editor_id: tx.user_id }
  @slots.put(id, Slot { ..slot, latest })
}
