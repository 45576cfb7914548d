// How editors line up changes for later, and cancel them.
part of state

pub fn State.line_up(
  edit self,
  tx: Tx,
  id: Str,
  seen: Revision,
  starts: Minute,
  promotion: Promotion?,
) {
  (slot, now) = (@slot_as_seen(tx, id, seen), uk_time.minute_of(tx.now))
  if promotion is some(coming) { check_shows(coming.wording) }
  if starts <= entry_time(slot.latest.at, now) {
    fail calls.invalid("The start has to be after the present minute. Check the date.")
  }

  if promotion?.expires is some(expiry) and expiry <= starts {
    fail calls.invalid("The expiry has to be after the start. Check the date.")
  }

  if slot.lined_up.any(other => other.starts == starts) {
    fail calls.invalid(
      "{isolated(slot.name)} already has a change for {uk_time.when(starts, now)}."
    )
  }

  if slot.lined_up.size >= max_waiting {
    fail calls.invalid(
      "{isolated(slot.name)} already has ten changes waiting, which is all it can have."
    )
  }

  change = Change { starts, promotion, editor_id: tx.user_id, lined_up_at: now }
  @set_line_up(tx, id, slot, with_change(slot.lined_up, change))
}

fn with_change(changes: [Change], added: Change) -> List<Change> {
  claim result.has(added) and every change in changes { result.has(change) }
  claim every change in result { change == added or changes.has(change) }

  place = changes.find_where(other => other.starts > added.starts) else changes.size
  changes[..place] + [copy added] + changes[place..]
}

pub fn State.cancel(edit self, tx: Tx, id: Str, seen: Revision, starts: Minute) {
  slot = @slot_as_seen(tx, id, seen)
  if not slot.lined_up.any(change => change.starts == starts) {
    fail calls.invalid("That change is no longer waiting, so it can't be cancelled.")
  }

  @set_line_up(tx, id, slot, slot.lined_up.filter(change => change.starts != starts))
}

fn State.set_line_up(edit self, tx: Tx, id: Str, slot: Slot, lined_up: [Change]) {
  proved require @slots.row(id) == slot and slot.has_nothing_due(tx)
  proved require every change in lined_up { change.starts > uk_time.minute_of(tx.now) }
  claim @has_same_past(old self, tx)

  @slots.put(id, slot.with_line_up(lined_up))
}
