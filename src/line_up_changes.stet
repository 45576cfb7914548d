// How editors line up changes for later, and cancel them.
part of state

pub fn State.line_up(edit self, tx: Tx, id: Str, seen: Int, starts: Minute, promotion: Promotion?) {
  (slot, now) = (@slot_as_seen(tx, id, seen), uk_time.minute_of(tx.now))
  if promotion is some(coming) { check_shows(coming.wording) }
  if starts <= entry_time(slot, tx) {
    fail calls.invalid("The start has to be after the present minute. Check the date.")
  }

  if promotion?.expires is some(expiry) and expiry <= starts {
    fail calls.invalid("The expiry has to be after the start. Check the date.")
  }

  if slot.lined_up.any(other => other.starts == starts) {
    fail calls.invalid("{slot.name} already has a change for {uk_time.when(starts, now)}.")
  }

  if slot.lined_up.size >= max_waiting {
    fail calls.invalid("{slot.name} already has ten changes waiting, which is all it can have.")
  }

  var lined_up = copy slot.lined_up
  place = lined_up.find_where(other => other.starts > starts) else lined_up.size
  lined_up.insert(place, Change { starts, promotion, editor_id: tx.user_id, lined_up_at: now })
  @slots.put(id, slot.with_line_up(lined_up))
}

pub fn State.cancel(edit self, tx: Tx, id: Str, seen: Int, starts: Minute) {
  slot = @slot_as_seen(tx, id, seen)
  if not slot.lined_up.any(change => change.starts == starts) {
    fail calls.invalid("That change is no longer waiting, so it can't be cancelled.")
  }

  @slots.put(id, slot.with_line_up(slot.lined_up.filter(change => change.starts != starts)))
}
