// How lined-up changes go up. Whatever reads or changes a slot first works out what it has become
// by now, so a change holds from its minute whether or not that has been saved yet.
part of state

// A slot at some minute, and the entries that have ended on the way there, oldest first.
data Progress { slot: Slot, ended: List<PastEntry> }

pub fn Slot.as_of(self, now: Minute) -> Slot {
  claim every minute: Minute {
    if minute >= result.latest.at { result.is_stale(minute) == @is_stale(minute) }
  }

  @progress_by(now).slot
}

fn Slot.progress_by(self, now: Minute) -> Progress {
  // Just the changes whose minute has come stop waiting, and each counts as a change to the slot.
  spec due = @lined_up.size - result.slot.lined_up.size
  claim due == @lined_up.count(change => change.starts <= now)
  claim every change in @lined_up[..due] { change.starts <= now }
  claim every change in result.slot.lined_up { change.starts > now }
  claim result.is_after(self, due)
  claim due == 0
    or result.slot.last_change is :line_up
    or result.slot.latest.lined_up_at is not none
  claim @latest.at <= result.slot.latest.at <= max(now, @latest.at)

  // The slot is stale in the same minutes as before, and has each of those once.
  claim every minute: Minute { result.times_stale(minute) == Int(@is_stale(minute)) }

  var slot = copy self, ended = List<PastEntry>()
  for done, change in @lined_up {
    invariant slot.lined_up.size == @lined_up.size - done
    invariant every earlier in @lined_up[..done] { earlier.starts <= now }
    invariant Progress { slot, ended }.is_after(self, done)
    invariant done == 0 or slot.last_change is :line_up or slot.latest.lined_up_at is not none
    invariant every minute: Minute {
      Progress { slot, ended }.times_stale(minute) == Int(@is_stale(minute))
    }

    if change.starts > now { break }
    next = slot.after_first_change()
    if next.latest.number != slot.latest.number {
      ended.push(PastEntry { entry: slot.latest, ended: change.starts })
    }

    slot = next
  }

  Progress { slot, ended }
}

fn Slot.after_first_change(self) -> Slot {
  require not @lined_up.is_empty()
  claim every minute: Minute {
    Int(@is_stale(minute))
      == Int(result.is_stale(minute)) + Int(minute < result.latest.at and @latest.is_stale(minute))
  }

  (change, rest) = (@lined_up[0], @lined_up[1..])
  if change.promotion is none and @latest.promotion is none { return @with_line_up(rest) }
  Slot { ..self, latest: change.as_entry(@latest.number + 1), lined_up: rest, last_change: :entry }
}

fn Slot.with_line_up(self, lined_up: [Change]) -> Slot {
  // allow(slow-guard): Slot's `where` only goes through the line-up, which has at most ten changes.
  Slot { ..self, lined_up, line_up_changes: @line_up_changes + 1, last_change: :line_up }
}

// This counts every change to what the slot says or has waiting.
fn Slot.changes(self) -> Int { @latest.number + @line_up_changes }

pub fn Slot.revision(self) -> Revision {
  claim @has_revision(result)
  claim forecast.are_in_order(result.turns())
  claim every minute: Minute {
    forecast.is_stale(result.turns(), minute) == @is_stale(minute)
  }

  Revision {
    changes: @changes(),
    latest: Version { at: @latest.at, promotion: @latest.promotion },
    waiting: @lined_up.map(change => Version { at: change.starts, promotion: change.promotion }),
  }
}

// The entries that aren't in the saved history, oldest first. The last is as if it ended now.
pub fn Slot.recent_entries(self, now: Minute) -> List<PastEntry> {
  claim every minute: Minute {
    result.count(past => minute < past.ended and past.entry.is_stale(minute))
      == Int(minute < now and @is_stale(minute))
  }

  Progress { slot, ended } = @progress_by(now)
  ended + [PastEntry { entry: slot.latest, ended: now }]
}

// Saves the changes whose minute has come, and returns the slot as it now is.
fn State.catch_up(edit self, id: Str, now: Minute) -> Slot {
  claim if succeeds {
    every key: (Text, Int) { @history.row(key) == (old self).caught_up_row(id, now, key) }
  }

  // Saving them makes no difference to when any slot is stale.
  claim every slot_id: Text {
    every minute: Minute {
      @was_stale(slot_id, minute) == (old self).was_stale(slot_id, minute)
    }
  }

  saved = @existing_slot(id)
  Progress { slot, ended } = saved.progress_by(now)
  for done, past in ended {
    invariant every key: (Text, Int) {
      if key.0 == id and 0 <= key.1 - saved.latest.number < done {
        @history.row(key) == ended[key.1 - saved.latest.number] and (old @history).row(key) is none
      } else {
        @history.row(key) == (old @history).row(key)
      }
    }

    @history.insert((id, past.entry.number), past)
  }

  // The steps show that the history keeps its rows, and gains each minute that the slot gives up.
  prove every key: (Text, Int) {
    if (old @history).row(key) is some(past) { @history.row(key) == past }
  }

  prove every i, past in ended { @history.row((Text(id), saved.latest.number + i)) == past }
  prove every minute: Minute {
    saved.is_stale(minute)
      == (slot.is_stale(minute)
        or any past in ended { minute < past.ended and past.entry.is_stale(minute) })
  }

  @slots.put(id, slot)
  slot
}

// Nothing waits for this. It keeps a change up if the server's clock is then set back.
pub fn save_changes_as_they_go_up() {
  jobs.when_due(database, saved => saved.slots.times(it => it.next_change), save_due_changes)
}

fn save_due_changes(edit saved: State, edit tx: Tx, id: Str) {
  _ = saved.catch_up(id, uk_time.minute_of(tx.now)) catch _ { panic("a slot that's due is there") }
}
