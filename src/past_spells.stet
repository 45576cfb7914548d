// Finds when each slot has been stale, for the review, and proves that each such minute is found
// once.
part of state

// The parts of `period` in which each slot has been stale, by its id. This is only for a chief.
pub fn State.past_spells(self, user: User, period: Span, now: Minute) -> Map<Text, List<Span>> {
  claim succeeds == roles.is_chief(user.role)
  claim if succeeds {
    every _, own in result {
      every spell in own { period.start <= spell.start and spell.end <= period.end }
    }
  }

  claim if succeeds and @is_unbroken() {
    every (id, _) in @slots.entries() {
      every minute: Minute {
        spans.depth(result.get(id) else [], minute)
          == Int(period.has(minute) and @has_been_stale(id, minute, now))
      }
    }
  }

  check_is_chief(user)
  candidates = @entries_since(period.start, now)
  var spells = Map<Text, List<Span>>()
  for done, (id, past) in candidates {
    invariant every (slot_id, _) in @slots.entries() {
      every minute: Minute {
        spans.depth(spells.get(slot_id) else [], minute)
          == if period.has(minute) { times_stale(candidates[..done], slot_id, minute) } else { 0 }
      }
    }

    spell = past.entry.stale_spell(past.ended)?.within(period) else continue
    spells.get_or_insert(id, []).push(spell)
  }

  spells
}

// The entries that may have been stale since `from`, with their slots' ids.
fn State.entries_since(self, from: Minute, now: Minute) -> List<(Text, PastEntry)> {
  claim if @is_unbroken() {
    every (id, _) in @slots.entries() {
      every minute: Minute {
        if minute >= from {
          times_stale(result, id, minute) == Int(@has_been_stale(id, minute, now))
        }
      }
    }
  }

  (past, latest) = (@past_stale_since(from), @latest_entries(now))
  prove every (id, _) in @slots.entries() {
    every minute: Minute {
      times_stale(past + latest, id, minute)
        == times_stale(past, id, minute) + times_stale(latest, id, minute)
    }
  }

  prove every (key, earlier) in @history.entries() {
    if @is_unbroken() {
      @slots.row(key.0) is some(slot) and earlier.ended <= slot.latest.at
    }
  } by {
    entries_are_in_order(self, key.0, key.1)
  }

  past + latest
}

fn State.past_stale_since(self, from: Minute) -> List<(Text, PastEntry)> {
  claim if @is_unbroken() {
    every (id, slot) in @slots.entries() {
      every minute: Minute {
        if minute >= from {
          times_stale(result, id, minute) == Int(minute < slot.latest.at and @was_stale(id, minute))
        }
      }
    }
  }

  // In a Map, a proof knows that no row comes twice. The steps show that the index misses none.
  rows = @history.all_by(it => it.stale_until).after(from).to_map()
  prove every (key, past) in @history.entries() {
    if past.entry.stale_spell(past.ended) is some(spell) {
      @history.rows_with(it => it.stale_until, spell.end).get(key) is not none
    }
  }

  prove every (key, past) in @history.entries() {
    if past.entry.stale_spell(past.ended) is some(spell) and spell.end > from { rows.has(key) }
  }

  found = rows.map((key, past) => (copy key.0, copy past))
  spec keys = rows.keys()
  prove every (id, slot) in @slots.entries() {
    every minute: Minute {
      if @is_unbroken() and minute >= from {
        times_stale(found, id, minute) == Int(minute < slot.latest.at and @was_stale(id, minute))
      }
    }
  } by {
    found_once(self, keys, found, id, minute)
  }

  found
}

// A list of different rows of the history has a stale minute once, if it has the row for that
// minute.
proof fn found_once(
  saved: State,
  keys: [(Text, Int)],
  found: [(Text, PastEntry)],
  id: Text,
  minute: Minute,
) {
  require saved.is_unbroken() and keys.size == found.size
  require every i, key in keys { found[i].0 == key.0 and saved.history.row(key) == found[i].1 }
  require every i, key in keys {
    every j in 0..i { keys[j] != key }
  }

  require every (key, past) in saved.history.entries() {
    if minute < past.ended and past.entry.is_stale(minute) { keys.has(key) }
  }

  claim if saved.slots.row(id) is some(slot) {
    times_stale(found, id, minute) == Int(minute < slot.latest.at and saved.was_stale(id, minute))
  }

  prove every i, key in keys {
    every j, other in keys {
      if key.0 == id and other.0 == id and key.1 < other.1 {
        found[i].1.ended <= found[j].1.entry.at
      }
    }
  } by {
    entries_are_in_order(saved, id, key.1)
  }

  prove every i, key in keys {
    if key.0 == id {
      saved.slots.row(id) is some(slot) and found[i].1.ended <= slot.latest.at
    }
  } by {
    entries_are_in_order(saved, id, key.1)
  }

  counts_one(
    found,
    ((slot_id, past)) => slot_id == id and minute < past.ended and past.entry.is_stale(minute),
  )
}

proof fn counts_one<T: Exact>(items: [T], passes: fn(T) -> Bool) {
  require every i, item in items {
    every j in 0..i { not (passes(item) and passes(items[j])) }
  }

  claim items.count(passes) == Int(any item in items { passes(item) })

  if items.size > 0 { counts_one(items[..items.size - 1], passes) }
}

// Each slot's entries that aren't in the saved history, with the last as if it ended now.
fn State.latest_entries(self, now: Minute) -> List<(Text, PastEntry)> {
  claim every (id, slot) in @slots.entries() {
    every minute: Minute {
      times_stale(result, id, minute) == Int(minute < now and slot.is_stale(minute))
    }
  }

  var found = List<(Text, PastEntry)>()
  rows = @slots.all().to_list()
  for done, (slot_id, saved) in rows {
    invariant every i, (id, slot) in rows {
      every minute: Minute {
        times_stale(found, id, minute) == Int(i < done and minute < now and slot.is_stale(minute))
      }
    }

    found.append(under_id(slot_id, saved.recent_entries(now)))
  }

  found
}

fn under_id(slot_id: Str, recent: [PastEntry]) -> List<(Text, PastEntry)> {
  claim every id: Text {
    every minute: Minute {
      times_stale(result, id, minute)
        == if id == slot_id {
          recent.count(past => minute < past.ended and past.entry.is_stale(minute))
        } else {
          0
        }
    }
  }

  recent.map(past => (Text(slot_id), copy past))
}

spec fn times_stale(found: [(Text, PastEntry)], id: Text, minute: Int) -> Int {
  found.count(
    ((slot_id, past)) => slot_id == id and minute < past.ended and past.entry.is_stale(minute)
  )
}
