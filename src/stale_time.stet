// Finds when each slot has been stale, and proves that each such minute is found just once.
part of state

// The parts of `period` in which each slot has been stale, by its id.
fn State.spells_within(self, period: Span, now: Minute) -> Map<Text, List<Span>> {
  claim every _, own in result {
    every spell in own { period.start <= spell.start and spell.end <= period.end }
  }

  claim if @is_unbroken() {
    every (id, _) in @slots.entries() {
      every minute: Minute {
        spans.depth(result.get(id) else [], minute)
          == Int(period.has(minute) and @has_been_stale(id, minute, now))
      }
    }
  }

  candidates = @entries_since(period.start, now)
  var spells = Map<Text, List<Span>>()
  for done, (id, past) in candidates {
    invariant every (slot_id, _) in @slots.entries() {
      every minute: Minute {
        spans.depth(spells.get(slot_id) else [], minute)
          == if period.has(minute) { times_stale(candidates[..done], slot_id, minute) } else { 0 }
      }
    }

    spell = past.entry.stale_spell(past.ended)?.within(period) else continue
    spells.get_or_insert(id, []).push(spell)
  }

  spells
}

// The entries that may have been stale since `from`, with their slots' ids.
fn State.entries_since(self, from: Minute, now: Minute) -> List<(Text, PastEntry)> {
  claim if @is_unbroken() {
    every (id, _) in @slots.entries() {
      every minute: Minute {
        if minute >= from {
          times_stale(result, id, minute) == Int(@has_been_stale(id, minute, now))
        }
      }
    }
  }

  (past, latest) = (@past_stale_since(from), @latest_entries(now))
  prove every (id, _) in @slots.entries() {
    every minute: Minute {
      times_stale(past + latest, id, minute)
        == times_stale(past, id, minute) + times_stale(latest, id, minute)
    }
  }

  prove every (key, earlier) in @history.entries() {
    if @is_unbroken() {
      @slots.row(key.0) is some(slot) and earlier.ended <= slot.latest.at
    }
  } by {
    entries_are_in_order(self, key.0, key.1)
  }

  past + latest
}

fn State.past_stale_since(self, from: Minute) -> List<(Text, PastEntry)> {
  claim if @is_unbroken() {
    every (id, slot) in @slots.entries() {
      every minute: Minute {
        if minute >= from {
          times_stale(result, id, minute) == Int(minute < slot.latest.at and @was_stale(id, minute))
        }
      }
    }
  }

  // In a Map, a proof knows that no row comes twice. The steps show that the index misses none.
  rows = @history.all_by(it => it.stale_until).after(from).to_map()
  prove every (key, past) in @history.entries() {
    if past.entry.stale_spell(past.ended) is some(spell) {
      @history.rows_with(it => it.stale_until, spell.end).get(key) is not none
    }
  }

  prove every (key, past) in @history.entries() {
    if past.entry.stale_spell(past.ended) is some(spell) and spell.end > from { rows.has(key) }
  }

  found = rows.map((key, past) => (copy key.0, copy past))
  spec keys = rows.keys()
  prove every (id, slot) in @slots.entries() {
    every minute: Minute {
      if @is_unbroken() and minute >= from {
        times_stale(found, id, minute) == Int(minute < slot.latest.at and @was_stale(id, minute))
      }
    }
  } by {
    found_once(self, keys, found, id, minute)
  }

  found
}

// A list of different rows of the history has a stale minute once, if it has the row for that
// minute.
proof fn found_once(
  saved: State,
  keys: [(Text, Int)],
  found: [(Text, PastEntry)],
  id: Text,
  minute: Minute,
) {
  require saved.is_unbroken() and keys.size == found.size
  require every i, key in keys { found[i].0 == key.0 and saved.history.row(key) == found[i].1 }
  require every i, key in keys {
    every j in 0..i { keys[j] != key }
  }

  require every (key, past) in saved.history.entries() {
    if minute < past.ended and past.entry.is_stale(minute) { keys.has(key) }
  }

  claim if saved.slots.row(id) is some(slot) {
    times_stale(found, id, minute) == Int(minute < slot.latest.at and saved.was_stale(id, minute))
  }

  prove every i, key in keys {
    every j, other in keys {
      if key.0 == id and other.0 == id and key.1 < other.1 {
        found[i].1.ended <= found[j].1.entry.at
      }
    }
  } by {
    entries_are_in_order(saved, id, key.1)
  }

  prove every i, key in keys {
    if key.0 == id {
      saved.slots.row(id) is some(slot) and found[i].1.ended <= slot.latest.at
    }
  } by {
    entries_are_in_order(saved, id, key.1)
  }

  counts_one(
    found,
    ((slot_id, past)) => slot_id == id and minute < past.ended and past.entry.is_stale(minute),
  )
}

proof fn counts_one<T: Exact>(items: [T], passes: fn(T) -> Bool) {
  require every i, item in items {
    every j in 0..i { not (passes(item) and passes(items[j])) }
  }

  claim items.count(passes) == Int(any item in items { passes(item) })

  if items.size > 0 { counts_one(items[..items.size - 1], passes) }
}

// Each slot's entries that aren't in the saved history, with the last as if it ended now.
fn State.latest_entries(self, now: Minute) -> List<(Text, PastEntry)> {
  claim every (id, slot) in @slots.entries() {
    every minute: Minute {
      times_stale(result, id, minute) == Int(minute < now and slot.is_stale(minute))
    }
  }

  var found = List<(Text, PastEntry)>()
  rows = @slots.all().to_list()
  for done, (slot_id, saved) in rows {
    invariant every i, (id, slot) in rows {
      every minute: Minute {
        times_stale(found, id, minute) == Int(i < done and minute < now and slot.is_stale(minute))
      }
    }

    found.append(under_id(slot_id, saved.recent_entries(now)))
  }

  found
}

fn under_id(slot_id: Str, recent: [PastEntry]) -> List<(Text, PastEntry)> {
  claim every id: Text {
    every minute: Minute {
      times_stale(result, id, minute)
        == if id == slot_id {
          recent.count(past => minute < past.ended and past.entry.is_stale(minute))
        } else {
          0
        }
    }
  }

  recent.map(past => (Text(slot_id), copy past))
}

spec fn times_stale(found: [(Text, PastEntry)], id: Text, minute: Int) -> Int {
  found.count(
    ((slot_id, past)) => slot_id == id and minute < past.ended and past.entry.is_stale(minute)
  )
}

// ## The forecast

fn State.spells_from(self, id: Text, saved: Slot, now: Minute) -> List<Spell> {
  spec is_sound = @is_unbroken() and @slots.row(id) == saved
  claim if is_sound { forecast.follow_one_another(result) }
  claim if is_sound {
    every spell in result { spell.has(max(spell.start, now)) }
  }

  claim if is_sound {
    every minute: Minute {
      result.count(spell => spell.has(minute)) == Int(@is_in_coming_spell(id, minute, now))
    }
  }

  claim if is_sound {
    every minute: Minute {
      if minute >= now {
        @is_in_coming_spell(id, minute, now) == @was_stale(id, minute)
      }
    }
  }

  @early_spells(id, saved.latest, now) + forecast.spells(saved.as_of(now).revision().turns())
}

// A clock that ran fast ends entries early, so a slot's history can have spells that aren't over.
fn State.early_spells(self, id: Text, latest: Entry, now: Minute) -> List<Spell> {
  spec is_sound = @is_unbroken() and @slots.row(id)?.latest == latest
  claim if is_sound { forecast.follow_one_another(result) }
  claim if is_sound {
    every spell in result { spell.end is some(over) and now < over <= latest.at }
  }

  claim if is_sound {
    every minute: Minute {
      result.count(spell => spell.has(minute)) == Int(@is_in_early_spell(id, minute, now))
    }
  }

  prove every (key, _) in @history.entries() {
    if @is_unbroken() { @is_before_the_rest(key.0, key.1) }
  } by {
    entries_are_in_order(self, key.0, key.1)
  }

  var found = List<Spell>(), number = latest.number
  while @history.get((id, number - 1)) is some(past) and past.ended > now {
    invariant number <= latest.number
    invariant number == latest.number or @history.row((id, number)) is not none
    invariant if is_sound { forecast.follow_one_another(found) }
    invariant if is_sound { @began(id, number, latest) <= latest.at }

    invariant if is_sound {
      every spell in found {
        @began(id, number, latest) <= spell.start
          and spell.end is some(over)
          and now < over <= latest.at
      }
    }

    invariant if is_sound {
      every minute: Minute {
        found.count(spell => spell.has(minute))
          == Int(minute >= @began(id, number, latest) and @is_in_early_spell(id, minute, now))
      }
    }

    if past.entry.stale_spell(past.ended) is some(spell) {
      found.insert(0, Spell { start: spell.start, end: spell.end })
    }

    number -= 1
  }

  found
}

spec fn State.began(self, id: Text, number: Int, latest: Entry) -> Minute {
  @history.row((id, number))?.entry.at else latest.at
}

// ## The order of entries

// A past entry ended before any later one in its slot began, and none of those is missing.
proof fn entries_are_in_order(saved: State, id: Text, number: Int) {
  require saved.is_unbroken()
  decreases max(0, (saved.slots.row(id)?.latest.number else 0) - number)
  claim saved.is_before_the_rest(id, number)

  if saved.history.row((id, number)) is some(past) {
    prove saved.leads_on(id, number, past)
    entries_are_in_order(saved, id, number + 1)
  }
}

spec fn State.is_before_the_rest(self, id: Text, number: Int) -> Bool {
  past = @history.row((id, number)) else return true
  @slots.row(id) is some(slot) and past.ended <= slot.latest.at and every later: Int {
    if later > number {
      match @history.row((id, later)) {
        some(next) => past.ended <= next.entry.at
        none => later >= slot.latest.number
      }
    }
  }
}
