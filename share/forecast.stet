// When a slot will be stale, if nobody changes anything. The board and its dialogs both ask this.
import ./uk_time { Minute }

// All that a forecast needs of a Version: when it begins, and when it stops being true. Having no
// words, it can stand for one that's still being typed. It has no expiry if it can't go stale,
// whether the wording doesn't date or the slot is empty.
pub data Turn { at: Minute, expires: Minute? }

// A stretch in which a slot is stale. It has no end if no turn follows.
pub data Spell { start: Minute, end: Minute? }

pub spec fn Spell.has(self, minute: Int) -> Bool {
  @start <= minute and not (@end is some(over) and over <= minute)
}

// The last turn to have begun by this minute has expired.
pub spec fn is_stale(turns: [Turn], minute: Int) -> Bool {
  any turn in turns {
    turn.at <= minute
      and turn.expires is some(untrue)
      and untrue <= minute
      and every other in turns { not (turn.at < other.at <= minute) }
  }
}

pub spec fn are_in_order(turns: [Turn]) -> Bool {
  every i, turn in turns {
    every j in 0..i { turns[j].at < turn.at }
  }
}

// The turns are in order, and so are the spells.
pub fn spells(turns: [Turn]) -> List<Spell> {
  claim if are_in_order(turns) {
    every minute: Minute {
      result.count(spell => spell.has(minute)) == Int(is_stale(turns, minute))
    }
  }

  claim if are_in_order(turns) { follow_one_another(result) }

  // Only a turn ends a spell.
  claim every spell in result {
    if spell.end is some(over) {
      any i in 1..turns.size { turns[i].at == over }
    }
  }

  claim (result.last() is some(last) and last.end is none) == (turns.last()?.expires is not none)

  var found = List<Spell>()
  for i, turn in turns {
    invariant if are_in_order(turns) {
      every minute: Minute {
        found.count(spell => spell.has(minute))
          == Int(is_stale(turns, minute) and (i == turns.size or minute < turns[i].at))
      }
    }

    invariant if are_in_order(turns) { follow_one_another(found) }
    invariant if are_in_order(turns) and i < turns.size {
      every spell in found { spell.end is some(over) and over <= turns[i].at }
    }

    invariant every spell in found {
      if spell.end is some(over) {
        any j in 1..turns.size { turns[j].at == over }
      }
    }

    invariant (found.last() is some(last) and last.end is none)
      == (i == turns.size and turns.last()?.expires is not none)

    untrue = turn.expires else continue
    (start, end) = (max(turn.at, untrue), turns.get(i + 1)?.at)
    if end is some(over) and over <= start { continue }
    found.push(Spell { start, end })
  }

  found
}

// Each spell has some minutes, and is over before the next.
pub spec fn follow_one_another(stale: [Spell]) -> Bool {
  every i, spell in stale {
    spell.has(spell.start)
      and every j in 0..i { stale[j].end is some(over) and over <= spell.start }
  }
}

// A slot expires in its first stale minute.
pub fn expiry(stale: [Spell]) -> Minute? { stale.first()?.start }

// How many of the spells' minutes come before someone is `back`. If nobody is due they all count,
// and it's none if the last spell never ends.
pub fn stale_minutes(stale: [Spell], back: Minute?) -> Int? {
  claim if back is some(until) {
    result is some(total) and total == minutes_before(stale, until)
  }

  last = stale.last() else return 0
  until = back else try last.end
  stale.sum(spell => max(0, min(spell.end else until, until) - spell.start))
}

pub spec fn minutes_before(stale: [Spell], until: Int) -> Int {
  stale.sum(spell => max(0, min(spell.end else until, until) - spell.start))
}

// If the spells have just the minutes that pass a test, once each, they add up to how many pass.
pub proof fn counts_minutes(stale: [Spell], from: Minute, to: Minute, passes: fn(Int) -> Bool) {
  require every spell in stale { from <= spell.start }
  require every minute in from..to {
    stale.count(spell => spell.has(minute)) == Int(passes(minute))
  }

  decreases max(0, to - from)
  claim minutes_before(stale, to) == range_list(from, to).count(passes)

  if from < to {
    counts_minutes(stale, from, to - 1, passes)
    one_more_minute(stale, to - 1)
  }
}

proof fn one_more_minute(stale: [Spell], minute: Int) {
  claim minutes_before(stale, minute + 1)
    == minutes_before(stale, minute) + stale.count(spell => spell.has(minute))

  if stale.size > 0 { one_more_minute(stale[..stale.size - 1], minute) }
}
