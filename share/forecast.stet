// When a slot will be stale, if nobody changes anything. The board and its dialogs both ask this.
import ./uk_time { Minute }

// What a slot says from `at` until its next turn. It has no expiry if that doesn't date, or if the
// slot is empty.
pub data Turn { at: Minute, expires: Minute? }

// A stretch in which a slot is stale. It has no end if no turn follows.
pub data Spell { start: Minute, end: Minute? }

pub spec fn Spell.has(self, minute: Int) -> Bool {
  @start <= minute and not (@end is some(over) and over <= minute)
}

// The last turn to have begun by this minute has expired.
pub spec fn is_stale(turns: [Turn], minute: Int) -> Bool {
  any turn in turns {
    turn.at <= minute
      and turn.expires is some(untrue)
      and untrue <= minute
      and every other in turns { not (turn.at < other.at <= minute) }
  }
}

pub spec fn are_in_order(turns: [Turn]) -> Bool {
  every i, turn in turns {
    every j in 0..i { turns[j].at < turn.at }
  }
}

// The turns are in order, and so are the spells.
pub fn spells(turns: [Turn]) -> List<Spell> {
  claim if are_in_order(turns) {
    every minute: Minute {
      result.count(spell => spell.has(minute)) == Int(is_stale(turns, minute))
    }
  }

  var found = List<Spell>()
  for i, turn in turns {
    untrue = turn.expires else continue
    (start, end) = (max(turn.at, untrue), turns.get(i + 1)?.at)
    if end is some(over) and over <= start { continue }
    found.push(Spell { start, end })
  }

  found
}

// A slot expires in its first stale minute.
pub fn expiry(stale: [Spell]) -> Minute? { stale.first()?.start }

// How many of the spells' minutes come before someone is `back`. If nobody is due they all count,
// and it's none if the last spell never ends.
pub fn stale_minutes(stale: [Spell], back: Minute?) -> Int? {
  last = stale.last() else return 0
  until = back else try last.end
  stale.sum(spell => max(0, min(spell.end else until, until) - spell.start))
}
