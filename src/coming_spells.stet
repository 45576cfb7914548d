// Finds when a slot will be stale, for the board, and proves that each such minute is found once.
part of state

// A slot's stale spells that aren't over, in order, if nobody changes anything.
pub fn State.coming_spells(self, _user: User, id: Text, saved: Slot, now: Minute) -> List<Spell> {
  claim if @is_unbroken_and_has(id, saved) { forecast.follow_one_another(result) }
  claim if @is_unbroken_and_has(id, saved) {
    every spell in result { spell.has(max(spell.start, now)) }
  }

  claim if @is_unbroken_and_has(id, saved) {
    every minute: Minute {
      result.count(spell => spell.has(minute)) == Int(@is_in_coming_spell(id, minute, now))
    }
  }

  claim if @is_unbroken_and_has(id, saved) {
    every minute: Minute {
      if minute >= now {
        @is_in_coming_spell(id, minute, now) == @was_stale(id, minute)
      }
    }
  }

  // A dialog keeps the early spells that it's given, and forecasts the rest afresh.
  claim if @is_unbroken_and_has(id, saved) {
    every minute: Minute {
      fast_clock.early_spells(result, saved.as_of(now).latest.at).count(spell => spell.has(minute))
        == Int(@is_in_early_spell(id, minute, now))
    }
  }

  slot = saved.as_of(now)
  (early, later) = (@coming_in_history(id, saved, now), forecast.spells(slot.revision().turns()))

  // The steps show that the slot's latest entry comes between the two.
  prove every spell in later { slot.is_stale(spell.start) and spell.start >= slot.latest.at }
  prove later.filter(spell => spell.start < slot.latest.at).is_empty()
  prove if @is_unbroken_and_has(id, saved) {
    early.filter(spell => spell.start < slot.latest.at) == early
  }

  early + later
}

// The spells in a slot's history that aren't over. It only has any after the clock ran fast, as
// share/fast_clock.stet tells.
fn State.coming_in_history(self, id: Text, saved: Slot, now: Minute) -> List<Spell> {
  claim if @is_unbroken_and_has(id, saved) { forecast.follow_one_another(result) }
  claim if @is_unbroken_and_has(id, saved) {
    every spell in result { spell.end is some(over) and now < over <= saved.latest.at }
  }

  claim if @is_unbroken_and_has(id, saved) {
    every minute: Minute {
      result.count(spell => spell.has(minute)) == Int(@is_in_early_spell(id, minute, now))
    }
  }

  prove every (key, _) in @history.entries() {
    if @is_unbroken() { @is_before_the_rest(key.0, key.1) }
  } by {
    entries_are_in_order(self, key.0, key.1)
  }

  var found = List<Spell>(), number = saved.latest.number
  while @history.get((id, number - 1)) is some(past) and past.ended > now {
    invariant number <= saved.latest.number
    invariant number == saved.latest.number or @history.row((id, number)) is not none
    invariant if @is_unbroken_and_has(id, saved) { forecast.follow_one_another(found) }
    invariant if @is_unbroken_and_has(id, saved) { @began(id, number, saved) <= saved.latest.at }

    invariant if @is_unbroken_and_has(id, saved) {
      every spell in found {
        @began(id, number, saved) <= spell.start
          and spell.end is some(over)
          and now < over <= saved.latest.at
      }
    }

    invariant if @is_unbroken_and_has(id, saved) {
      every minute: Minute {
        found.count(spell => spell.has(minute))
          == Int(minute >= @began(id, number, saved) and @is_in_early_spell(id, minute, now))
      }
    }

    if past.entry.stale_spell(past.ended) is some(spell) {
      found.insert(0, Spell { start: spell.start, end: spell.end })
    }

    number -= 1
  }

  found
}

// The time on the slot's entry with this number.
spec fn State.began(self, id: Text, number: Int, saved: Slot) -> Minute {
  @history.row((id, number))?.entry.at else saved.latest.at
}
