// Proves that a slot's entries never overlap, which its past and coming spells both rest on.
part of state

// A past entry ended before any later one in its slot began, and none of those is missing.
proof fn entries_are_in_order(saved: State, id: Text, number: Int) {
  require saved.is_unbroken()
  decreases max(0, (saved.slots.row(id)?.latest.number else 0) - number)
  claim saved.is_before_the_rest(id, number)

  if saved.history.row((id, number)) is some(past) {
    prove saved.leads_on(id, number, past)
    entries_are_in_order(saved, id, number + 1)
  }
}

spec fn State.is_before_the_rest(self, id: Text, number: Int) -> Bool {
  past = @history.row((id, number)) else return true
  @slots.row(id) is some(slot) and past.ended <= slot.latest.at and every later: Int {
    if later > number {
      match @history.row((id, later)) {
        some(next) => past.ended <= next.entry.at
        none => later >= slot.latest.number
      }
    }
  }
}
