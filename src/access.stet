// Who may see and do what. The desk's tables are private to State, so a query gets its rows from
// these functions, each of which needs someone who is signed in.
part of state

// Every slot and its id, in the homepage's order.
pub fn State.all_slots(self, _user: User) -> List<(Text, Slot)> {
  @slots.all().to_list().sorted_by(((_, slot)) => slot.position)
}

fn State.existing_slot(self, id: Str) -> Slot {
  @slots.get(id) else fail calls.not_found("There's no such slot.")
}
