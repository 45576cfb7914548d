// How the chief arranges the homepage's slots.
part of state

pub fn State.add_slot(edit self, edit tx: Tx, name: SlotName) -> Text {
  id = tx.new_id()
  @check_slot_name(id, name)
  at = uk_time.minute_of(tx.now)
  latest = Entry { number: 0, action: :opened, promotion: none, at, editor_id: tx.user_id }
  @slots.insert(id, Slot { name, position: @slots.size(), latest })
  id
}

pub fn State.rename_slot(edit self, id: Str, change: calls.Edit<SlotName>) -> SlotName {
  slot = @existing_slot(id)
  name = change.over(slot.name)
  @check_slot_name(id, name)
  @slots.put(id, Slot { ..slot, name })
  name
}

// Puts a slot in front of `before`, or else at the end.
pub fn State.move_slot(edit self, id: Str, before: Text?) {
  _ = @existing_slot(id)
  var order = @slots_in_order().map(((other, _)) => copy other).filter(other => other != id)
  order.insert(order.find_where(other => before == other) else order.size, id)
  for position, slot_id in order {
    _ = @slots.update(slot_id, slot => { slot.position = position })
  }
}

pub fn State.set_retired(edit self, tx: Tx, id: Str, is_retired: Bool) {
  slot = @catch_up(id, uk_time.minute_of(tx.now))
  if is_retired and slot.latest.promotion is not none {
    fail calls.invalid("{isolated(slot.name)} still has wording in it. Take that down first.")
  }

  if is_retired and not slot.lined_up.is_empty() {
    fail calls.invalid("{isolated(slot.name)} has changes lined up. Cancel those first.")
  }

  @slots.put(id, Slot { ..slot, is_retired })
}

fn State.check_slot_name(self, id: Str, name: Str) {
  if likeness.shows_nothing(name) { fail calls.invalid("Name the slot.", field: "name") }
  if @slot_named_like(id, name) is some(taken) {
    fail calls.invalid("There's already a slot called {isolated(taken)}.", field: "name")
  }
}

// Returns the name of another slot that could be taken for `name`.
fn State.slot_named_like(self, id: Str, name: Str) -> Text? {
  claim (result is not none) == any (other_id, other) in @slots.entries() {
    other_id != id and likeness.are_alike(other.name, name)
  }

  for (other_id, other) in @slots.all().to_list() {
    if other_id != id and likeness.are_alike(other.name, name) { return other.name }
  }

  none
}
