// How the chief arranges the homepage's slots.
part of state

pub fn State.add_slot(edit self, edit tx: Tx, name: SlotName) -> Text {
  id = tx.new_id()
  @check_name_is_free(id, name)
  at = uk_time.minute_of(tx.now)
  latest = Entry { number: 0, action: :opened, promotion: none, at, editor_id: tx.user_id }
  @slots.insert(id, Slot { name, position: @slots.size(), latest })
  id
}

fn State.check_name_is_free(self, id: Str, name: Str) {
  for (other_id, other) in @slots.all().to_list() {
    if other_id != id and unicode.name_key(other.name) == unicode.name_key(name) {
      fail calls.invalid("There's already a slot called {other.name}.", field: "name")
    }
  }
}
