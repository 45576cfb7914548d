// The homepage's slots, which the chief arranges.
import server/backend { Staff, Tx, User }
import ./state { State }

pub type SlotName = state.SlotName

pub data ListedSlot { key id: Text, name: SlotName }

export query list(user: User, db: State) -> List<ListedSlot> {
  db.all_slots(user).map(((id, slot)) => ListedSlot { id, name: slot.name })
}

export mutation add(_: Staff, edit db: State, edit tx: Tx, name: SlotName) -> Text {
  db.add_slot(edit tx, name)
}
