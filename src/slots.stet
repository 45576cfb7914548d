// The homepage's slots, which the chief arranges.
import calls { Edit }
import server/backend { Now, Staff, Tx, User }
import ../share/uk_time
import ./state { State }

pub type SlotName = state.SlotName

pub data ListedSlot { key id: Text, name: SlotName, has_wording: Bool, is_retired: Bool }

export query list(user: User, db: State, now: Now) -> List<ListedSlot> {
  state.check_is_chief(user)
  db.all_slots(user).map(((id, slot)) => ListedSlot {
    id,
    name: slot.name,
    has_wording: slot.as_of(uk_time.minute_of(now)).latest.promotion is not none,
    is_retired: slot.is_retired,
  })
}

export mutation add(_: Staff, edit db: State, edit tx: Tx, name: SlotName) -> Text {
  db.add_slot(edit tx, name)
}

export mutation rename(_: Staff, edit db: State, id: Text, name: Edit<SlotName>) -> SlotName {
  db.rename_slot(id, name)
}

export mutation move(_: Staff, edit db: State, id: Text, before: Text?) { db.move_slot(id, before) }

// A retired slot leaves the board, and keeps its history.
export mutation set_retired(_: Staff, edit db: State, edit tx: Tx, id: Text, is_retired: Bool) {
  db.set_retired(tx, id, is_retired)
}
