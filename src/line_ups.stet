// Changes that an editor lines up for later. As in wording.stet, each call says which revision of
// the slot they were looking at. A slot's waiting changes are told apart by their starts.
import server/backend { Tx, User }
import ../share/uk_time { Minute }
import ./entries { Promotion, Wording }
import ./state { State }

export mutation add_wording(
  _: User,
  edit db: State,
  edit tx: Tx,
  id: Text,
  seen: Int,
  starts: Minute,
  expires: Minute?,
  wording: Wording,
) {
  db.line_up(tx, id, seen, starts, Promotion { wording, expires })
}

export mutation add_take_down(
  _: User,
  edit db: State,
  edit tx: Tx,
  id: Text,
  seen: Int,
  starts: Minute,
) {
  db.line_up(tx, id, seen, starts, none)
}

export mutation cancel(_: User, edit db: State, edit tx: Tx, id: Text, seen: Int, starts: Minute) {
  db.cancel(tx, id, seen, starts)
}
