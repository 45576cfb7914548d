// What an editor does about a slot. Each call says which entry they were looking at, by its number,
// and is refused if a colleague has recorded another since.
import server/backend { Tx, User }
import ../share/uk_time { Minute }
import ./entries { Promotion, Wording }
import ./state { State }

export mutation replace(
  _: User,
  edit db: State,
  edit tx: Tx,
  id: Text,
  seen: Int,
  expires: Minute?,
  wording: Wording,
) {
  db.replace(tx, id, seen, Promotion { wording, expires })
}

export mutation confirm(
  _: User,
  edit db: State,
  edit tx: Tx,
  id: Text,
  seen: Int,
  expires: Minute?,
) {
  db.confirm(tx, id, seen, expires)
}

export mutation take_down(_: User, edit db: State, edit tx: Tx, id: Text, seen: Int) {
  db.take_down(tx, id, seen)
}
