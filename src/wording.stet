// What an editor does about a slot. Each call says which revision of it they were looking at, and
// is refused if the slot has changed since.
//
// `State.rules` would all hold if every call were refused, or saved the wrong expiry. So these
// claims say when each call succeeds, and what it saves.
import server/backend { Tx, User }
import ../share/uk_time { Minute }
import ./entries { Promotion, Wording }
import ./likeness
import ./state { State }

export mutation replace(
  _: User,
  edit db: State,
  edit tx: Tx,
  id: Text,
  seen: Int,
  expires: Minute?,
  wording: Wording,
  cancels_waiting: Bool = false,
) {
  claim succeeds
    == ((old db).is_as_seen(id, seen)
      and not (old db).has_passed(tx, id, expires)
      and not likeness.shows_nothing(wording))
  claim if succeeds { db.has_recorded(old db, tx, id, :replaced) }
  claim if succeeds { db.promotion_in(id) == Promotion { wording, expires } }

  db.replace(tx, id, seen, Promotion { wording, expires }, cancels_waiting)
}

export mutation confirm(
  _: User,
  edit db: State,
  edit tx: Tx,
  id: Text,
  seen: Int,
  expires: Minute?,
) {
  spec saved = (old db).promotion_in(id)
  claim succeeds
    == ((old db).is_as_seen(id, seen)
      and saved is not none
      and not (old db).has_passed(tx, id, expires))
  claim if succeeds { db.has_recorded(old db, tx, id, :confirmed) }
  claim if succeeds {
    saved is some(was) and db.promotion_in(id) == Promotion { wording: was.wording, expires }
  }

  db.confirm(tx, id, seen, expires)
}

export mutation take_down(
  _: User,
  edit db: State,
  edit tx: Tx,
  id: Text,
  seen: Int,
  cancels_waiting: Bool = false,
) {
  claim succeeds == ((old db).is_as_seen(id, seen) and (old db).promotion_in(id) is not none)
  claim if succeeds {
    db.has_recorded(old db, tx, id, :taken_down) and db.promotion_in(id) is none
  }

  db.take_down(tx, id, seen, cancels_waiting)
}
