// Changes that an editor lines up for later. As in wording.stet, each call says which revision of
// the slot they were looking at. A slot's waiting changes are told apart by their starts.
import server/backend { Tx, User }
import ../share/uk_time { Minute }
import ../share/versions { Promotion, Revision, Wording }
import ./likeness
import ./state { State }

export mutation add_wording(
  _: User,
  edit db: State,
  edit tx: Tx,
  id: Text,
  seen: Revision,
  starts: Minute,
  expires: Minute?,
  wording: Wording,
) {
  claim succeeds
    == ((old db).is_as_seen(tx, id, seen)
      and (old db).has_room_for(tx, id, starts)
      and not (expires is some(expiry) and expiry <= starts)
      and not likeness.shows_nothing(wording))
  claim if succeeds {
    db.has_lined_up(old db, tx, id, starts, Promotion { wording, expires })
  }

  claim if succeeds { db.has_same_past(old db, tx) }

  db.line_up(tx, id, seen, starts, Promotion { wording, expires })
}

export mutation add_take_down(
  _: User,
  edit db: State,
  edit tx: Tx,
  id: Text,
  seen: Revision,
  starts: Minute,
) {
  claim succeeds == ((old db).is_as_seen(tx, id, seen) and (old db).has_room_for(tx, id, starts))
  claim if succeeds { db.has_lined_up(old db, tx, id, starts, none) }
  claim if succeeds { db.has_same_past(old db, tx) }

  db.line_up(tx, id, seen, starts, none)
}

export mutation cancel(
  _: User,
  edit db: State,
  edit tx: Tx,
  id: Text,
  seen: Revision,
  starts: Minute,
) {
  claim succeeds == ((old db).is_as_seen(tx, id, seen) and (old db).has_change_for(tx, id, starts))
  claim if succeeds {
    db.changes_only_line_up(old db, tx, id, starts)
      and db.saved_slot(id) is some(slot)
      and every change in slot.lined_up { change.starts != starts }
  }

  claim if succeeds { db.has_same_past(old db, tx) }

  // A change that has gone up can't be cancelled.
  claim if starts <= uk_time.minute_of(tx.now) { fails }

  db.cancel(tx, id, seen, starts)
}
