// What an editor does about a slot. Each call says which revision of it they were looking at, and
// is refused if the slot has changed since.
//
// `State.rules` would all hold if every call were refused, or saved the wrong expiry. So these
// claims say when each call succeeds, and what it saves.
import server/backend { Tx, User }
import ../share/uk_time { Minute }
import ../share/versions { Promotion, Revision, Wording }
import ./entries { Action }
import ./likeness
import ./state { Recording, Slot, State }

export mutation replace(
  _: User,
  edit db: State,
  edit tx: Tx,
  id: Text,
  seen: Revision,
  expires: Minute?,
  wording: Wording,
  cancels_waiting: Bool = false,
) {
  claim succeeds
    == ((old db).is_as_seen(tx, id, seen)
      and not (old db).has_passed(tx, id, expires)
      and not likeness.shows_nothing(wording))
  claim if succeeds {
    db.has_recorded(old db, tx, id, Recording { action: :replaced, cancels_waiting })
      and db.has_same_past(old db, tx)
  }

  claim if succeeds {
    db.saved_slot(id)?.latest.promotion == Promotion { wording, expires }
  }

  db.replace(tx, id, seen, Promotion { wording, expires }, cancels_waiting)
}

export mutation confirm(
  _: User,
  edit db: State,
  edit tx: Tx,
  id: Text,
  seen: Revision,
  expires: Minute?,
) {
  spec saved = (old db).promotion_in(old tx, id)
  claim succeeds
    == ((old db).is_as_seen(tx, id, seen)
      and saved is not none
      and not (old db).has_passed(tx, id, expires))
  claim if succeeds {
    db.has_recorded(old db, tx, id, Recording { action: :confirmed })
      and db.has_same_past(old db, tx)
  }

  claim if succeeds {
    saved is some(was)
      and db.saved_slot(id)?.latest.promotion == Promotion { wording: was.wording, expires }
  }

  db.confirm(tx, id, seen, expires)
}

export mutation take_down(
  _: User,
  edit db: State,
  edit tx: Tx,
  id: Text,
  seen: Revision,
  cancels_waiting: Bool = false,
) {
  claim succeeds
    == ((old db).is_as_seen(tx, id, seen) and (old db).promotion_in(tx, id) is not none)
  claim if succeeds {
    db.has_recorded(old db, tx, id, Recording { action: :taken_down, cancels_waiting })
      and db.has_same_past(old db, tx)
  }

  claim if succeeds { db.saved_slot(id)?.latest.promotion is none }

  db.take_down(tx, id, seen, cancels_waiting)
}

export mutation undo(_: User, edit db: State, edit tx: Tx, id: Text, seen: Revision) {
  spec now = uk_time.minute_of((old tx).now)
  spec earlier = (old db).previous_entry(id)?.promotion
  spec action = if earlier is none { Action.taken_down } else { Action.replaced }
  claim succeeds
    == ((old db).is_as_seen(tx, id, seen)
      and (old db).slot_now(tx, id) is some(slot)
      and slot.is_undoable_by(tx.user_id, now)
      and not (old db).has_passed(tx, id, earlier?.expires)
      and not (earlier is some(back)
        and likeness.shows_nothing(back.wording)
        and slot.latest.promotion?.wording != back.wording))
  claim if succeeds {
    db.has_recorded(old db, tx, id, Recording { action, is_undo: true })
      and db.has_same_past(old db, tx)
  }

  claim if succeeds {
    (old db).previous_entry(id) is some(entry)
      and db.saved_slot(id)?.latest.promotion == entry.promotion
  }

  // It never wipes out a colleague's work, or a change whose minute has come, saved or not.
  claim if succeeds {
    (old db).saved_slot(id) is some(was)
      and was.latest.editor_id == tx.user_id
      and (every change in was.lined_up { change.starts > now })
      and db.saved_slot(id)?.lined_up == was.lined_up
  }

  db.undo(tx, id, seen)
}

// What Undo puts back is what the slot had just before the change, even if that had only just gone
// up.
pub proof fn undo_goes_back_one_change(
  before: State,
  after: State,
  tx: Tx,
  id: Text,
  action: Action,
  cancels_waiting: Bool,
) {
  require after.has_recorded(before, tx, id, Recording { action, cancels_waiting })
  claim before.slot_now(tx, id) is some(was) and after.previous_entry(id) == was.latest
}

// Time alone can overtake an editor. If a change's minute has come since they looked, the revision
// that they saw is refused, though nothing has been saved in between.
pub proof fn going_up_is_never_missed(db: State, tx: Tx, id: Text, slot: Slot, looked: Minute) {
  require db.saved_slot(id) == slot
  require any change in slot.lined_up { looked < change.starts <= uk_time.minute_of(tx.now) }
  claim if slot.as_of(looked) returns seen { not db.is_as_seen(tx, id, seen.revision()) }
}
