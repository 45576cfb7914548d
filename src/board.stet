// The watch board: what each slot says now, set against the coming night.
import server/backend { Now, User }
import ../share/forecast { Spell }
import ../share/night { Night }
import ../share/uk_time { Minute }
import ./account
import ./entries { Action, Change, Entry, Promotion }
import ./state { Slot, State }

// An entry as the page shows it, with its editor's name.
pub data ShownEntry {
  number: Int,
  action: Action,
  promotion: Promotion?,
  at: Minute,
  editor: Text,
  lined_up_at: Minute?,
}

pub fn ShownEntry.new(db: State, entry: Entry) -> ShownEntry {
  Entry { number, action, promotion, at, editor_id, lined_up_at } = entry
  ShownEntry { number, action, promotion, at, editor: account.name_of(db, editor_id), lined_up_at }
}

pub data ShownChange {
  key starts: Minute,
  promotion: Promotion?,
  editor: Text,
  lined_up_at: Minute,
}

fn ShownChange.new(db: State, change: Change) -> ShownChange {
  Change { starts, promotion, editor_id, lined_up_at } = change
  ShownChange { starts, promotion, editor: account.name_of(db, editor_id), lined_up_at }
}

// `spells` has any present stale spell and all later ones, in order. `stale_minutes` is how much of
// them comes before someone is back, or none if that has no end.
pub data WatchedSlot {
  key id: Text,
  name: Text,
  revision: Int,
  latest: ShownEntry,
  waiting: List<ShownChange>,
  spells: List<Spell>,
  is_flagged: Bool,
  stale_minutes: Int?,
}

// `last_out` and `next_in` name the editors on either side of the night.
pub data Board {
  now: Minute,
  night: Night,
  last_out: List<Text>,
  next_in: List<Text>,
  slots: List<WatchedSlot>,
}

export query tonight(user: User, db: State, now: Now) -> Board {
  claim succeeds and every slot in result.slots {
    slot.is_flagged == result.night.flags(slot.latest.promotion?.expires)
  }

  // The night is the next one on the whole rota.
  claim succeeds
    and result.now == uk_time.minute_of(now)
    and db.is_next_night(result.night, result.now)

  // It lists each slot that's in use, once, as it was saved.
  claim succeeds and every (id, slot) in db.saved_slots() {
    slot.is_retired or any shown in result.slots { shown.id == id }
  }

  claim succeeds and result.slots.size == db.saved_slots().count(((_, slot)) => not slot.is_retired)
  claim succeeds and every shown in result.slots {
    db.saved_slot(shown.id) is some(slot)
      and not slot.is_retired
      and shown.name == slot.name
      and shown.latest.shows(db, slot.latest)
  }

  // Flagged wording is stale from its expiry until someone is back, or else indefinitely.
  claim succeeds and every shown in result.slots {
    if shown.is_flagged and shown.latest.promotion?.expires is some(expiry) {
      if result.night.ends is some(back) {
        shown.stale_minutes is some(length) and length == back - expiry
      } else {
        shown.stale_minutes is none
      }
    }
  }

  minute = uk_time.minute_of(now)
  shifts = db.shifts_from(user, minute).map(((_, shift)) => copy shift)
  coming = night.next(shifts.map(shift => shift.hours), minute)
  last_out = shifts.filter(shift => shift.hours.end == coming.starts)
  next_in = shifts.filter(shift => coming.ends == shift.hours.start)
  in_use = db.all_slots(user).filter(((_, slot)) => not slot.is_retired)
  Board {
    now: minute,
    night: coming,
    last_out: last_out.map(shift => account.name_of(db, shift.editor_id)),
    next_in: next_in.map(shift => account.name_of(db, shift.editor_id)),
    slots: in_use.map(((id, slot)) => WatchedSlot(db, id, slot.as_of(minute), coming)),
  }
}

fn WatchedSlot.new(db: State, id: Str, slot: Slot, coming: Night) -> WatchedSlot {
  spells = forecast.spells(slot.turns())
  WatchedSlot {
    id,
    name: slot.name,
    revision: slot.revision(),
    latest: ShownEntry(db, slot.latest),
    waiting: slot.lined_up.map(change => ShownChange(db, change)),
    spells,
    is_flagged: coming.flags(forecast.expiry(spells)),
    stale_minutes: forecast.stale_minutes(spells, coming.ends),
  }
}

spec fn ShownEntry.shows(self, db: State, entry: Entry) -> Bool {
  @number == entry.number
    and @action == entry.action
    and @promotion == entry.promotion
    and @at == entry.at
    and @lined_up_at == entry.lined_up_at
    and @editor == (db.names.row(entry.editor_id) else "")
}

// Nothing goes stale behind a departing editor's back. If any slot's saved wording will be untrue
// in some minute, the board flags it, unless the desk will have emptied and been staffed again by
// then.
pub proof fn no_stale_slot_is_missed(user: User, db: State, now: Now, id: Text, minute: Minute) {
  require db.saved_slot(id) is some(slot) and slot.latest.is_stale(minute)
  claim if tonight(user, db, now) returns board {
    (any shown in board.slots { shown.id == id and shown.is_flagged })
      or any back in board.now..=minute {
        db.is_staffed(back) and (any left in board.now..back { not db.is_staffed(left) })
      }
  }
}
