// The watch board: what each slot says now, set against the coming night.
import server/backend { Now, User }
import ../share/night { Night }
import ../share/uk_time { Minute }
import ./account
import ./entries { Action, Entry, Promotion }
import ./state { State }

// An entry as the page shows it, with its editor's name.
pub data ShownEntry { number: Int, action: Action, promotion: Promotion?, at: Minute, editor: Text }

pub fn ShownEntry.new(db: State, entry: Entry) -> ShownEntry {
  Entry { number, action, promotion, at, editor_id } = entry
  ShownEntry { number, action, promotion, at, editor: account.name_of(db, editor_id) }
}

pub data WatchedSlot { key id: Text, name: Text, latest: ShownEntry, is_flagged: Bool }

// `last_out` and `next_in` name the editors on either side of the night.
pub data Board {
  now: Minute,
  night: Night,
  last_out: List<Text>,
  next_in: List<Text>,
  slots: List<WatchedSlot>,
}

export query tonight(user: User, db: State, now: Now) -> Board {
  claim succeeds and every slot in result.slots {
    slot.is_flagged == result.night.flags(slot.latest.promotion?.expires)
  }

  minute = uk_time.minute_of(now)
  shifts = db.shifts_from(user, minute).map(((_, shift)) => copy shift)
  coming = night.next(shifts.map(shift => shift.hours), minute)
  last_out = shifts.filter(shift => shift.hours.end == coming.starts)
  next_in = shifts.filter(shift => coming.ends == shift.hours.start)
  in_use = db.all_slots(user).filter(((_, slot)) => not slot.is_retired)
  Board {
    now: minute,
    night: coming,
    last_out: last_out.map(shift => account.name_of(db, shift.editor_id)),
    next_in: next_in.map(shift => account.name_of(db, shift.editor_id)),
    slots: in_use.map(((id, slot)) => WatchedSlot {
      id,
      name: slot.name,
      latest: ShownEntry(db, slot.latest),
      is_flagged: coming.flags(slot.latest.promotion?.expires),
    }),
  }
}
