// The watch board: what each slot says now, set against the coming night.
import server/backend { Now, Tx, User }
import ../share/forecast { Spell }
import ../share/night { Night }
import ../share/uk_time { Minute }
import ../share/versions { Promotion, Revision }
import ./account
import ./entries { Action, Change, Entry }
import ./state { Slot, State }

// An entry as the page shows it, with its editor's name.
pub data ShownEntry {
  number: Int,
  action: Action,
  promotion: Promotion?,
  at: Minute,
  editor: Text,
  lined_up_at: Minute?,
  is_undo: Bool,
}

pub fn ShownEntry.new(db: State, entry: Entry) -> ShownEntry {
  Entry { number, action, promotion, at, editor_id, lined_up_at, is_undo } = entry
  editor = account.name_of(db, editor_id)
  ShownEntry { number, action, promotion, at, editor, lined_up_at, is_undo }
}

pub data ShownChange {
  key starts: Minute,
  promotion: Promotion?,
  editor: Text,
  lined_up_at: Minute,
}

fn ShownChange.new(db: State, change: Change) -> ShownChange {
  Change { starts, promotion, editor_id, lined_up_at } = change
  ShownChange { starts, promotion, editor: account.name_of(db, editor_id), lined_up_at }
}

// `spells` has any present stale spell and all later ones, in order. `stale_minutes` is how much of
// them comes before someone is back, or none if that has no end. `offers_undo` is for the user who
// asked. A retired slot is only here while it has spells, as it can after the clock ran fast.
pub data WatchedSlot {
  key id: Text,
  name: Text,
  is_retired: Bool,
  revision: Revision,
  latest: ShownEntry,
  waiting: List<ShownChange>,
  spells: List<Spell>,
  is_flagged: Bool,
  stale_minutes: Int?,
  offers_undo: Bool,
}

// `last_out` and `next_in` name the editors on either side of the night.
pub data Board {
  now: Minute,
  night: Night,
  last_out: List<Text>,
  next_in: List<Text>,
  slots: List<WatchedSlot>,
}

export query tonight(user: User, db: State, now: Now) -> Board {
  // A slot is flagged if, and only if, it's stale now or will be before someone is back.
  claim succeeds
    and if db.is_unbroken() {
      every shown in result.slots {
        shown.is_flagged == db.goes_stale(shown.id, result.now, result.night.ends)
      }
    }

  // The night is the next one on the whole rota.
  claim succeeds
    and result.now == uk_time.minute_of(now)
    and db.is_next_night(result.night, result.now)

  // It lists each slot that's in use or will be stale, once, as it now is.
  claim succeeds and every (id, slot) in db.saved_slots() {
    not is_listed(db, user, id, slot, result.now) or any shown in result.slots { shown.id == id }
  }

  claim succeeds
    and result.slots.size
      == db.saved_slots().count(((id, slot)) => is_listed(db, user, id, slot, result.now))
  claim succeeds and every shown in result.slots {
    db.saved_slot(shown.id) is some(slot)
      and is_listed(db, user, shown.id, slot, result.now)
      and shown.is_retired == slot.is_retired
      and shown.name == slot.name
      and shown.shows(db, slot.as_of(result.now))
  }

  claim succeeds
    and if db.is_unbroken() {
      every shown in result.slots { shown.forecasts(db, result.now, result.night) }
    }

  // Undo is offered to the editor whose change it would take back, and to nobody else.
  claim succeeds and every shown in result.slots {
    db.saved_slot(shown.id) is some(slot)
      and shown.offers_undo == slot.as_of(result.now).is_undoable_by(user.id, result.now)
  }

  // If nobody changes anything, the minutes that the review will count are those that are forecast.
  claim succeeds
    and if db.is_unbroken() {
      every shown in result.slots { shown.comes_true(db, result.now) }
    }

  minute = uk_time.minute_of(now)
  shifts = db.shifts_from(user, minute).map(((_, shift)) => copy shift)
  coming = night.next(shifts.map(shift => shift.hours), minute)
  last_out = shifts.filter(shift => shift.hours.end == coming.starts)
  next_in = shifts.filter(shift => coming.ends == shift.hours.start)
  listed = db.all_slots(user).into_filtered(((id, slot)) => is_listed(db, user, id, slot, minute))
  Board {
    now: minute,
    night: coming,
    last_out: last_out.map(shift => account.name_of(db, shift.editor_id)),
    next_in: next_in.map(shift => account.name_of(db, shift.editor_id)),
    slots: listed.map(((id, slot)) => WatchedSlot(db, user, id, slot, minute, coming)),
  }
}

fn is_listed(db: State, user: User, id: Text, slot: Slot, now: Minute) -> Bool {
  claim result or slot.is_retired
  claim if db.is_unbroken_and_has(id, slot) {
    result == (not slot.is_retired or db.goes_stale(id, now, none))
  }

  not slot.is_retired or not db.coming_spells(user, id, slot, now).is_empty()
}

fn WatchedSlot.new(
  db: State,
  user: User,
  id: Text,
  saved: Slot,
  now: Minute,
  coming: Night,
) -> WatchedSlot {
  claim result.id == id and result.name == saved.name and result.is_retired == saved.is_retired
  claim result.shows(db, saved.as_of(now))
  claim if db.is_unbroken_and_has(id, saved) and not (coming.ends is some(back) and back <= now) {
    result.is_flagged == db.goes_stale(id, now, coming.ends)
  }

  claim result.offers_undo == saved.as_of(now).is_undoable_by(user.id, now)
  claim if db.is_unbroken_and_has(id, saved) { result.forecasts(db, now, coming) }
  claim if db.is_unbroken_and_has(id, saved) { result.comes_true(db, now) }

  slot = saved.as_of(now)
  spells = db.coming_spells(user, id, saved, now)
  prove if db.is_unbroken_and_has(id, saved) and spells.first() is some(first) {
    db.was_stale(id, max(first.start, now))
  }

  spec from = spells.first()?.start else now
  spec until = coming.ends else (spells.last()?.end else now)
  prove if db.is_unbroken_and_has(id, saved) {
    forecast.minutes_before(spells, until)
      == range_list(from, until).count(minute => db.is_in_coming_spell(id, minute, now))
  } by {
    if db.is_unbroken_and_has(id, saved) {
      forecast.counts_minutes(spells, from, until, minute => db.is_in_coming_spell(id, minute, now))
    }
  }

  WatchedSlot {
    id,
    name: slot.name,
    is_retired: slot.is_retired,
    revision: slot.revision(),
    latest: ShownEntry(db, slot.latest),
    waiting: slot.lined_up.map(change => ShownChange(db, change)),
    spells,
    is_flagged: coming.flags(forecast.expiry(spells)),
    stale_minutes: forecast.stale_minutes(spells, coming.ends),
    offers_undo: slot.undo_refusal(user.id, now) is none,
  }
}

// The spells have each stale minute of the slot's present and later entries and its waiting
// changes, once. The stale time counts those minutes, until someone is back, or else until the last
// spell ends.
spec fn WatchedSlot.forecasts(self, db: State, now: Minute, coming: Night) -> Bool {
  until = coming.ends else @spells.last()?.end
  forecast.follow_one_another(@spells)
    and (every minute: Minute {
      @spells.count(spell => spell.has(minute)) == Int(db.is_in_coming_spell(@id, minute, now))
    })
    and match (@spells.first(), until) {
      (none, _) => @stale_minutes == 0
      (some(_), none) => @stale_minutes is none
      (some(first), some(end)) => @stale_minutes is some(length)
        and length
          == range_list(first.start, end).count(minute => db.is_in_coming_spell(@id, minute, now))
    }
}

spec fn WatchedSlot.comes_true(self, db: State, now: Minute) -> Bool {
  every minute: Minute {
    if minute >= now {
      db.was_stale(@id, minute) == any spell in @spells { spell.has(minute) }
    }
  }
}

spec fn WatchedSlot.shows(self, db: State, slot: Slot) -> Bool {
  slot.has_revision(@revision)
    and @latest.shows(db, slot.latest)
    and @waiting.size == slot.lined_up.size
    and every i, change in slot.lined_up {
      @waiting[i].starts == change.starts
        and @waiting[i].promotion == change.promotion
        and @waiting[i].lined_up_at == change.lined_up_at
        and @waiting[i].editor == (db.names.row(change.editor_id) else "")
    }
}

spec fn ShownEntry.shows(self, db: State, entry: Entry) -> Bool {
  @number == entry.number
    and @action == entry.action
    and @promotion == entry.promotion
    and @at == entry.at
    and @lined_up_at == entry.lined_up_at
    and @is_undo == entry.is_undo
    and @editor == (db.names.row(entry.editor_id) else "")
}

// Nothing goes stale behind a departing editor's back. If the review will count a coming minute
// against any slot, the board flags that slot, unless the desk will have emptied and been staffed
// again by then.
pub proof fn no_stale_slot_is_missed(user: User, db: State, now: Now, id: Text, minute: Minute) {
  require db.is_unbroken() and minute >= uk_time.minute_of(now) and db.was_stale(id, minute)
  claim if tonight(user, db, now) returns board {
    (any shown in board.slots { shown.id == id and shown.is_flagged })
      or any back in board.now..=minute {
        db.is_staffed(back) and (any left in board.now..back { not db.is_staffed(left) })
      }
  }

  prove db.saved_slot(id) is some(slot) and is_listed(db, user, id, slot, uk_time.minute_of(now))
  prove if tonight(user, db, now) returns board {
    any shown in board.slots { shown.id == id }
  }
}

// A board's revision vouches for what that board showed. Every call on a slot needs it to be as
// seen, and it then has just the wording, the expiry and the line-up that were on the board. That
// may have come from any `other` data at any time, as it has after a restore.
pub proof fn nothing_unseen_is_acted_on(user: User, other: State, looked: Now, db: State, tx: Tx) {
  claim if tonight(user, other, looked) returns board {
    every shown in board.slots {
      if db.is_as_seen(tx, shown.id, shown.revision) {
        db.slot_now(tx, shown.id) is some(slot)
          and slot.latest.promotion == shown.latest.promotion
          and slot.lined_up.size == shown.waiting.size
          and every i, change in slot.lined_up {
            change.starts == shown.waiting[i].starts
              and change.promotion == shown.waiting[i].promotion
          }
      }
    }
  }
}
