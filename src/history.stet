// All that has been recorded about one slot.
import server/backend { Now, User }
import ../share/spans { Span }
import ../share/uk_time { Minute }
import ./board { ShownEntry }
import ./entries { PastEntry }
import ./state { State }

const page_size = 30

pub data Line { entry: ShownEntry, stale: Span?, is_latest: Bool }

// `older` is what to pass as `before` for the following page, if there is one.
pub data History { now: Minute, name: Text, is_retired: Bool, lines: List<Line>, older: Int? }

// Gives the newest entries first, out of those whose numbers are below `before`.
export query of_slot(user: User, db: State, now: Now, id: Text, before: Int?) -> History {
  (slot, minute) = (db.slot(user, id), uk_time.minute_of(now))
  var page = db.past_entries(user, id, before else slot.latest.number, page_size)
  if before is none {
    page.insert(0, PastEntry { entry: slot.latest, ended: minute })
  }

  oldest = page.last()?.entry.number else 0
  History {
    now: minute,
    name: slot.name,
    is_retired: slot.is_retired,
    lines: page.map(past => Line {
      entry: ShownEntry(db, past.entry),
      stale: past.entry.stale_spell(past.ended),
      is_latest: past.entry.number == slot.latest.number,
    }),
    older: if oldest > 0 { oldest } else { none },
  }
}
