// All that has been recorded about one slot.
import server/backend { Now, User }
import ../share/spans { Span }
import ../share/uk_time { Minute }
import ./board { ShownEntry }
import ./state { State }

const page_size = 30

pub data Line { entry: ShownEntry, stale: Span?, is_latest: Bool }

// `older` is what to pass as `before` for the following page, if there is one.
pub data History { now: Minute, name: Text, is_retired: Bool, lines: List<Line>, older: Int? }

// Gives the newest entries first, out of those whose numbers are below `before`.
export query of_slot(user: User, db: State, now: Now, id: Text, before: Int?) -> History {
  (slot, minute) = (db.slot(user, id), uk_time.minute_of(now))
  latest = slot.as_of(minute).latest
  below = before else (latest.number + 1)
  var page = slot.recent_entries(minute).reversed().filter(past => past.entry.number < below)
  page.extend(db.past_entries(user, id, below, page_size))
  page.truncate(if before is none { page_size + 1 } else { page_size })

  oldest = page.last()?.entry.number else 0
  History {
    now: minute,
    name: slot.name,
    is_retired: slot.is_retired,
    lines: page.map(past => Line {
      entry: ShownEntry(db, past.entry),
      stale: past.entry.stale_spell(past.ended),
      is_latest: past.entry.number == latest.number,
    }),
    older: if oldest > 0 { oldest } else { none },
  }
}
