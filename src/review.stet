// The chief's review of how long each slot has been stale.
import time { Date }
import server/backend { Now, User }
import ../share/night
import ../share/spans { Span }
import ../share/uk_time
import ./state { State }

pub type Weeks = Int where 1 <= it <= 13, "A review covers from 1 to 13 weeks."

// The lengths are in minutes, and count only what falls within the review's days. `unwatched` is
// the part of `stale` when nobody was on the desk.
pub data Tally { stale: Int, unwatched: Int, spells: Int, longest: Int, by_day: List<Int> }

pub data SlotTally { id: Text, name: Text, is_retired: Bool, tally: Tally }
pub data Review { first: Date, last: Date, today: Date, total: Tally, slots: List<SlotTally> }

// Covers the weeks up to and including `to`, or else today.
export query stale_hours(user: User, db: State, now: Now, weeks: Weeks, to: Date?) -> Review {
  minute = uk_time.minute_of(now)
  today = uk_time.date_of(minute)
  last = if to is some(day) and day < today { day } else { today }
  first = uk_time.days_after(last, 1 - 7 * weeks)
  period = spans.of_days(first, last)
  spells = db.stale_spells(user, period, minute)

  days = first.through(last).map(date => spans.of_days(date, date))
  gaps = night.all_within(db.shifts_within(user, period).map(((_, shift)) => shift.hours), period)
  var slots = List<SlotTally>()
  for (id, slot) in db.all_slots(user) {
    tally = Tally(spells.get(id) else [], gaps, days)
    if slot.is_retired and tally.spells == 0 { continue }
    slots.push(SlotTally { id, name: slot.name, is_retired: slot.is_retired, tally })
  }

  total = Tally(spells.values().flat_map(of_slot => copy of_slot), gaps, days)
  Review { first, last, today, total, slots }
}

fn Tally.new(spells: [Span], gaps: [Span], days: [Span]) -> Tally {
  Tally {
    stale: spells.sum(spell => spell.minutes()),
    unwatched: gaps.sum(gap => minutes_within(spells, gap)),
    spells: spells.size,
    longest: spells.map(spell => spell.minutes()).max() else 0,
    by_day: days.map(day => minutes_within(spells, day)),
  }
}

fn minutes_within(spells: [Span], period: Span) -> Int {
  spells.sum(spell => spell.minutes_within(period))
}
