// The chief's review of how long each slot has been stale.
import time { Date }
import server/backend { Now, User }
import ../share/night
import ../share/spans { Span }
import ../share/uk_time { Minute }
import ./overlaps { minutes_within }
import ./roles { Role }
import ./state { State }

pub type Weeks = Int where 1 <= it <= 13, "A review covers from 1 to 13 weeks."

// The lengths are in minutes, and count only what falls within the review's days. `unwatched` is
// the part of `stale` when nobody was on the desk.
pub data Tally { stale: Int, unwatched: Int, spells: Int, longest: Int, by_day: List<Int> }

pub data SlotTally { id: Text, name: Text, is_retired: Bool, tally: Tally }
pub data Review { first: Date, last: Date, today: Date, total: Tally, slots: List<SlotTally> }

// Covers the weeks up to and including `to`, or else today.
export query stale_hours(user: User, db: State, now: Now, weeks: Weeks, to: Date?) -> Review {
  claim succeeds == (user.role >= Role.chief.rank())
  claim if succeeds and db.is_unbroken() { result.is_true_of(db, uk_time.minute_of(now)) }
  claim if succeeds {
    result.total.stale == result.slots.sum(slot => slot.tally.stale)
  }

  minute = uk_time.minute_of(now)
  today = uk_time.date_of(minute)
  last = if to is some(day) and day < today { day } else { today }
  first = uk_time.days_after(last, 1 - 7 * weeks)
  period = spans.of_days(first, last)
  spells = db.past_spells(user, period, minute)

  days = first.through(last).map(date => spans.of_days(date, date))
  gaps = gaps_within(db, user, period)
  var slots = List<SlotTally>(), all_spells = List<Span>()
  in_order = db.all_slots(user)
  for done, (id, slot) in in_order {
    invariant all_spells.sum(spell => spell.end - spell.start) == slots.sum(it => it.tally.stale)
    invariant if db.is_unbroken() {
      every line in slots { line.is_true_of(db, period, days, minute) }
    }

    invariant if db.is_unbroken() {
      every (earlier_id, earlier) in in_order[..done] {
        (any line in slots { line.id == earlier_id })
          or (earlier.is_retired and stale_minutes(db, earlier_id, period, minute) == 0)
      }
    }

    own = spells.get(id) else []
    tally = Tally(own, gaps, days)
    prove if db.is_unbroken() { tally.counts(db, id, period, days, minute) } by {
      tally_counts(tally, own, gaps, db, id, period, days, minute)
    }

    if slot.is_retired and tally.spells == 0 { continue }
    slots.push(SlotTally { id, name: slot.name, is_retired: slot.is_retired, tally })
    all_spells.extend(own)
  }

  Review { first, last, today, total: Tally(all_spells, gaps, days), slots }
}

// The parts of `period` with nobody on the desk.
fn gaps_within(db: State, user: User, period: Span) -> List<Span> {
  claim every gap in result { period.start <= gap.start and gap.end <= period.end }
  claim every minute: Minute {
    spans.depth(result, minute) == Int(period.has(minute) and not db.is_staffed(minute))
  }

  night.all_within(db.shifts_within(user, period).map(((_, shift)) => shift.hours), period)
}

fn Tally.new(spells: [Span], gaps: [Span], days: [Span]) -> Tally {
  claim result.adds_up(spells, gaps, days) and result.spells == spells.size

  Tally {
    stale: spells.sum(spell => spell.minutes()),
    unwatched: gaps.sum(gap => minutes_within(spells, gap)),
    spells: spells.size,
    longest: spells.map(spell => spell.minutes()).max() else 0,
    by_day: days.map(day => minutes_within(spells, day)),
  }
}

// ## What the figures mean

// Each slot that's listed has the right figures, and only a retired one that was never stale in
// those days is left out.
spec fn Review.is_true_of(self, db: State, now: Minute) -> Bool {
  period = spans.of_days(@first, @last)
  days = @first.through(@last).map(date => spans.of_days(date, date))
  (every line in @slots { line.is_true_of(db, period, days, now) })
    and every (id, slot) in db.saved_slots() {
      (any line in @slots { line.id == id })
        or (slot.is_retired and stale_minutes(db, id, period, now) == 0)
    }
}

spec fn SlotTally.is_true_of(self, db: State, period: Span, days: [Span], now: Minute) -> Bool {
  db.saved_slot(@id) is some(slot)
    and @name == slot.name
    and @tally.counts(db, @id, period, days, now)
}

// The figures are what you'd get by asking of each minute whether the slot was stale then.
spec fn Tally.counts(self, db: State, id: Text, period: Span, days: [Span], now: Minute) -> Bool {
  @stale == stale_minutes(db, id, period, now)
    and @unwatched == range_list(period.start, period.end)
      .count(minute => db.has_been_stale(id, minute, now) and not db.is_staffed(minute))
    and @by_day.size == days.size
    and every i, day in days {
      @by_day[i] == range_list(day.start, day.end)
        .count(minute => period.start <= minute < period.end and db.has_been_stale(id, minute, now))
    }
}

spec fn stale_minutes(db: State, id: Text, period: Span, now: Minute) -> Int {
  range_list(period.start, period.end).count(minute => db.has_been_stale(id, minute, now))
}

spec fn Tally.adds_up(self, spells: [Span], gaps: [Span], days: [Span]) -> Bool {
  @stale == spells.sum(spell => spell.end - spell.start)
    and @unwatched == gaps.sum(gap => overlaps.overlap(spells, gap.start, gap.end))
    and @by_day.size == days.size
    and every i, day in days { @by_day[i] == overlaps.overlap(spells, day.start, day.end) }
}

// Adding up a slot's spells gives the same figures as counting its minutes.
proof fn tally_counts(
  tally: Tally,
  spells: [Span],
  gaps: [Span],
  db: State,
  id: Text,
  period: Span,
  days: [Span],
  now: Minute,
) {
  require tally.adds_up(spells, gaps, days)
  require every spell in spells { period.start <= spell.start and spell.end <= period.end }
  require every gap in gaps { period.start <= gap.start and gap.end <= period.end }
  require every minute: Minute {
    spans.depth(spells, minute) == Int(period.has(minute) and db.has_been_stale(id, minute, now))
  }

  require every minute: Minute {
    spans.depth(gaps, minute) == Int(period.has(minute) and not db.is_staffed(minute))
  }

  claim tally.counts(db, id, period, days, now)

  prove tally.stale == overlaps.overlap(spells, period.start, period.end)

  overlaps.counts_minutes(
    spells,
    period.start,
    period.end,
    minute => db.has_been_stale(id, minute, now),
  )
  prove tally.unwatched == overlaps.overlap_before(spells, gaps, period.end)
  overlaps.counts_shared_minutes(
    spells,
    gaps,
    period.start,
    period.end,
    minute => db.has_been_stale(id, minute, now) and not db.is_staffed(minute),
  )
  prove every i, day in days {
    tally.by_day[i] == range_list(day.start, day.end)
      .count(minute => period.start <= minute < period.end and db.has_been_stale(id, minute, now))
  } by {
    overlaps.counts_minutes(
      spells,
      day.start,
      day.end,
      minute => period.start <= minute < period.end and db.has_been_stale(id, minute, now),
    )
  }
}
