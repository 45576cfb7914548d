// Adds up spans of time, and proves that this is the same as counting their minutes one by one.
import ../share/spans { Span }
import ../share/uk_time { Minute }

pub fn minutes_within(spells: [Span], period: Span) -> Int {
  claim result == overlap(spells, period.start, period.end)

  spells.sum(spell => spell.minutes_within(period))
}

pub spec fn overlap(spells: [Span], from: Int, to: Int) -> Int {
  spells.sum(spell => max(0, min(spell.end, to) - max(spell.start, from)))
}

// If the spells have just the minutes that pass a test, once each, then they add up to how many
// pass.
pub proof fn counts_minutes(spells: [Span], from: Minute, to: Minute, passes: fn(Int) -> Bool) {
  require every minute in from..to { spans.depth(spells, minute) == Int(passes(minute)) }
  decreases max(0, to - from)
  claim overlap(spells, from, to) == range_list(from, to).count(passes)

  if from < to {
    counts_minutes(spells, from, to - 1, passes)
    one_more_minute(spells, from, to - 1)
  }
}

// The same, for the minutes that are in both a spell and a gap.
pub proof fn counts_shared_minutes(
  spells: [Span],
  gaps: [Span],
  from: Minute,
  to: Minute,
  passes: fn(Int) -> Bool,
) {
  require every gap in gaps { gap.start >= from }
  require every minute in from..to {
    spans.depth(spells, minute) <= 1
      and spans.depth(gaps, minute) <= 1
      and passes(minute) == (spans.depth(spells, minute) == 1 and spans.depth(gaps, minute) == 1)
  }

  decreases max(0, to - from)
  claim overlap_before(spells, gaps, to) == range_list(from, to).count(passes)

  if from < to {
    counts_shared_minutes(spells, gaps, from, to - 1, passes)
    one_more_shared_minute(spells, gaps, to - 1)
  } else {
    prove every gap in gaps { overlap(spells, gap.start, min(gap.end, to)) == 0 }
  }
}

pub spec fn overlap_before(spells: [Span], gaps: [Span], to: Int) -> Int {
  gaps.sum(gap => overlap(spells, gap.start, min(gap.end, to)))
}

proof fn one_more_minute(spells: [Span], from: Int, minute: Int) {
  require from <= minute
  claim overlap(spells, from, minute + 1)
    == overlap(spells, from, minute) + spans.depth(spells, minute)

  if spells.size > 0 { one_more_minute(spells[..spells.size - 1], from, minute) }
}

proof fn one_more_shared_minute(spells: [Span], gaps: [Span], minute: Int) {
  require spans.depth(spells, minute) <= 1
  claim overlap_before(spells, gaps, minute + 1) - overlap_before(spells, gaps, minute)
    == if spans.depth(spells, minute) == 1 { spans.depth(gaps, minute) } else { 0 }

  if gaps.last() is some(gap) {
    one_more_shared_minute(spells, gaps[..gaps.size - 1], minute)
    if gap.start <= minute { one_more_minute(spells, gap.start, minute) }
  }
}
