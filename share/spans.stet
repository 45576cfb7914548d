// Stretches of time, such as a shift, or a spell in which some wording was stale.
import time { Date }
import ./uk_time { Minute }

// It includes the minute `start`, but not the minute `end`.
pub data Span { start: Minute, end: Minute } where start <= end

pub fn Span.has(self, minute: Int) -> Bool { @start <= minute < @end }
pub fn Span.minutes(self) -> Int { @end - @start }

// Returns the part that the two share, or none if they don't share a minute.
pub fn Span.within(self, other: Span) -> Span? {
  claim every minute: Minute {
    (result is some(part) and part.has(minute)) == (@has(minute) and other.has(minute))
  }

  (start, end) = (max(@start, other.start), min(@end, other.end))
  if start < end { Span { start, end } } else { none }
}

pub fn Span.minutes_within(self, other: Span) -> Int { @within(other)?.minutes() else 0 }

// Such as "14:00–23:00".
pub fn Span.clocks(self) -> Text { "{uk_time.clock(@start)}–{uk_time.clock(@end)}" }

// The UK's days from `first` to `last`, including both. It's empty if `last` is earlier.
pub fn of_days(first: Date, last: Date) -> Span {
  start = uk_time.start_of(first)
  Span { start, end: max(start, uk_time.start_of(uk_time.days_after(last, 1))) }
}

// How many of the spans have this minute.
pub spec fn depth(spans: [Span], minute: Int) -> Int {
  spans.count(span => span.start <= minute < span.end)
}
