// Desk hours as an editor enters them, and the spans of time that they come to.
import time { Date, TimeOfDay }
import ./spans { Span }
import ./uk_time { Minute }

pub data Times { from: TimeOfDay, to: TimeOfDay }

pub fn Times.new(hours: Span) -> Times {
  Times { from: uk_time.time_of(hours.start), to: uk_time.time_of(hours.end) }
}

pub fn Times.is_overnight(self) -> Bool { @to < @from }

// Returns none if the hours have no length, or the clocks skip them. A time that comes twice as the
// clocks go back is read so as to make the shift shorter, since the board mustn't count on someone
// who isn't there.
pub fn Times.starting_on(self, day: Date) -> Span? {
  @starting_at(day, uk_time.latest(day, uk_time.unskipped(day, @from)))
}

// What a saved shift comes to when it's changed to these times. A start that's left alone isn't
// read again, since hours that were entered late may start at the first of two 01:30s.
pub fn Times.in_place_of(self, saved: Span) -> Span? {
  day = uk_time.date_of(saved.start)
  if @from == Times(saved).from { @starting_at(day, saved.start) } else { @starting_on(day) }
}

fn Times.starting_at(self, day: Date, start: Minute) -> Span? {
  last_day = if @is_overnight() { uk_time.days_after(day, 1) } else { day }
  to = uk_time.unskipped(last_day, @to)
  first_end = uk_time.earliest(last_day, to)
  end = if start < first_end { first_end } else { uk_time.latest(last_day, to) }
  if start < end { Span { start, end } } else { none }
}

pub table Repeat | label: Str {
  once           | "Just that day"
  weekdays       | "Monday to Friday"
  daily          | "Every day"
  weekly         | "Every week"
}

pub fn Repeat.days(self, first: Date, last: Date) -> List<Date> {
  first.through(last).filter(day => match self {
    :once => day == first
    :weekdays => day.weekday() <= 5
    :daily => true
    :weekly => day.weekday() == first.weekday()
  })
}
