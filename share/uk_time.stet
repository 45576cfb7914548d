// The desk counts in whole minutes, and reads and writes them in UK time wherever a browser is.
import time { Date, TimeOfDay }
import tzdata
import zone { LocalTime }

// Minutes since the start of 1970 in UTC. The range is as much of a Moment's as makes whole
// minutes.
pub type Minute = Int where -9_607_679_206 <= it <= 9_607_679_205

const london: zone.Zone = tzdata.load("Europe/London") else panic("tzdata has London")

pub fn minute_of(moment: Moment) -> Minute { moment.seconds().floor_div(60) }

pub fn moment_of(minute: Minute) -> Moment { Moment.epoch() + 1m * minute }

pub fn date_of(minute: Minute) -> Date { london.to_local(moment_of(minute)).date }
pub fn time_of(minute: Minute) -> TimeOfDay { london.to_local(moment_of(minute)).time }
pub fn start_of(date: Date) -> Minute { minute_of(london.start_of_day(date)) }

// A time comes twice on the night that the clocks go back, so callers choose the safer of the two.
pub fn earliest(date: Date, at: TimeOfDay) -> Minute { occurrences(date, at).0 }
pub fn latest(date: Date, at: TimeOfDay) -> Minute { occurrences(date, at).1 }

// A time that the clocks skip is read as if they hadn't gone forward yet.
fn occurrences(date: Date, at: TimeOfDay) -> (Minute, Minute) {
  match london.to_moment(LocalTime { date, time: at }) {
    :unique(moment) | :skipped(_, moment) => (minute_of(moment), minute_of(moment))
    :ambiguous(first, second) => (minute_of(first), minute_of(second))
  }
}

// Returns `at`, or if the clocks skip that, the hour that they go forward to.
pub fn unskipped(date: Date, at: TimeOfDay) -> TimeOfDay {
  hour = time_of(earliest(date, at)).hour
  if hour == at.hour { at } else { TimeOfDay { hour, minute: 0, second: 0, ms: 0 } }
}

// This stops at the ends of the calendar, in the years 0 and 9999.
pub fn days_after(date: Date, days: Int) -> Date { date.plus_days(days) else date }

// Such as "06:00".
pub fn clock(minute: Minute) -> Text { london.format("%H:%M", moment_of(minute)) }

// Such as "Mon 1 Mar".
pub fn day(date: Date) -> Text { zone.format("%a %-d %b", date.start_of_day()) }

// Such as "06:00 tomorrow" or "21:00 on Fri 5 Mar". It has the year if that isn't this one.
pub fn when(minute: Minute, now: Minute) -> Text {
  (date, today) = (date_of(minute), date_of(now))
  which_day: Text = match time.days_between(today, date) {
    -1 => "yesterday"
    0 => "today"
    1 => "tomorrow"
    else => if date.year == today.year { "on {day(date)}" } else { "on {day(date)} {date.year}" }
  }

  "{clock(minute)} {which_day}"
}

// Such as "45m", "9h" or "31h 30m".
pub fn length(minutes: Int) -> Text {
  match (minutes / 60, minutes % 60) {
    (0, rest) => "{rest}m"
    (hours, 0) => "{hours}h"
    (hours, rest) => "{hours}h {rest}m"
  }
}
