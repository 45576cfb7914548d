// A day and a UK time as they stand in a dialog's fields, for an expiry or a change's start.
import time { Date, TimeOfDay }
import ../../share/uk_time { Minute }

// `offered` is the minute that the fields were filled from. They can't tell which 01:30 that was on
// the night that the clocks go back.
pub data TypedTime { day: Date? = none, at: TimeOfDay? = none, offered: Minute? = none }

pub fn TypedTime.new(minute: Minute) -> TypedTime {
  TypedTime { day: uk_time.date_of(minute), at: uk_time.time_of(minute), offered: minute }
}

// This is none while a field is blank.
pub fn TypedTime.minute(self) -> Minute? {
  if @offered is some(offered) and self == TypedTime(offered) { return offered }
  uk_time.earliest(try @day, try @at)
}
