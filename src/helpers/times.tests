// Times for scenes, each of which starts on Monday 1 March 2027, just after 09:00.
import time { Date, TimeOfDay }
import ../../share/uk_time { Minute }

pub fn march(day: Int) -> Date { Date.of(2027, 3, day) else panic("a bad day") }
pub fn clock(text: Str) -> TimeOfDay { TimeOfDay.parse(text) else panic("a bad time") }
pub fn march_at(day: Int, text: Str) -> Minute { uk_time.earliest(march(day), clock(text)) }

// A time around Monday night. Those up to 13:00 are on Tuesday, and later ones on Monday.
pub fn at(text: Str) -> Minute {
  march_at(if text <= "13:00" { 2 } else { 1 }, text)
}
