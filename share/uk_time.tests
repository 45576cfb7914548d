fn utc(text: Str) -> Minute { minute_of(time.parse("{text}:00Z") else panic("a bad time")) }
fn on(text: Str) -> Date { Date.parse(text) else panic("a bad date") }

const half_past_one = TimeOfDay { hour: 1, minute: 30, second: 0, ms: 0 }

expect [0, 45, 540, 1890].map(length) == ["0m", "45m", "9h", "31h 30m"]

test "days change at the UK's midnight, in summer too" {
  now = utc("2027-07-01T12:00")
  expect when(utc("2027-07-01T22:59"), now) == "23:59 today"
  expect when(utc("2027-07-01T23:00"), now) == "00:00 tomorrow"
  expect when(utc("2027-06-30T22:59"), now) == "23:59 yesterday"
  expect when(utc("2027-12-25T15:00"), now) == "15:00 on Sat 25 Dec"
  expect when(utc("2028-07-01T12:00"), now) == "13:00 on Sat 1 Jul 2028"
}

test "half past one comes twice when the clocks go back" {
  expect earliest(on("2027-10-31"), half_past_one) == utc("2027-10-31T00:30")
  expect latest(on("2027-10-31"), half_past_one) == utc("2027-10-31T01:30")
  expect start_of(on("2027-11-01")) - start_of(on("2027-10-31")) == 25 * 60
}

test "half past one is half past two when the clocks go forward" {
  expect clock(earliest(on("2027-03-28"), half_past_one)) == "02:30"
  expect start_of(on("2027-03-29")) - start_of(on("2027-03-28")) == 23 * 60
}

test "a minute is one of those that its date and time stand for" (offset: u16) {
  minute = utc(each("2027-03-28T00:00", "2027-10-31T00:00")) + offset
  (date, at) = (date_of(minute), time_of(minute))
  expect minute == earliest(date, at) or minute == latest(date, at)
}

test "any minute can be shown" (minute: Minute, now: Minute) {
  expect not when(minute, now).is_empty()
}
