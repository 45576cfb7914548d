fn on(text: Str) -> Date { Date.parse(text) else panic("a bad date") }
fn at(text: Str) -> TimeOfDay { TimeOfDay.parse(text) else panic("a bad time") }

fn minutes(day: Str, from: Str, to: Str) -> Int? {
  Times { from: at(from), to: at(to) }.starting_on(on(day))?.minutes()
}

test "a night shift is an hour shorter or longer when the clocks change" {
  expect minutes("2027-03-01", "22:00", "06:00") == 8 * 60
  expect minutes("2027-03-27", "22:00", "06:00") == 7 * 60
  expect minutes("2027-10-30", "22:00", "06:00") == 9 * 60
}

test "a shift doesn't count an hour that may not have been meant" {
  expect minutes("2027-10-30", "23:30", "01:30") == 120
  expect minutes("2027-10-31", "01:30", "03:30") == 120
  expect minutes("2027-03-01", "09:00", "09:00") is none
}

test "hours repeat up to and including the last day" {
  days = Repeat.all.map(
    repeat => repeat.days(on("2027-03-05"), on("2027-03-12")).map(it => "{it.day}").join(" ")
  )
  expect days == ["5", "5 8 9 10 11 12", "5 6 7 8 9 10 11 12", "5 12"]
}

// Minutes from 23:00, up to 03:00. The clocks change in between.
type SmallHours = Int where 0 <= it <= 240

test "hours that someone could really work are accepted, and never read as longer" (
  one: SmallHours,
  other: SmallHours,
) {
  eleven = uk_time.earliest(on(each("2027-03-01", "2027-03-27", "2027-10-30")), at("23:00"))
  worked = Span { start: eleven + min(one, other), end: eleven + max(one, other) }
  (day, typed) = (uk_time.date_of(worked.start), Times(worked))

  // Hours such as 01:45 to 01:15 run overnight, even as the clocks go back.
  if uk_time.date_of(worked.end) == day and typed.to <= typed.from { return }

  expect typed.starting_on(day) is some(hours)
    and Times(hours) == typed
    and hours.minutes() <= worked.minutes()
}

test "nobody is counted on while the clock is outside their hours" (
  one: SmallHours,
  other: SmallHours,
) {
  ordinary = uk_time.earliest(on("2027-03-01"), at("23:00"))
  typed = Times { from: uk_time.time_of(ordinary + one), to: uk_time.time_of(ordinary + other) }
  hours =
    typed.starting_on(on(each("2027-03-27", "2027-03-28", "2027-10-30", "2027-10-31"))) else return
  for minute in hours.start..hours.end {
    shown = uk_time.time_of(minute)
    (has_begun, is_over) = (shown >= typed.from, shown >= typed.to)
    expect if typed.to < typed.from { has_begun or not is_over } else { has_begun and not is_over }
  }
}
