fn span(start: Int, end: Int) -> Span { Span { start, end } }

test "a handover between colleagues isn't a night" {
  shifts = [span(30, 40), span(14, 23), span(6, 14), span(9, 17), span(33, 35)]
  expect next(shifts, each(6, 14, 22)) == Night { starts: 23, ends: 30 }
  expect next(shifts, 25) == Night { starts: 25, ends: 30 }
  expect next(shifts, 30) == Night { starts: 40, ends: none }
  expect next([], 5) == Night { starts: 5, ends: none }
}

test "wording that expires in the very minute that someone is back isn't flagged" {
  tonight = Night { starts: 23, ends: 30 }
  expect tonight.flags(29) and tonight.flags(10)
  expect not tonight.flags(30) and not tonight.flags(none)
}

test "if nobody is due back, all wording that expires is flagged" {
  endless = Night { starts: 23, ends: none }
  expect endless.flags(9_000_000_000)
  expect not endless.flags(none)
}

test "the gaps are the minutes that no shift has" (drawn: List<(u8, u8)>, from: u8, length: u8) {
  shifts = drawn.map(((start, size)) => span(start, Int(start) + size / 8))
  period = span(from, Int(from) + length)
  gaps = all_within(shifts, period)
  for minute in 0..520 {
    is_empty = period.has(minute) and shifts.all(shift => not shift.has(minute))
    expect gaps.count(gap => gap.has(minute)) == (if is_empty { 1 } else { 0 })
  }
}

// Work that grew with the square of the shifts would run out of time here.
test "a year of one-minute shifts is read in good time, with or without breaks" {
  (year, step) = (span(0, 366 * 24 * 60), each(1, 2))
  shifts = List.filled_by(year.minutes() / step, i => span(i * step, i * step + 1)).reversed()
  expect next(shifts, 0).starts == (if step == 1 { year.end } else { 1 })
  expect all_within(shifts, year).size == year.minutes() - shifts.size
}
