// The review's proofs take its days as given, so this is what ties them to the calendar.
test "each of a year's days starts at the UK's midnight, where the one before it ends" {
  first = Date { year: 2027, month: 6, day: 1 }
  var reached = of_days(first, first).start
  for date in first.through(uk_time.days_after(first, 366)) {
    day = of_days(date, date)
    hours = match "{date}" {
      "2027-10-31" => 25
      "2028-03-26" => 23
      else => 24
    }

    expect day.start == reached and day.minutes() == 60 * hours
    expect uk_time.date_of(day.start) == date and uk_time.clock(day.start) == "00:00"
    expect of_days(first, date).end == day.end
    reached = day.end
  }
}
