fn turn(at: Minute, expires: Minute?) -> Turn { Turn { at, expires } }

test "a spell runs from an expiry until the next turn" {
  stale = spells([turn(0, 10), turn(15, 20), turn(20, none), turn(30, 40)])
  expect stale == [Spell { start: 10, end: 15 }, Spell { start: 40, end: none }]
  expect expiry(stale) == 10 and expiry(spells([turn(0, 10), turn(10, none)])) is none
}

test "stale time is counted until someone is back" {
  stale = spells([turn(0, 10), turn(15, 40)])
  expect [10, 11, 15, 40, 41].map(back => stale_minutes(stale, back) else -1) == [0, 1, 5, 5, 6]
  expect stale_minutes(spells([turn(0, 29)]), 30) == 1
  expect stale_minutes(spells([turn(0, 10)]), 30) == 20
}

test "if nobody is due, all the spells count, unless the last never ends" {
  expect stale_minutes(spells([turn(0, 10), turn(15, 40), turn(60, none)]), none) == 25
  expect stale_minutes(spells([turn(0, 10), turn(15, 40)]), none) is none
  expect stale_minutes(spells([turn(0, 25)]), none) is none
  expect stale_minutes([], each(none, some(5))) == 0
}
