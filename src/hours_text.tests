test "the days say when a window opens" {
  expect parse("sun/22:00-05:01") == Hours([Window { opens: 6 * 24h + 22h, length: 7h + 1m }])
}

test "there are many ways to write the same hours" {
  (one, other) = each(
    ("09:30-16:00", "tue-mon/09:30-16:00"),
    ("sat-mon/09:30-16:00", "mon/09:30-16:00,sun/09:30-16:00,sat/09:30-16:00"),
    ("22:00-00:00", "22:00-24:00"),
    ("sun/22:30-01:30", "sun/22:30-24:00,mon/00:00-01:30"),
    ("08:00-12:00", "10:00-12:00,08:00-11:00,09:00-09:01"),
    ("00:00-24:00", "06:00-18:00,18:00-06:00"),
  )
  expect parse(one) is not none and parse(one) == parse(other)
}

test "anything else is refused" {
  times = ["", "22:00", "22:00-", "22:00-22:00", "00:00-00:00", "24:00-05:00", "24:00-24:00"]
  clocks = ["9:30-16:00", "+9:30-16:00", "09:60-16:00", "09:30-24:01", "09:30:00-16:00"]
  lists = ["09:30-16:00,", ",09:30-16:00", "09:30-16:00-17:00", "mon", "mon,tue/09:30-16:00"]
  for text in times[..] + clocks + lists { expect (text, parse(text) is none) == (text, true) }

  for days in ["", "mon-mon", "Mon", "monday", "mon-", "-fri", "mon-wed-fri", "mon/tue"] {
    expect (days, parse("{days}/09:30-16:00") is none) == (days, true)
  }
}
