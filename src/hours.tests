import time
import ./fixtures { hour }

// Hour 96 of 1970 began a Monday.
const monday = 96

fn drive(from: Int, length: Int) -> Period { fixtures.hours(monday + from, monday + from + length) }

test "the week begins on Monday, before 1970 too" (day: i16) {
  noon = hour(24 * Int(day) + 12)
  expect time_of_week(noon) == noon - time.date(noon).monday().start_of_day()
}

test "a drive may start as a window opens and end as it closes, and not an instant outside it" {
  night = Hours([Window { opens: 22h, length: 7h }])
  whole = drive(22, 7)
  expect wait_past_closures(night, whole) == 0s
  expect wait_past_closures(night, Period { ..whole, from: whole.from - 1us }) == 1us
  expect wait_past_closures(night, Period { ..whole, until: whole.until + 1us }) > 0s
}

test "windows that fill the week allow a drive of any length" {
  always_open = Hours(List.filled_by(7, day => Window { opens: day * 24h + 6h, length: 24h }))
  expect wait_past_closures(always_open, drive(5, 1000)) == 0s
}

type HourOfWeek = Int where 0 <= it < 168
type Length = Int where 1 <= it <= 60

fn is_open(windows: [(HourOfWeek, Length)], at: Int) -> Bool {
  windows.any(((opens, length)) => (at - opens).floor_mod(168) < length)
}

test "a drive waits just when one of its hours is in no window, and never past a start that's open" (
  windows: List<(HourOfWeek, Length)>,
  length: Length,
) {
  joined = Hours(windows.map(((opens, lasts)) => Window { opens: opens * 1h, length: lasts * 1h }))
  open = List.filled_by(3 * 168, at => is_open(windows, at))
  for from in 0..168 {
    wait = wait_past_closures(joined, drive(from, length)) / 1h
    expect (wait > 0) == open[from..from + length].has(false)
    for skipped in from..from + wait { expect open[skipped..skipped + length].has(false) }
  }
}

test "the time left runs to the first hour that's in no window" (
  windows: List<(HourOfWeek, Length)>,
  from: HourOfWeek,
) {
  joined = Hours(windows.map(((opens, lasts)) => Window { opens: opens * 1h, length: lasts * 1h }))
  closed = List.filled_by(168, at => is_open(windows, from + at)).find(false)
  expect time_left(joined, hour(monday + from)) == closed.map(at => at * 1h)
}
