// Reads the value of `hours=`. README.md describes the format.
import time
import ./hours { Hours, Window }

const day_names: [Str; 7] = ["mon", "tue", "wed", "thu", "fri", "sat", "sun"]

pub fn parse(text: Str) -> Hours? {
  var windows = List<Window>()
  for item in text.split(',') {
    windows.append(try match item.cut('/') {
      (days, some(times)) => parse_windows(try parse_days(days), times)
      (times, none) => parse_windows([0, 1, 2, 3, 4, 5, 6], times)
    })
  }

  Hours(windows)
}

// Monday is day 0.
fn parse_days(text: Str) -> List<Int>? {
  (first_name, last_name) = text.cut('-')
  first = try day_names.find(first_name)
  last = try day_names.find(last_name else return [first])
  if last == first { return none }
  List.filled_by((last - first).floor_mod(7) + 1, n => (first + n) % 7)
}

fn parse_windows(days: [Int], times: Str) -> List<Window>? {
  (from, some(until)) = times.cut('-') else return none
  start = try parse_clock(from)
  end = if until == "24:00" { 24h } else { try parse_clock(until) }
  if end == start { return none }

  length = if end > start { end - start } else { end + 24h - start }
  days.map(day => Window { opens: day * 24h + start, length })
}

fn parse_clock(text: Str) -> Duration? {
  if text.size != "08:00".size { return none }
  Duration.from_ms((try time.TimeOfDay.parse(text)).ms_since_midnight())
}
