import ./fixtures { daily, hour }

type HourOfDay = Int where 0 <= it < 24
type Length = Int where 1 <= it <= 24
type Lifetime = Int where 0 <= it <= 1000
type Drive = Int where 1 <= it <= 4

test "a drive is put back as far as one cover or another has it at every half hour on the way" (
  terms: List<(HourOfDay, Length, Lifetime)>,
  length: Drive,
) {
  covers =
    terms.map(((opens, lasts, until)) => Cover { hours: daily(opens, lasts), until: hour(until) })
  drive = fixtures.hours(0, length)
  var finish = drive.until
  loop {
    late = Period { from: finish + 30m - length * 1h, until: finish + 30m }
    if not covers.any(
      each => late.until <= each.until and wait_past_closures(each.hours, late) == 0s
    ) {
      break
    }

    finish = late.until
  }

  expect latest_finish(covers, drive) == finish
}
