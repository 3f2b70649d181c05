// These tests go from the text of a plan and a log to the text of the report. They read it as a
// planner would, and judge it by the model alone.
import ./log_file
import ./model { Step, World, behind, moment, number_in }
import ./model_text { log_text, measure_text, plan_text, ticks_in, time_text, writable_world }
import ./plan { Kind }
import ./plan_file

data Row { apply: Int, verb: Text, paper: Int, from: Int }
data PrintedRun { start: Int, leave: Int, stop: Int, reach: Int, rows: List<Row> = [] }

data Printed {
  prose: List<Text> = [],
  timetable: List<Text> = [],
  waits: List<(Int, Text)> = [],  // Each row, and how many legs are listed above it.
  sooner: List<PrintedRun> = [],
  still_good: List<Int> = [],
  not_certain: List<Int> = [],
  renewals: List<(Int, Text)> = [],  // Each paper, and the reason that's given.
  forecasts: List<PrintedRun> = [],
}

fn journey_from_text(world: World) -> Journey {
  plan = plan_file.parse(plan_text(world))
  var trip = log_file.replay(plan, log_file.parse(log_text(world)), (_, _) => {})
  trip.advance(moment(world.now))
  trip
}

fn printed_for(world: World) -> Printed {
  trip = journey_from_text(world)
  var read = Printed {}, heading = ""
  for line in status(trip, Outlook(trip)).lines() {
    words = line.words().map(word => word.trim_chars(ascii_set(".,")))
    if line.is_empty() { continue }
    if not line.starts_with("  ") { heading = words[0] }
    match words {
      ["Still", "good:"] | ["Renewals", "in", "order:"] => {}
      ["Not", "certain", "since", "it's", "needed", "past", "the", "forecast:"] => {}
      ["Sooner", "way", "out", "not", "cleared:", ..] => read.sooner.push(run_of(words[5..]))
      ["Forecast", "not", "cleared:", ..] => read.forecasts.push(run_of(words[3..]))
      _ if not line.starts_with("  ") => read.prose.push(line)
      [_, "wait", ..] if heading == "Cleared" =>
        read.waits.push((read.timetable.size, words.join(" ")))
      _ if heading == "Cleared" => read.timetable.push(words.join(" "))
      [name] if heading == "Still" => read.still_good.push(number_in(name, "paper"))
      [name] if heading == "Not" => read.not_certain.push(number_in(name, "paper"))
      [number, name, ..] if heading == "Renewals" and number == "{read.renewals.size + 1}" =>
        read.renewals.push((number_in(name, "paper"), words[2..].join(" ")))
      _ if heading == "Sooner" => read.sooner[0].rows.push(row_of(words))
      _ if heading == "Forecast" => read.forecasts[read.forecasts.size - 1].rows.push(row_of(words))
      else => panic("can't read this line: {line}")
    }
  }

  read
}

fn run_of(words: [Str]) -> PrintedRun {
  ["leave", start, leave, "reach", stop, reach] = words else panic("can't read a run")
  PrintedRun {
    start: number_in(start, "place"),
    leave: ticks_in(leave),
    stop: number_in(stop, "place"),
    reach: ticks_in(reach),
  }
}

fn row_of(words: [Str]) -> Row {
  [name, "valid", "from", from] = words.last_items(4) else panic("can't read an application")
  Row {
    apply: ticks_in(words[0]),
    verb: words[1..words.size - 4].join(" "),
    paper: number_in(name, "paper"),
    from: ticks_in(from),
  }
}

fn Printed.cleared_entries(self) -> List<Int> { @timetable.map(row => ticks_in(row.cut(' ').0)) }

fn Printed.forecast_end(self, world: World) -> Int {
  @forecasts.last()?.stop else (world.position + @timetable.size)
}

// When the convoy enters each leg ahead: as it's cleared, then as forecast, and then straight on.
fn Printed.entries(self, world: World) -> List<(Int, Int)> {
  var entries = List<(Int, Int)>(), time = world.ready()
  for leg in world.position..world.drives.size {
    if @forecasts.first_where(each => each.start == leg) is some(next) { time = next.leave }
    time = @cleared_entries().get(leg - world.position) else time
    entries.push((leg, time))
    time += world.drives[leg]
  }

  entries
}

test "the printed timetable is safe, and goes as far and as soon as any could" {
  has_hours = each(false, true)
  for seed in 0..2000 {
    world = writable_world(u64(seed), has_hours)
    read = printed_for(world)
    var place = world.position, time = world.ready(), waits = List<(Int, Text)>()
    for i, entry in read.cleared_entries() {
      if i > 0 and entry > time {
        waits.push((i, "{time_text(time)} wait at place{place} until {time_text(entry)}"))
      }

      expect read.timetable[i] == "{time_text(entry)} leg{place} place{place} to place{place + 1}"
      expect entry == time or (entry > time and (i == 0 or world.fits(place)))
      expect (seed, world.may_enter(place, entry)) == (seed, true)
      time = entry + world.drives[place]
      place += 1
    }

    expect (seed, read.waits) == (seed, waits)
    expect (seed, place, time) == (seed, world.farthest().0, world.farthest().1)

    is_at_end = place == world.drives.size
    verdict = if read.cleared_entries().first() is some(first) {
      "Cleared {if is_at_end { "all the way to" } else { "as far as" }} place{place}, "
        + "leaving {time_text(first)} and arriving {time_text(time)}."
    } else if is_at_end {
      "Arrived at place{place}."
    } else {
      "Not cleared to leave place{place}."
    }

    warning = if world.fits(world.position) {
      ""
    } else {
      ", which is NOT a safe stopping place for it"
    }

    size = List.filled_by(4, i => measure_text(i, world.bulk[i]))
    expect read.prose[..3] == [
      "As of {time_text(world.now)} the convoy is at place{world.position}{warning}.",
      "It is {size[0]} m long, {size[1]} m wide and {size[2]} m high, and weighs {size[3]} t.",
      verdict,
    ]
  }
}

test "slack adds the model's latest departure under the timetable, and changes nothing else" {
  has_hours = each(false, true)
  for seed in 0..2000 {
    world = writable_world(u64(seed), has_hours)
    read = printed_for(world)
    trip = journey_from_text(world)
    var expected = status(trip, Outlook(trip)).split('\n').map(line => copy line)
    if world.latest_departure(read.cleared_entries()) is some(time) {
      // Two lines on the convoy, a blank one and the verdict come before the rows.
      under = 4 + read.timetable.size + read.waits.size
      first = read.cleared_entries()[0]
      from = if first == world.now { "" } else { " from {time_text(first)}" }
      expected.insert(under, "Cleared to leave at any time{from} up to {time_text(time)}.")
    }

    expect (seed, status(trip, Outlook(trip), shows_slack: true)) == (seed, expected.join("\n"))
  }
}

test "a driver who has only the slack line may leave at every time that it allows" {
  has_hours = each(false, true)
  var at_once = 0, later = 0
  for seed in 0..2000 {
    world = writable_world(u64(seed), has_hours)
    trip = journey_from_text(world)
    line = slack_line(trip, Outlook(trip))
    times = line.strip_prefix("Cleared to leave at any time ") else continue
    (first, last) = match times.trim_suffix(".\n").words().list() {
      ["up", "to", until] => (world.now, ticks_in(until))
      ["from", from, "up", "to", until] => (ticks_in(from), ticks_in(until))
      else => panic("can't read this line: {line}")
    }

    shown = printed_for(world).cleared_entries()
    for departure in first..=last {
      expect (seed, departure >= world.ready()) == (seed, true)
      for i, entry in world.put_back(shown, departure) {
        expect (seed, world.may_enter(world.position + i, entry)) == (seed, true)
      }
    }

    if first == world.now { at_once += 1 } else { later += 1 }
  }

  expect at_once > 20 and later > 100
}

// All that's wrong with the paper's latest grant, in the report's words without their commas.
fn true_reasons(world: World, paper: Int, leg: Int, entry: Int) -> List<Text> {
  latest = world.grants.find_last_where(each => each.paper == paper)
    else return ["not approved yet and needed for leg{leg}"]
  grant = world.grants[latest]
  var reasons = List<Text>()
  if world.is_too_small(grant) { reasons.push("doesn't cover the convoy's dimensions") }
  if world.is_outdated(grant, leg, entry) {
    reasons.push("out of date after the roadworks on leg{leg}")
  }

  if grant.until < entry + world.drives[leg] {
    reasons.push("runs out at {time_text(grant.until)} too soon for leg{leg}")
  }

  if grant.from > entry {
    reasons.push("starts at {time_text(grant.from)} too late for leg{leg}")
  }

  for need in world.papers[paper].needs {
    if not world.holds(behind(world.grants, latest), need, leg, entry) {
      reasons.push("has no valid paper{need} behind it for leg{leg}")
    }
  }

  if reasons.is_empty() and not world.is_within(grant.hours, leg, entry) {
    reasons.push("doesn't cover the hours of the drive on leg{leg}")
  }

  reasons
}

test "each paper that's needed is printed as still good, not certain, or a renewal with its reason" {
  has_hours = each(false, true)
  var kinds_of_reason = Set<Text>(), only_as_prerequisite = 0, out_of_hours = 0
  for seed in 0..2000 {
    world = writable_world(u64(seed), has_hours)
    read = printed_for(world)
    for paper in 0..world.papers.size {
      needing = read.entries(world).filter(((leg, _)) => world.is_needed(paper, leg))
      gap = needing.filter(((leg, entry)) => {
        if leg >= read.forecast_end(world) {
          return not world.holds(world.grants, paper, leg, entry)
        }

        not world.has_valid(paper, leg, entry)
      })

      reasons = read.renewals.filter(each => each.0 == paper).map(each => each.1)
      is_good = gap.is_empty() and not needing.is_empty()
      unforeseen = needing.map(each => each.0).filter(leg => leg >= read.forecast_end(world))
      expect (seed, read.still_good.count(each => each == paper))
        == (seed, if is_good and unforeseen.is_empty() { 1 } else { 0 })
      expect (seed, read.not_certain.count(each => each == paper))
        == (seed, if is_good and not unforeseen.is_empty() { 1 } else { 0 })
      if read.not_certain.has(paper)
          and not unforeseen.any(leg => world.papers[paper].legs.has(leg)) {
        only_as_prerequisite += 1
      }

      expect (seed, reasons.size) == (seed, min(gap.size, 1))
      if gap.first() is some((leg, entry)) {
        expect (seed, true_reasons(world, paper, leg, entry).has(reasons[0])) == (seed, true)
        kinds_of_reason.add(reasons[0].cut(' ').0)
        if reasons[0].contains("hours") { out_of_hours += 1 }
      }
    }
  }

  expect kinds_of_reason.size == 6 and only_as_prerequisite > 20
  expect not has_hours or out_of_hours > 50
}

fn rests_on(world: World, paper: Int, other: Int) -> Bool {
  world.papers[paper].needs.any(need => need == other or rests_on(world, need, other))
}

fn is_in_order(world: World, papers: [Int]) -> Bool {
  for i, paper in papers {
    if papers[..i].any(ahead => rests_on(world, ahead, paper)) { return false }
  }

  true
}

test "no printed list has a paper ahead of one that it rests on" {
  has_hours = each(false, true)
  var reordered = 0
  for seed in 0..2000 {
    world = writable_world(u64(seed), has_hours)
    read = printed_for(world)
    renewed = read.renewals.map(each => each.0)
    expect (seed, is_in_order(world, renewed)) == (seed, true)
    for next in read.forecasts {
      expect (seed, is_in_order(world, next.rows.map(row => row.paper))) == (seed, true)
    }

    // --replay prints the same verdict, and the same renewals.
    trip = journey_from_text(world)
    names = renewed.map(paper => "paper{paper}").join(", ")
    needs = if renewed.is_empty() { "" } else { "  Needs {names}.\n" }
    expect summary(trip, Outlook(trip)) == "  {read.prose[2]}\n{needs}"

    if not is_in_order(world, world.listing.filter(each => renewed.has(each))) { reordered += 1 }
  }

  // Printing them in the plan's own order would often be wrong.
  expect reordered > 200
}

// A notice is logged when it's given, and anything else when it's granted.
fn step_for(world: World, row: Row) -> (Int, Step) {
  paper = world.papers[row.paper]
  at = if paper.kind == :notice { row.apply } else { row.apply + paper.lead }
  (at, :approve(row.paper, row.from, none, world.bulk, []))
}

// What a planner logs who does just as the report says, and is granted each thing on time.
fn steps_that_follow(world: World, read: Printed) -> List<(Int, Step)> {
  var steps = List<(Int, Step)>()
  if read.cleared_entries().last() is some(entry) {
    stop = world.position + read.timetable.size
    steps.push((entry + world.drives[stop - 1], :reached(stop)))
  }

  for next in read.forecasts { steps.push((next.reach, :reached(next.stop))) }

  // Within a tick, prerequisites are logged first.
  for row in read.forecasts.flat_map(next => next.rows).sorted_by(row => row.paper) {
    steps.push(step_for(world, row))
  }

  steps.sorted_by(step => step.0)
}

test "a planner who logs what the printed forecast says is cleared for each run, on time" {
  has_hours = each(false, true)
  var renewed_runs = 0
  for seed in 0..2000 {
    var world = writable_world(u64(seed), has_hours)
    read = printed_for(world)
    steps = steps_that_follow(world, read)
    var logged = 0
    for next in read.forecasts {
      while steps.get(logged) is some((at, step)) and at <= next.leave {
        world.now = at
        world.record(step)
        logged += 1
      }

      world.now = next.leave
      expect (seed, world.position) == (seed, next.start)
      expect world.fits(next.stop)

      var time = next.leave
      entries = printed_for(world).cleared_entries()
      for leg in next.start..next.stop {
        expect (seed, entries.get(leg - next.start)) == (seed, time)
        expect (seed, world.may_enter(leg, time)) == (seed, true)
        time += world.drives[leg]
      }

      expect time == next.reach
      if next.rows.size > 1 { renewed_runs += 1 }
    }
  }

  expect renewed_runs > 500
}

// In three journeys of four, the place where the convoy stands loses its bay.
fn often_stranded(seed: Int, has_hours: Bool) -> World {
  var world = writable_world(u64(seed), has_hours)
  if seed % 4 > 0 { world.bays[world.position] = 0 }
  world
}

test "the soonest way out is offered just when the convoy doesn't fit, and is cleared for later" {
  has_hours = each(false, true)
  var offered = 0, no_sooner = 0
  for seed in 0..8000 {
    world = often_stranded(seed, has_hours)
    read = printed_for(world)
    var expected = List<(Int, Int, Int)>()
    if not world.fits(world.position) and read.cleared_entries().first() is some(cleared) {
      var stop = world.position + 1
      while not world.fits(stop) { stop += 1 }
      if world.soonest_way_out(stop) is some(leave) and leave < cleared {
        expected.push((world.position, leave, stop))
        offered += 1
      } else if cleared > world.ready() {
        no_sooner += 1
      }
    }

    expect (seed, read.sooner.map(way => (way.start, way.leave, way.stop))) == (seed, expected)
  }

  expect offered > 200 and no_sooner > 200
}

test "a planner who follows a sooner way out is cleared by its time, and needed all of it" {
  has_hours = each(false, true)
  var chains = 0
  for seed in 0..8000 {
    var world = often_stranded(seed, has_hours)
    read = printed_for(world)
    way = read.sooner.first() else continue
    drive = List.filled_by(way.stop - way.start, i => {
      (way.start + i, way.leave + world.drives[way.start..way.start + i].sum())
    })

    papers = way.rows.map(row => row.paper)
    expect is_in_order(world, papers)
    for paper in 0..world.papers.size {
      is_lacking = drive.any(
        ((leg, entry)) => world.is_needed(paper, leg) and not world.has_valid(paper, leg, entry)
      )
      expect (seed, papers.count(each => each == paper)) == (seed, if is_lacking { 1 } else { 0 })
    }

    for (at, step) in way.rows.map(row => step_for(world, row)).sorted_by(each => each.0) {
      expect world.now <= at <= way.leave
      world.now = at
      world.record(step)
    }

    cleared = printed_for(world).cleared_entries()
    for i, (leg, entry) in drive {
      expect (seed, cleared.get(i), world.may_enter(leg, entry)) == (seed, entry, true)
    }

    expect world.fits(way.stop)
    expect way.reach == way.leave + world.drives[way.start..way.stop].sum()
    if way.rows.size > 1 { chains += 1 }
  }

  expect chains > 50
}

table verb_for(kind: Kind) -> Str {
  :survey => "order"
  :permit => "apply for"
  :escort => "book"
  :notice => "give"
}

// The longest chain of lead times that waits on the paper, among those that the legs need.
fn lead_after(world: World, paper: Int, legs: [Int]) -> Int {
  var longest = 0
  for other, rules in world.papers {
    if rules.needs.has(paper) and legs.any(leg => world.is_needed(other, leg)) {
      longest = max(longest, rules.lead + lead_after(world, other, legs))
    }
  }

  longest
}

// Whether the paper's lifetime is less than the drive from `start` to the next bay could ask of it.
fn may_not_last(world: World, paper: Int, start: Int) -> Bool {
  var legs: List<Int> = [start]
  while not world.fits(start + legs.size) { legs.push(start + legs.size) }

  needing = legs.filter(leg => world.is_needed(paper, leg))
  last = needing.last() else return false
  rules = world.papers[paper]
  rules.lifetime
    < if rules.kind == :survey {
      lead_after(world, paper, legs) + world.drives[start..=last].sum()
    } else {
      world.drives[needing[0]..=last].sum()
    }
}

test "the printed forecast only asks for what its run lacks, and says why if it ends early" {
  has_hours = each(false, true)
  for seed in 0..2000 {
    world = writable_world(u64(seed), has_hours)
    read = printed_for(world)
    for next in read.forecasts {
      entries = read.entries(world).filter(((leg, _)) => next.start <= leg < next.stop)
      for row in next.rows {
        is_lacking = entries.any(((leg, entry)) => {
          world.is_needed(row.paper, leg) and not world.has_valid(row.paper, leg, entry)
        })

        expect (seed, is_lacking) == (seed, true)
        expect row.verb == verb_for(world.papers[row.paper].kind)
      }
    }

    end = read.forecast_end(world)
    opening = "There is no forecast past place{end}:"
    if end == world.drives.size {
      expect read.prose.size == 3
    } else if world.bays[end + 1..].all(bay => bay < world.bulk[0]) {
      length = measure_text(0, world.bulk[0])
      expect read.prose[3] == "{opening} no stopping place after it is {length} m long."
    } else if not world.hours_line_up(end) {
      expect read.prose[3] == "{opening} the movement hours leave no time to reach the next stop."
    } else {
      expect world.listing.filter(paper => may_not_last(world, paper, end)).any(paper => {
        read.prose[3] == "{opening} a new paper{paper} would run out before the next stop."
      })
    }
  }
}
