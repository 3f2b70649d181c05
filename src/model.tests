// A slow, plain version of the rules, in whole ticks, and random small journeys to try it on. It
// replays a log by itself: only the last part of this file calls the real code.
import random
import ./dimensions { Dimensions, Thousandths }
import ./hours { Hours, Window }
import ./journey { Event, Journey, Terms }
import ./period { Period }
import ./plan { Kind, Plan, Requirement }
import ./route { Leg, Place, Route }

pub const ticks_per_day = 15
pub const ticks_per_week = 7 * ticks_per_day

// Nothing that a random world logs starts after tick 100, and its hours repeat a week later.
pub const horizon = 100 + ticks_per_week

// One window as it's written. Monday is day 0, and the times are ticks since midnight. An empty
// list of these stands for no `hours=`.
pub data Shift { first_day: Int, last_day: Int, start: Int, end: Int }

// Length, width, height and weight, each in steps above some usual size.
pub type Bulk = [Int; 4]

pub data Paper {
  kind: Kind,
  legs: List<Int>,
  lifetime: Int,
  lead: Int,
  needs: List<Int>,
  hours: List<Shift> = [],
}

pub data Grant { paper: Int, date: Int, from: Int, until: Int, limit: Bulk, hours: List<Shift> }
pub data Works { leg: Int, from: Int, until: Int }

pub type Step =
  | approve(paper: Int, from: Int?, until: Int?, limit: Bulk?, hours: List<Shift>)
  | trailer(Bulk)
  | roadworks(Works)
  | delay(Int)
  | reached(Int)

// A paper only needs those with lower numbers, but the plan gives them in the order of `listing`. A
// bay of 0 is no bay. The fields after `log` are what it adds up to.
pub data World {
  bays: List<Int>,
  drives: List<Int>,
  leg_hours: List<List<Shift>>,
  papers: List<Paper>,
  listing: List<Int>,
  log: List<(Int, Step)> = [],
  now: Int = 0,
  grants: List<Grant> = [],
  works: List<Works> = [],
  bulk: Bulk = [1; 4],
  position: Int = 0,
  held_until: Int = 0,
}

// Logs the step at `now`.
pub fn World.record(edit self, step: Step) {
  @log.push((@now, step))
  match step {
    :approve(paper, stated_from, until, limit, hours) => {
      rules = @papers[paper]
      from = stated_from else (if rules.kind == :notice { @now + rules.lead } else { @now })
      date = min(@now, from)
      @grants.push(Grant {
        paper,
        date,
        from,
        until: until else (from + rules.lifetime),
        limit: limit else @bulk_on(date),
        hours: if hours.is_empty() { rules.hours } else { hours },
      })
    }
    :trailer(bulk) => @bulk = bulk
    :roadworks(works) => @works.push(works)
    :delay(until) => @held_until = until
    :reached(place) => {
      @position = place
      @held_until = 0
    }
  }
}

// Plays the trailers back as far as the date. The first counts however early that is.
fn World.bulk_on(self, date: Int) -> Bulk {
  var found: Bulk? = none
  for (at, step) in @log {
    if step is :trailer(bulk) and (at <= date or found is none) { found = bulk }
  }

  found else panic("a log starts with a trailer")
}

pub fn World.ready(self) -> Int { max(@now, @held_until) }

pub fn World.fits(self, place: Int) -> Bool { @bays[place] >= @bulk[0] }

// Whether the leg needs the paper, itself or for the sake of another.
pub fn World.is_needed(self, paper: Int, leg: Int) -> Bool {
  for other, dependent in @papers {
    if dependent.needs.has(paper) and @is_needed(other, leg) { return true }
  }

  @papers[paper].legs.has(leg)
}

pub fn World.is_too_small(self, grant: Grant) -> Bool {
  [0, 1, 2, 3].any(dimension => grant.limit[dimension] < @bulk[dimension])
}

pub fn World.is_outdated(self, grant: Grant, leg: Int, entry: Int) -> Bool {
  @papers[grant.paper].kind == :survey
    and @papers[grant.paper].legs.has(leg)
    and @works.any(w => w.leg == leg and w.from < entry + @drives[leg] and w.until > grant.from)
}

// The grants that the one at `index` may rest on.
pub fn behind(grants: [Grant], index: Int) -> List<Grant> {
  grants[..index].filter(each => each.date <= grants[index].date)
}

fn Shift.opens_on(self, day: Int) -> Bool {
  if @first_day <= @last_day {
    @first_day <= day <= @last_day
  } else {
    day >= @first_day or day <= @last_day
  }
}

fn Shift.has(self, time: Int) -> Bool {
  today = (time / ticks_per_day + 3) % 7  // Tick 0 is on a Thursday.
  clock = time % ticks_per_day
  if @start < @end { return @opens_on(today) and @start <= clock < @end }
  (@opens_on(today) and clock >= @start) or (@opens_on((today + 6) % 7) and clock < @end)
}

pub fn World.is_within(self, hours: [Shift], leg: Int, entry: Int) -> Bool {
  if hours.is_empty() { return true }
  for time in entry..entry + @drives[leg] {
    if not hours.any(shift => shift.has(time)) { return false }
  }

  true
}

// Whether a paper is valid on these grants, for a convoy that enters `leg` at `entry`.
pub fn World.holds(
  self,
  grants: [Grant],
  paper: Int,
  leg: Int,
  entry: Int,
  heeds_hours: Bool = false,
) -> Bool {
  for i, grant in grants {
    if grant.paper != paper or @is_too_small(grant) or @is_outdated(grant, leg, entry) { continue }
    if entry < grant.from or entry + @drives[leg] > grant.until { continue }
    if heeds_hours and not @is_within(grant.hours, leg, entry) { continue }
    if @papers[paper].needs.all(need => @holds(behind(grants, i), need, leg, entry)) { return true }
  }

  false
}

pub fn World.has_valid(self, paper: Int, leg: Int, entry: Int) -> Bool {
  @holds(@grants, paper, leg, entry, heeds_hours: @papers[paper].legs.has(leg))
}

pub fn World.may_enter(self, leg: Int, entry: Int) -> Bool {
  for time in entry..entry + @drives[leg] {
    if @works.any(w => w.leg == leg and w.from <= time < w.until) { return false }
  }

  for id, paper in @papers {
    if paper.legs.has(leg) and not @has_valid(id, leg, entry) { return false }
  }

  @is_within(@leg_hours[leg], leg, entry)
}

// Tries every way of driving and waiting. Returns the farthest place that the convoy fits and can
// get to, and the soonest that it can be there.
pub fn World.farthest(self) -> (Int, Int) {
  var best = (@position, @ready())
  var times: List<Int> = [@ready()]
  for leg in @position..@drives.size {
    soonest = times.min() else break
    if leg == @position or @fits(leg) { times = List.filled_by(horizon, wait => soonest + wait) }

    times = times.filter(time => @may_enter(leg, time)).map(time => time + @drives[leg])
    if @fits(leg + 1) and times.min() is some(arrival) { best = (leg + 1, arrival) }
  }

  best
}

// When the grant at `index` runs out, if it's valid for a convoy that enters `leg` at `entry`.
fn World.runs_out(self, grants: [Grant], index: Int, leg: Int, entry: Int) -> Int? {
  grant = grants[index]
  if @is_too_small(grant) or @is_outdated(grant, leg, entry) { return none }
  if entry < grant.from or entry + @drives[leg] > grant.until { return none }

  var end = grant.until
  for need in @papers[grant.paper].needs {
    end = min(end, try @lasts_until(behind(grants, index), need, leg, entry))
  }

  end
}

// The same, for whichever of the paper's grants lasts longest.
fn World.lasts_until(self, grants: [Grant], paper: Int, leg: Int, entry: Int) -> Int? {
  var ends = List<Int>()
  for i, grant in grants {
    if grant.paper == paper and @runs_out(grants, i, leg, entry) is some(end) { ends.push(end) }
  }

  ends.max()
}

// When the convoy enters each leg if it leaves at `departure`, and not at the first of `shown`.
pub fn World.put_back(self, shown: [Int], departure: Int) -> List<Int> {
  var delay = departure - shown[0]
  List.filled_by(shown.size, i => {
    if i > 0 {
      delay = max(delay - (shown[i] - shown[i - 1] - @drives[@position + i - 1]), 0)
    }

    shown[i] + delay
  })
}

// Whether each of the leg's papers has a grant that's valid at `shown`, and still is at `late`.
// Its hours have to allow the tick before as well, or a departure between the two would have none.
fn World.lasts_for(self, leg: Int, shown: Int, late: Int, heeds_road: Bool) -> Bool {
  var lasting = Set<Int>()
  for i, grant in @grants {
    end = @runs_out(@grants, i, leg, shown) else continue
    if late + @drives[leg] > end or not @is_within(grant.hours, leg, shown) { continue }
    is_in_hours = [max(late - 1, shown), late].all(entry => @is_within(grant.hours, leg, entry))
    if is_in_hours or not heeds_road { lasting.add(grant.paper) }
  }

  for id, paper in @papers {
    if paper.legs.has(leg) and not lasting.has(id) { return false }
  }

  not heeds_road or @may_enter(leg, late)
}

// Tries each departure in turn. Without `heeds_road`, only paperwork running out can stop it, and
// not roadworks or hours.
pub fn World.latest_departure(self, shown: [Int], heeds_road: Bool = true) -> Int? {
  if not @fits(@position) { return none }
  var latest = try shown.first()
  loop {
    for i, late in @put_back(shown, latest + 1) {
      if not @lasts_for(@position + i, shown[i], late, heeds_road) { return latest }
    }

    latest += 1
  }
}

// Counts the papers that are lacking, if one new approval of each could be in hand by `departure`,
// and would see the convoy from where it is to `stop`.
pub fn World.renewals_for(self, stop: Int, departure: Int) -> Int? {
  drive = List.filled_by(stop - @position, i => {
    leg = @position + i
    entry = departure + @drives[@position..leg].sum()
    (leg, entry, entry + @drives[leg])
  })

  for (leg, entry, exit) in drive {
    if @works.any(w => w.leg == leg and w.from < exit and entry < w.until) { return none }
    if not @is_within(@leg_hours[leg], leg, entry) { return none }
  }

  var in_hand = List.filled(@papers.size, @now), count = 0
  for id, rules in @papers {
    lacking =
      drive.filter(((leg, entry, _)) => @is_needed(id, leg) and not @has_valid(id, leg, entry))
    (_, first_entry, _) = lacking.first() else continue
    for (leg, entry, _) in lacking {
      if rules.legs.has(leg) and not @is_within(rules.hours, leg, entry) { return none }
    }

    var granted = (rules.needs.map(need => in_hand[need]).max() else @now) + rules.lead
    loop {
      if granted > departure { return none }
      from = if rules.kind == :survey { granted } else { first_entry }
      grant = Grant {
        paper: id,
        date: granted,
        from,
        until: from + rules.lifetime,
        limit: @bulk,
        hours: rules.hours,
      }

      lasts = lacking.all(
        ((leg, entry, exit)) => exit <= grant.until and not @is_outdated(grant, leg, entry)
      )
      if lasts { break }
      granted += 1
    }

    in_hand[id] = granted
    count += 1
  }

  count
}

pub fn World.soonest_way_out(self, stop: Int) -> Int? {
  for departure in @ready()..@ready() + 2 * horizon {
    if @renewals_for(stop, departure) is not none { return departure }
  }

  none
}

// Whether the hours in the plan ever allow a drive from `start` to the next place that it fits.
pub fn World.hours_line_up(self, start: Int) -> Bool {
  var times = List.filled_by(ticks_per_week, time => time)
  for leg in start..@drives.size {
    if leg > start and @fits(leg) { break }
    times.retain(time => @is_within(@leg_hours[leg], leg, time))
    for paper in @papers {
      if paper.legs.has(leg) { times.retain(time => @is_within(paper.hours, leg, time)) }
    }

    times = times.map(time => time + @drives[leg])
  }

  not times.is_empty()
}

pub fn random_world(seed: u64, has_hours: Bool = false) -> World {
  var rng = random.new(seed)
  leg_count = 1 + rng.below(6)
  var papers = List<Paper>()
  for id in 0..1 + rng.below(5) { papers.push(random_paper(edit rng, id, leg_count)) }
  for leg in 0..leg_count { papers[rng.below(papers.size)].legs.push_unique(leg) }

  var world = World {
    bays: List.filled_by(leg_count + 1, _ => [0, 1, 2, 3, 3][rng.below(5)]),
    drives: List.filled_by(leg_count, _ => 1 + rng.below(3)),
    leg_hours: List.filled(leg_count, List<Shift>()),
    listing: shuffled(edit rng, papers.size),
    papers,
    now: 5,  // This leaves room to date things before the first entry.
  }

  var bulk: Bulk = [1; 4]
  for edit steps in bulk { steps += rng.below(2) }
  world.record(:trailer(bulk))

  // Most papers are approved in order, with anything else happening before, between and after.
  for id in 0..world.papers.size {
    if rng.below(3) == 0 { add_random_step(edit rng, edit world) }
    if rng.below(8) > 0 { world.record(random_approval(edit rng, world, id)) }
  }

  for _ in 0..rng.below(8) { add_random_step(edit rng, edit world) }
  if rng.below(4) == 0 { world.now += rng.below(6) }
  if has_hours { with_hours(edit rng, world) } else { world }
}

// A journey whose forecast has many runs that need the same papers. Little is approved, most places
// have a bay, and night hours, roadworks and long lead times keep the convoy waiting in them.
pub fn random_haul(seed: u64) -> World {
  var rng = random.new(seed)
  leg_count = 3 + rng.below(5)
  var papers = List<Paper>()
  for id in 0..2 + rng.below(5) {
    one_in = 1 + rng.below(4)
    papers.push(Paper {
      kind: Kind.all[rng.below(4)],
      legs: shuffled(edit rng, leg_count).filter(_ => rng.below(one_in) == 0),
      lifetime: 4 + rng.below([15, 90][rng.below(2)]),
      lead: rng.below([4, 40][rng.below(2)]),
      needs: shuffled(edit rng, id).filter(_ => rng.below(3) == 0),
    })
  }

  for leg in 0..leg_count { papers[rng.below(papers.size)].legs.push_unique(leg) }

  nights: List<Shift> = [Shift { first_day: 0, last_day: 6, start: 13, end: 2 }]
  by_night = rng.below(4)
  var world = World {
    bays: List.filled_by(leg_count + 1, _ => min(rng.below(6), 1)),
    drives: List.filled_by(leg_count, _ => 1 + rng.below(3)),
    leg_hours: List.filled_by(leg_count, _ => if rng.below(3) < by_night { nights } else { [] }),
    listing: shuffled(edit rng, papers.size),
    papers,
    now: 5,
  }

  world.record(:trailer([1; 4]))
  for id in 0..world.papers.size {
    if rng.below(3) == 0 { world.record(random_approval(edit rng, world, id)) }
  }

  for _ in 0..rng.below(3) {
    world.record(:roadworks(Works { leg: rng.below(leg_count), from: 5, until: 6 + rng.below(40) }))
  }

  if rng.below(3) == 0 { world.record(:delay(rng.below(100))) }
  world
}

// Replays the journey with hours in some of the places that they can go, and with some papers that
// last for weeks.
fn with_hours(edit rng: random.Rng, plain: World) -> World {
  var world = World { ..plain, log: [], grants: [], works: [] }
  for edit hours in world.leg_hours { hours = random_hours(edit rng, one_in: 3) }
  for edit paper in world.papers {
    if rng.below(3) > 0 { paper.lifetime += rng.below(3 * ticks_per_week) }
    if paper.kind is :permit | :escort { paper.hours = random_hours(edit rng, one_in: 2) }
  }

  for (at, step) in plain.log {
    world.now = at
    world.record(match step {
      :approve(id, from, until, limit, _) if plain.papers[id].kind is :permit | :escort =>
        :approve(id, from, until, limit, random_hours(edit rng, one_in: 2))
      else => step
    })
  }

  world.now = plain.now
  world
}

fn random_hours(edit rng: random.Rng, one_in: Int) -> List<Shift> {
  if rng.below(one_in) > 0 { return [] }
  List.filled_by(1 + rng.below(3), _ => {
    (first_day, last_day) = if rng.below(3) == 0 { (0, 6) } else { (rng.below(7), rng.below(7)) }
    start = if rng.below(4) == 0 { 0 } else { rng.below(ticks_per_day) }
    end = rng.below(ticks_per_day + 1)
    Shift { first_day, last_day, start, end: if end == start { ticks_per_day } else { end } }
  })
}

fn shuffled(edit rng: random.Rng, count: Int) -> List<Int> {
  var numbers = List.filled_by(count, n => n)
  rng.shuffle(edit numbers)
  numbers
}

fn random_paper(edit rng: random.Rng, id: Int, leg_count: Int) -> Paper {
  Paper {
    kind: Kind.all[rng.below(4)],
    legs: shuffled(edit rng, leg_count).filter(_ => rng.below(3) == 0),
    lifetime: 2 + rng.below(40),
    lead: rng.below(6),
    needs: shuffled(edit rng, id).filter(_ => rng.below(2) == 0),
  }
}

fn add_random_step(edit rng: random.Rng, edit world: World) {
  if rng.below(3) == 0 { world.now += 1 + rng.below(2) }
  legs_left = world.drives.size - world.position
  step: Step = match rng.below(12) {
    0 | 1 => {
      from = world.now + rng.below(20) - 4
      leg = rng.below(world.drives.size)
      :roadworks(Works { leg, from, until: from + 1 + rng.below(30) })
    }
    2 | 3 => :trailer(with_one_changed(edit rng, world.bulk))
    4 | 5 => :delay(world.now + rng.below(8) - 2)
    6 if legs_left > 0 => :reached(world.position + 1 + rng.below(legs_left))
    else => random_approval(edit rng, world, rng.below(world.papers.size))
  }

  world.record(step)
}

fn with_one_changed(edit rng: random.Rng, take bulk: Bulk) -> Bulk {
  bulk[rng.below(4)] = [1, 1, 2, 2, 3][rng.below(5)]
  bulk
}

fn random_approval(edit rng: random.Rng, world: World, id: Int) -> Step {
  paper = world.papers[id]
  soonest = if paper.kind == :notice { world.now + paper.lead } else { world.now }
  is_dated = rng.below(3) > 0
  shift = match paper.kind {
    _ if not is_dated => 0
    :survey => -rng.below(3)
    _ if rng.below(2) == 0 => rng.below(25)
    :notice => 0
    :permit | :escort => -rng.below(3)
  }

  from = soonest + shift
  limit = if rng.below(3) == 0 { with_one_changed(edit rng, [2; 4]) } else { [2; 4] }
  :approve(
    id,
    if is_dated { from } else { none },
    if rng.below(4) == 0 { from + 1 + rng.below(paper.lifetime) } else { none },
    if paper.kind == :permit or rng.below(2) == 0 { limit } else { none },
    [],
  )
}

// The rest of this file gives a world to the library. A tick isn't a whole number of hours, and a
// step in size is a millimetre or a kilogram, so that any rounding shows.
pub const tick = 24h / ticks_per_day
pub const usual_size = [70, 4, 5, 60]

pub fn moment(ticks: Int) -> Moment { Moment.epoch() + ticks * tick }

pub fn ticks_to(time: Moment) -> Int {
  require (time - moment(0)) % tick == 0s

  (time - moment(0)) / tick
}

fn measure(dimension: Int, steps: Int) -> Thousandths {
  Thousandths.units(usual_size[dimension] * 1000 + steps)
}

fn dimensions_of(bulk: Bulk) -> Dimensions {
  Dimensions {
    length: measure(0, bulk[0]),
    width: measure(1, bulk[1]),
    height: measure(2, bulk[2]),
    weight: measure(3, bulk[3]),
  }
}

fn hours_of(shifts: [Shift]) -> Hours? {
  if shifts.is_empty() { return none }
  var windows = List<Window>()
  for shift in shifts {
    length = shift.end - shift.start + if shift.end < shift.start { ticks_per_day } else { 0 }
    for day in 0..7 {
      if not shift.opens_on(day) { continue }
      windows.push(Window { opens: day * 24h + shift.start * tick, length: length * tick })
    }
  }

  Hours(windows)
}

pub fn World.plan(self) -> Plan {
  places = List.filled_by(@bays.size, i => Place {
    name: "place{i}",
    bay: if @bays[i] == 0 { none } else { measure(0, @bays[i]) },
  })

  legs = List.filled_by(@drives.size, i => Leg {
    name: "leg{i}",
    drive: @drives[i] * tick,
    hours: hours_of(@leg_hours[i]),
  })

  requirements = @listing.map(i => Requirement {
    kind: @papers[i].kind,
    name: "paper{i}",
    legs: @papers[i].legs.map(leg => "leg{leg}"),
    lifetime: @papers[i].lifetime * tick,
    lead: @papers[i].lead * tick,
    prerequisites: @papers[i].needs.map(need => "paper{need}"),
    hours: hours_of(@papers[i].hours),
  })

  Plan(Route(places, legs), requirements)
}

pub fn Step.event(self) -> Event {
  match self {
    :approve(paper, from, until, limit, hours) => :approve("paper{paper}", Terms {
      from: from.map(moment),
      until: until.map(moment),
      dimensions: limit.map(dimensions_of),
      hours: hours_of(hours),
    })
    :trailer(bulk) => :trailer(dimensions_of(bulk))
    :roadworks(w) =>
      :roadworks("leg{w.leg}", Period { from: moment(w.from), until: moment(w.until) })
    :delay(until) => :delay(moment(until))
    :reached(place) => :reached("place{place}")
  }
}

pub fn World.journey(self) -> Journey {
  (began, :trailer(bulk)) = @log[0] else panic("a log starts with a trailer")
  var trip = Journey(@plan(), moment(began), dimensions_of(bulk))
  for (at, step) in @log { trip.record(moment(at), step.event()) }
  trip.advance(moment(@now))
  trip
}

// The number in a name such as "paper3". A plan has numbers of its own for its clearances.
pub fn number_in(name: Str, prefix: Str) -> Int {
  name.strip_prefix(prefix)?.to_int() else panic("{name} isn't a {prefix}")
}

pub fn paper_of(trip: Journey, clearance: Int) -> Int {
  number_in(trip.plan.clearances[clearance].name, "paper")
}
