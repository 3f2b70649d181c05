// A slow, plain version of the rules, in whole hours, and random small journeys to try it on. Only
// `World.journey` calls the real code.
import random
import ./dimensions { Dimensions, Thousandths }
import ./fixtures { hour, hours }
import ./journey { Journey, Terms }
import ./plan { Kind, Plan, Requirement }
import ./route { Leg, Place, Route }

// Nothing that a random world logs starts or ends after this hour.
const horizon = 100

pub data Paper { kind: Kind, legs: List<Int>, lifetime: Int, lead: Int, needs: List<Int> }
pub data Grant { paper: Int, from: Int, until: Int, length: Int }
pub data Works { leg: Int, from: Int, until: Int }

// Everything is logged at hour 0. A bay of 0 is no bay.
pub data World {
  bays: List<Int>,
  drives: List<Int>,
  papers: List<Paper>,
  grants: List<Grant>,
  works: List<Works>,
  length: Int,
  position: Int,
  held_until: Int,
}

// Whether a paper is valid on the first `count` grants, for a convoy that enters `leg` at `entry`.
fn World.holds(self, count: Int, paper: Int, leg: Int, entry: Int) -> Bool {
  exit = entry + @drives[leg]
  is_survey_here = @papers[paper].kind == :survey and @papers[paper].legs.has(leg)
  for i, grant in @grants[..count] {
    if grant.paper != paper or grant.length < @length { continue }
    if entry < grant.from or exit > grant.until { continue }
    if is_survey_here and @works.any(w => w.leg == leg and w.from < exit and w.until > grant.from) {
      continue
    }

    if @papers[paper].needs.all(need => @holds(i, need, leg, entry)) { return true }
  }

  false
}

pub fn World.has_valid(self, paper: Int, leg: Int, entry: Int) -> Bool {
  @holds(@grants.size, paper, leg, entry)
}

pub fn World.may_enter(self, leg: Int, entry: Int) -> Bool {
  for time in entry..entry + @drives[leg] {
    if @works.any(w => w.leg == leg and w.from <= time < w.until) { return false }
  }

  for id, paper in @papers {
    if paper.legs.has(leg) and not @has_valid(id, leg, entry) { return false }
  }

  true
}

// Tries every way of driving and waiting. Returns the farthest place that the convoy fits and can
// get to, and the soonest that it can be there.
pub fn World.farthest(self) -> (Int, Int) {
  var best = (@position, @held_until)
  var times: List<Int> = [@held_until]
  for leg in @position..@drives.size {
    soonest = times.min() else break
    if leg == @position or @bays[leg] >= @length {
      times = List.filled_by(horizon, wait => soonest + wait)
    }

    times = times.filter(time => @may_enter(leg, time)).map(time => time + @drives[leg])
    if @bays[leg + 1] >= @length and times.min() is some(arrival) { best = (leg + 1, arrival) }
  }

  best
}

pub fn random_world(seed: u64) -> World {
  var rng = random.new(seed)
  leg_count = 1 + rng.below(6)
  var papers = List<Paper>()
  for id in 0..1 + rng.below(5) { papers.push(random_paper(edit rng, id, leg_count)) }
  for leg in 0..leg_count { papers[rng.below(papers.size)].legs.push_unique(leg) }

  // Most papers are approved in order, and then a few again in any order.
  var grants = List<Grant>()
  for id in 0..papers.size {
    if rng.below(8) > 0 { grants.push(random_grant(edit rng, papers, id)) }
  }

  for _ in 0..rng.below(5) {
    id = rng.below(papers.size)
    grants.push(random_grant(edit rng, papers, id))
  }

  var works = List<Works>()
  for _ in 0..rng.below(3) {
    from = rng.below(20) - 4
    works.push(Works { leg: rng.below(leg_count), from, until: from + 1 + rng.below(30) })
  }

  World {
    bays: List.filled_by(leg_count + 1, _ => [0, 1, 2, 3, 3][rng.below(5)]),
    drives: List.filled_by(leg_count, _ => 1 + rng.below(3)),
    papers,
    grants,
    works,
    length: 1 + rng.below(2),
    position: if rng.below(4) == 0 { rng.below(leg_count + 1) } else { 0 },
    held_until: rng.below(6),
  }
}

fn random_paper(edit rng: random.Rng, id: Int, leg_count: Int) -> Paper {
  Paper {
    kind: Kind.all[rng.below(4)],
    legs: List.filled_by(leg_count, leg => leg).filter(_ => rng.below(3) == 0),
    lifetime: 2 + rng.below(40),
    lead: rng.below(6),
    needs: List.filled_by(id, earlier => earlier).filter(_ => rng.below(2) == 0),
  }
}

fn random_grant(edit rng: random.Rng, papers: [Paper], id: Int) -> Grant {
  later = if rng.below(3) == 0 { rng.below(25) } else { 0 }
  from = match papers[id].kind {
    :survey => -rng.below(3)
    :notice => papers[id].lead + later
    :permit | :escort => later
  }

  length = if rng.below(8) == 0 { 1 } else { 2 }
  Grant { paper: id, from, until: from + papers[id].lifetime, length }
}

fn sized(length: Int) -> Dimensions {
  Dimensions { length: Thousandths.units(length), width: 1, height: 1, weight: 1 }
}

// The same world, as the library takes it. The papers are in order, so they keep their numbers.
pub fn World.journey(self) -> Journey {
  places = List.filled_by(@bays.size, i => Place {
    name: "place{i}",
    bay: if @bays[i] == 0 { none } else { Thousandths.units(@bays[i]) },
  })

  legs = List.filled_by(@drives.size, i => Leg { name: "leg{i}", drive: @drives[i] * 1h })
  requirements = List.filled_by(@papers.size, i => Requirement {
    kind: @papers[i].kind,
    name: "paper{i}",
    legs: @papers[i].legs.map(leg => "leg{leg}"),
    lifetime: @papers[i].lifetime * 1h,
    lead: @papers[i].lead * 1h,
    prerequisites: @papers[i].needs.map(need => "paper{need}"),
  })

  var trip = Journey(Plan(Route(places, legs), requirements), hour(0), sized(@length))
  for grant in @grants {
    terms = Terms { from: hour(grant.from), dimensions: sized(grant.length) }
    trip.record(hour(0), :approve("paper{grant.paper}", terms))
  }

  for w in @works {
    trip.record(hour(0), :roadworks("leg{w.leg}", hours(w.from, w.until)))
  }

  if @position > 0 { trip.record(hour(0), :reached("place{@position}")) }
  trip.record(hour(0), :delay(hour(@held_until)))
  trip
}
