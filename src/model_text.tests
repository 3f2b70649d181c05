// Writes the model's worlds as a planner would, going by README.md and not by the real code.
import random
import ./model { Bulk, Shift, Step, World, tick, ticks_per_day, usual_size }

// The library allows a clearance that's only there as a prerequisite, but a file has to name a leg.
pub fn writable_world(seed: u64, has_hours: Bool) -> World {
  var world = model.random_world(seed, has_hours)
  for edit paper in world.papers {
    if paper.legs.is_empty() { paper.legs.push(Int(seed % u64(world.drives.size))) }
  }

  world
}

const days_before_month = [0, 31, 59, 90, 120]

fn clock_text(ticks: Int) -> Text {
  minutes = ticks * (tick / 1m)
  "{(minutes / 60).zero_pad(2)}:{(minutes % 60).zero_pad(2)}"
}

pub fn time_text(ticks: Int) -> Text {
  days = ticks / ticks_per_day
  month = days_before_month.find_where(before => before > days)
    else panic("a random journey is over by May")
  day = days - days_before_month[month - 1] + 1
  "1970-{month.zero_pad(2)}-{day.zero_pad(2)}T{clock_text(ticks % ticks_per_day)}"
}

pub fn ticks_in(text: Str) -> Int {
  [1970, month, day, hour, minute] = text.split_in(ascii_set("-T:"))
      .filter_map(part => part.to_int())
    else panic("{text} isn't a time in 1970")
  days = days_before_month[month - 1] + day - 1
  model.ticks_to(Moment.epoch() + days * 24h + hour * 1h + minute * 1m)
}

fn shift_text(shift: Shift) -> Text {
  day_names = ["mon", "tue", "wed", "thu", "fri", "sat", "sun"]
  days = match (shift.first_day, shift.last_day) {
    (0, 6) => ""
    (first, last) if first == last => "{day_names[first]}/"
    (first, last) => "{day_names[first]}-{day_names[last]}/"
  }

  "{days}{clock_text(shift.start)}-{clock_text(shift.end)}"
}

fn hours_pair(hours: [Shift]) -> Text {
  if hours.is_empty() { "" } else { "hours={hours.map(shift_text).join(",")}" }
}

fn duration_text(ticks: Int) -> Text {
  minutes = ticks * (tick / 1m)
  if ticks % 2 == 0 { return "{minutes}m" }
  days = if minutes < 24 * 60 { "" } else { "{minutes / (24 * 60)}d" }
  "{days}{minutes / 60 % 24}h{minutes % 60}m"
}

pub fn measure_text(dimension: Int, steps: Int) -> Text {
  "{usual_size[dimension]}.{steps.zero_pad(3)}"
}

fn size_pairs(bulk: Bulk) -> List<Text> {
  keys = ["length", "width", "height", "weight"]
  List.filled_by(4, i => "{keys[i]}={measure_text(i, bulk[i])}")
}

// The pairs may come in any order, and a comment may follow them.
fn line(edit rng: random.Rng, words: Str, take pairs: List<Text>) -> Text {
  rng.shuffle(edit pairs)
  ending = ["\n", "\n", "\r\n", "\n\n", " # until=later\n"][rng.below(5)]
  "{words} {pairs.join(" ")}{ending}"
}

fn names(prefix: Str, numbers: [Int]) -> Text { numbers.map(n => "{prefix}{n}").join(",") }

pub fn plan_text(world: World) -> Text {
  var rng = random.new(u64(world.now)), text = ""
  for i, bay in world.bays {
    if i > 0 {
      text += "leg leg{i - 1} drive={duration_text(world.drives[i - 1])} {hours_pair(world.leg_hours[i - 1])}\n"
    }

    text += if bay == 0 {
      "place place{i}\n"
    } else {
      "place place{i} bay={measure_text(0, bay)}\n"
    }
  }

  for i in world.listing {
    paper = world.papers[i]
    var pairs: List<Text> = [
      "legs={names("leg", paper.legs)}",
      "lifetime={duration_text(paper.lifetime)}",
      "lead={duration_text(paper.lead)}",
      hours_pair(paper.hours),
    ]
    if not paper.needs.is_empty() { pairs.push("needs={names("paper", paper.needs)}") }
    text += line(edit rng, "{paper.kind.name} paper{i}", pairs)
  }

  text
}

pub fn log_text(world: World) -> Text {
  var rng = random.new(u64(world.now)), text = ""
  for (at, step) in world.log {
    (words, pairs) = entry_parts(step)
    text += line(edit rng, "{time_text(at)} {words}", pairs)
  }

  text
}

fn entry_parts(step: Step) -> (Text, List<Text>) {
  match step {
    :approve(paper, from, until, limit, hours) => {
      var pairs: List<Text> = [hours_pair(hours)]
      if limit is some(bulk) { pairs.append(size_pairs(bulk)) }
      if from is some(time) { pairs.push("from={time_text(time)}") }
      if until is some(time) { pairs.push("until={time_text(time)}") }
      ("approve paper{paper}", pairs)
    }
    :trailer(bulk) => ("trailer", size_pairs(bulk))
    :roadworks(w) =>
      ("roadworks leg{w.leg}", ["from={time_text(w.from)}", "until={time_text(w.until)}"])
    :delay(until) => ("delay", ["until={time_text(until)}"])
    :reached(place) => ("reached place{place}", [])
  }
}
