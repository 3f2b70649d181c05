import ./fixtures { sample_plan }
import ./model_text { plan_text, writable_world }

test "a plan is read with its comments, blank lines and keys in any order" {
  read = parse("""
    # The sample route
    place port bay=100
    leg a drive=2h
    place junction  # No room here.
    leg b drive=120m
    place layby bay=70.0
    leg c drive=1h60m
    place yard bay=90
    leg d drive=2h
    place site bay=100

    survey survey legs=a,b,c,d lifetime=8d8h lead=10h
    permit permit needs=survey lead=20h lifetime=100h legs=a,b,c,d
    escort escort legs=c,d lifetime=12h lead=5h needs=permit
    notice notice legs=d lifetime=50h lead=3h needs=permit
    """)
  sample = sample_plan()
  expect read.route.places == sample.route.places and read.route.legs == sample.route.legs
  expect read.clearances == sample.clearances
}

test "a random plan is read just as it was written" {
  has_hours = each(false, true)
  var with_several_needs = 0
  for seed in 0..2000 {
    world = writable_world(u64(seed), has_hours)
    (read, written) = (parse(plan_text(world)), world.plan())
    expect read.route.places == written.route.places and read.route.legs == written.route.legs
    expect read.clearances == written.clearances
    if world.papers.any(paper => paper.needs.size > 2) { with_several_needs += 1 }
  }

  expect with_several_needs > 100
}

const smallest = "place x\nleg a drive=1h\nplace y\npermit p legs=a lifetime=1d lead=0m\n"

expect parse("\u{feff}" + smallest.replace("\n", "\r\n")).clearances.size == 1

fn mistake(text: Str) -> Text {
  _ = parse(text) catch bad { return "{bad.line else 0}: {bad.message}" }
  "none"
}

test "a mistake in a line is reported with its number" {
  (line, message) = each(
    ("place z", "expected a leg before this place"),
    ("road b", "expected place, leg, survey, permit, escort or notice"),
    ("leg drive=1h", "expected a name"),
    ("leg b", "drive= is missing"),
    ("leg b c drive=1h", "didn't expect 'c'"),
    ("leg b drive=1h drive=2h", "drive= is given twice"),
    ("leg b drive=0m", "drive= should be at least a minute"),
    ("leg b drive=90s", "drive= should be a time in whole minutes, such as 45m, 2h30m or 10d"),
    ("leg b drive=-1h", "drive= should be a time in whole minutes, such as 45m, 2h30m or 10d"),
    ("leg \u{1b}b drive=1h", "there's a control character in the line"),
    (
      "leg b drive=1h hours=",
      "hours= should be windows such as mon-fri/22:00-05:00,sun/06:00-10:00",
    ),
    (
      "survey s legs=a lifetime=1d lead=1d hours=00:00-24:00",
      "only a permit or an escort can have hours",
    ),
    (
      "notice n legs=a lifetime=1d lead=1d hours=09:00-10:00",
      "only a permit or an escort can have hours",
    ),
    ("escort e legs=a, lifetime=1d lead=1d", "legs= should be names with commas between them"),
    ("escort e legs=a lifetime=1d lead=1d need=p", "didn't expect need="),
    ("escort e legs=a lifetime=1d lead=1d needs=p needs=q", "needs= is given twice"),
    ("escort e legs=a lifetime=1d lead=1d needs=p q", "didn't expect 'q'"),
    (
      "escort e legs=a lifetime=1d lead=1d needs=",
      "needs= should be names with commas between them",
    ),
  )
  expect mistake(smallest + line) == "5: {message}"
}

test "a bay's length is never rounded" {
  length = each("0", "-1", "70.0001", "70m", "99999999999999999999")
  expect mistake("place x bay={length}")
    == "1: bay= should be a number above 0, with at most three decimal places"
}

test "lines that don't fit together are reported by name" {
  expect mistake("") == "0: the route has no legs"
  expect mistake("leg a drive=1h") == "1: expected a place before this leg"
  expect mistake(smallest + "leg b drive=1h") == "0: the route has to end at a place"
  expect mistake(smallest + "leg b drive=1h\nplace z") == "0: no clearance is listed for b"
  expect mistake(smallest + "survey s legs=a lifetime=1d lead=1d needs=s")
    == "0: prerequisites go in a circle: s needs s"
  expect mistake(smallest + "leg b drive=1h\nplace x") == "0: two places are called x"
  expect mistake(smallest + "leg a drive=1h\nplace z") == "0: two legs are called a"
  expect mistake(smallest + "survey p legs=a lifetime=1d lead=1d")
    == "0: two clearances are called p"
}

test "a misspelled name is refused wherever it is in a list" {
  survey = "survey s lifetime=1d lead=1d"
  expect mistake(smallest + "{survey} legs={each("a,z", "z,a")}")
    == "0: s is for z, which isn't a leg"
  expect mistake(smallest + "{survey} legs=a needs={each("p,z", "z,p")}")
    == "0: s needs z, which isn't a clearance"
}
