// Which approvals the command counts.
import server/scenarios
import ./main {
  county_road, midnight_trailer, one_leg, one_road, printed, run_on, size, tall_size, tall_trailer,
  trailer,
}

const survey = "survey road-survey legs=road lifetime=30d lead=2d"
const permit = "permit road-permit legs=road lifetime=28d lead=5d needs=road-survey"

test "a survey that's logged late doesn't cover a trailer that was fitted since" with scenarios {
  log = """
    2027-03-05T08:00 trailer length=80 width=4 height=5 weight=60
    2027-03-06T08:00 approve road-survey from=2027-03-02T08:00
    """
  ran = run_on([one_road, survey], [tall_trailer, log])
  expect ran == printed("""
    As of 2027-03-06T08:00 the convoy is at port.
    It is 80 m long, 4 m wide and 5 m high, and weighs 60 t.

    Not cleared to leave port.

    Renewals, in order:
      1.  road-survey  doesn't cover the convoy's dimensions

    Forecast, not cleared: leave port 2027-03-08T08:00, reach site 2027-03-08T10:00.
      2027-03-06T08:00  order road-survey  valid from 2027-03-08T08:00
    """)
}

test "a survey from before the log begins covers the first trailer" with scenarios {
  log = """
    2027-03-02T08:00 trailer length=60 width=4 height=5 weight=60
    2027-03-03T08:00 approve road-survey from=2027-02-20T08:00
    2027-03-04T08:00 trailer {tall_size}
    """
  ran = run_on([one_road, survey], [tall_trailer, log])
  expect ran == printed("""
    As of 2027-03-04T08:00 the convoy is at port.
    It is 70 m long, 4 m wide and 5 m high, and weighs 60 t.

    Cleared all the way to site, leaving 2027-03-04T08:00 and arriving 2027-03-04T10:00.
      2027-03-04T08:00  road  port to site

    Still good:
      road-survey
    """)
}

test "a permit that's logged late doesn't rest on a survey made since" with scenarios {
  log = """
    2027-03-01T09:00 approve road-survey
    2027-03-03T08:00 roadworks road from=2027-03-04T08:00 until=2027-03-06T08:00
    2027-03-08T08:00 approve road-survey
    2027-03-08T09:00 approve road-permit {tall_size} from=2027-03-02T08:00
    """
  ran = run_on([one_road, survey, permit], [tall_trailer, log])
  expect ran == printed("""
    As of 2027-03-08T09:00 the convoy is at port.
    It is 70 m long, 4 m wide and 5 m high, and weighs 60 t.

    Not cleared to leave port.

    Still good:
      road-survey

    Renewals, in order:
      1.  road-permit  has no valid road-survey behind it for road

    Forecast, not cleared: leave port 2027-03-13T09:00, reach site 2027-03-13T11:00.
      2027-03-08T09:00  apply for road-permit  valid from 2027-03-13T09:00
    """)
}

test "a trailer, its survey and its permit may all date from one minute" with scenarios {
  log = """
    2027-03-05T08:00 trailer length=80 width=4 height=5 weight=60
    2027-03-06T08:00 approve road-survey from=2027-03-05T08:00 #report#17
    2027-03-06T09:00 approve road-permit length=80 width=4 height=5 weight=60 from=2027-03-05T08:00
    """
  ran = run_on([one_road, survey, permit], [tall_trailer, log])
  expect ran == printed("""
    As of 2027-03-06T09:00 the convoy is at port.
    It is 80 m long, 4 m wide and 5 m high, and weighs 60 t.

    Cleared all the way to site, leaving 2027-03-06T09:00 and arriving 2027-03-06T11:00.
      2027-03-06T09:00  road  port to site

    Still good:
      road-survey
      road-permit
    """)
}

test "a tighter approval doesn't replace the old one" with scenarios {
  log = """
    2027-03-01T08:00 approve county {size}
    2027-03-02T08:00 approve county length=60 width=4 height=4 weight=60 hours=22:00-05:00
    """
  ran = run_on([county_road()], [trailer, log])
  expect ran == printed("""
    As of 2027-03-02T08:00 the convoy is at a.
    It is 70 m long, 4 m wide and 4 m high, and weighs 60 t.

    Cleared all the way to b, leaving 2027-03-02T08:00 and arriving 2027-03-02T10:00.
      2027-03-02T08:00  l1  a to b

    Still good:
      county
    """)
}

test "a convoy isn't cleared on the first of two prerequisites" with scenarios {
  rest = """
    leg b drive=1h
    place z bay=80
    notice police legs=a lifetime=9d lead=0m needs=road,bridge
    survey road legs=a lifetime=9d lead=1d
    survey bridge legs=b lifetime=9d lead=1d
    """
  log = "2027-03-01T00:00 approve road\n2027-03-01T00:00 approve police"
  ran = run_on([one_leg, rest], [midnight_trailer, log], "plan log --replay")
  expect ran.stdout.contains("""
    2027-03-01T00:00 approve police
      Not cleared to leave x.
      Needs bridge, police.
    """)
}

test "a convoy isn't cleared on a notice that ends before it leaves the leg" with scenarios {
  (until, verdict) =
    each(("01:00", "Cleared all the way to y"), ("00:59", "Not cleared to leave x."))
  log = "2027-03-01T00:00 approve n until=2027-03-01T{until}"
  ran = run_on([one_leg, "notice n legs=a lifetime=9d lead=0m"], [midnight_trailer, log])
  expect ran.stdout.contains(verdict)
}
