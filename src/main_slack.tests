// The line that --slack adds.
import server/scenarios
import ./main {
  county_road, dock_escort, midnight_trailer, one_leg, one_road, printed, run_on, size, tall_size,
  tall_trailer, trailer, via_yard,
}

const slack = "plan log --slack"
const road_permit = "permit road-permit legs=road lifetime=28d lead=5d"

const via_roundabout = """
  place port bay=100
  leg dock-road drive=1h
  place roundabout
  leg town drive=2h
  place site bay=100
  """

fn police_on(legs: Str) -> Text { "escort police legs={legs} lifetime=12h lead=1d" }

test "--slack gives the last departure that finishes as the escort runs out" with scenarios {
  log = """
    2027-03-01T08:00 approve road-permit {tall_size}
    2027-03-01T08:00 approve police
    """
  ran = run_on([one_road, road_permit, police_on("road")], [tall_trailer, log], slack)
  expect ran == printed("""
    As of 2027-03-01T08:00 the convoy is at port.
    It is 70 m long, 4 m wide and 5 m high, and weighs 60 t.

    Cleared all the way to site, leaving 2027-03-01T08:00 and arriving 2027-03-01T10:00.
      2027-03-01T08:00  road  port to site
    Cleared to leave at any time up to 2027-03-01T18:00.

    Still good:
      road-permit
      police
    """)
}

test "--slack goes by a prerequisite that runs out before its permit" with scenarios {
  survey = "survey route-survey legs=dock-road lifetime=2d lead=1d"
  permit = "permit town-permit legs=town lifetime=28d lead=5d needs=route-survey"
  log = """
    2027-03-01T08:00 approve route-survey from=2027-02-28T06:30
    2027-03-01T08:00 approve town-permit {tall_size}
    """
  ran = run_on([via_roundabout, survey, permit], [tall_trailer, log], slack)
  expect ran == printed("""
    As of 2027-03-01T08:00 the convoy is at port.
    It is 70 m long, 4 m wide and 5 m high, and weighs 60 t.

    Cleared all the way to site, leaving 2027-03-01T08:00 and arriving 2027-03-01T11:00.
      2027-03-01T08:00  dock-road  port to roundabout
      2027-03-01T09:00  town       roundabout to site
    Cleared to leave at any time up to 2027-03-02T03:30.

    Still good:
      route-survey
      town-permit
    """)
}

test "--slack goes by the longest of the approvals that are valid for the drive as shown"
    with scenarios {
  log = """
    2027-03-01T08:00 approve road-permit {tall_size} until=2027-03-01T16:00
    2027-03-01T08:00 approve road-permit {tall_size} until=2027-03-01T12:00
    2027-03-01T08:00 approve road-permit length=69 width=4 height=5 weight=60
    2027-03-01T08:00 approve road-permit {tall_size} from=2027-03-01T13:00
    """
  ran = run_on([one_road, road_permit], [tall_trailer, log], slack)
  expect ran == printed("""
    As of 2027-03-01T08:00 the convoy is at port.
    It is 70 m long, 4 m wide and 5 m high, and weighs 60 t.

    Cleared all the way to site, leaving 2027-03-01T08:00 and arriving 2027-03-01T10:00.
      2027-03-01T08:00  road  port to site
    Cleared to leave at any time up to 2027-03-01T14:00.

    Still good:
      road-permit
    """)
}

test "--slack lets a wait soak up a late start" with scenarios {
  log = """
    2027-03-01T08:00 approve dock-escort
    2027-03-01T08:00 approve police from=2027-03-01T15:00 until=2027-03-01T17:45
    """
  ran = run_on([via_yard(), dock_escort, police_on("town")], [tall_trailer, log], slack)
  expect ran == printed("""
    As of 2027-03-01T08:00 the convoy is at port.
    It is 70 m long, 4 m wide and 5 m high, and weighs 60 t.

    Cleared all the way to site, leaving 2027-03-01T08:00 and arriving 2027-03-01T17:00.
      2027-03-01T08:00  dock-road  port to yard
      2027-03-01T09:00  wait       at yard until 2027-03-01T15:00
      2027-03-01T15:00  town       yard to site
    Cleared to leave at any time up to 2027-03-01T14:45.

    Still good:
      dock-escort
      police
    """)
}

test "--slack only counts the cleared legs" with scenarios {
  log = """
    2027-03-01T08:00 approve dock-escort
    2027-03-01T08:00 approve police until=2027-03-01T10:00
    """
  ran = run_on([via_yard(), dock_escort, police_on("town")], [tall_trailer, log], slack)
  expect ran == printed("""
    As of 2027-03-01T08:00 the convoy is at port.
    It is 70 m long, 4 m wide and 5 m high, and weighs 60 t.

    Cleared as far as yard, leaving 2027-03-01T08:00 and arriving 2027-03-01T09:00.
      2027-03-01T08:00  dock-road  port to yard
    Cleared to leave at any time up to 2027-03-01T19:00.

    Still good:
      dock-escort

    Renewals, in order:
      1.  police  runs out at 2027-03-01T10:00, too soon for town

    Forecast, not cleared: leave yard 2027-03-02T08:00, reach site 2027-03-02T10:00.
      2027-03-01T08:00  book police  valid from 2027-03-02T08:00
    """)
}

test "--slack ends when the drive would meet roadworks" with scenarios {
  log = """
    2027-03-01T08:00 approve county {size}
    2027-03-01T08:00 roadworks l1 from=2027-03-01T12:30 until=2027-03-01T13:00
    """
  ran = run_on([county_road()], [trailer, log], slack)
  expect ran == printed("""
    As of 2027-03-01T08:00 the convoy is at a.
    It is 70 m long, 4 m wide and 4 m high, and weighs 60 t.

    Cleared all the way to b, leaving 2027-03-01T08:00 and arriving 2027-03-01T10:00.
      2027-03-01T08:00  l1  a to b
    Cleared to leave at any time up to 2027-03-01T10:30.

    Still good:
      county
    """)
}

test "--slack stops short of roadworks and closed hours, though the escort lasts longer"
    with scenarios {
  (leg_hours, escort_hours, entry) = each(
    ("", "", "2027-03-01T00:00 roadworks a from=2027-03-01T05:00 until=2027-03-01T05:01"),
    ("hours=22:00-05:00", "", ""),
    ("", "hours=22:00-05:00", ""),
  )
  road = one_leg.replace("drive=1h", "drive=1h {leg_hours}")
  escort = "escort e legs=a lifetime=9d lead=0m {escort_hours}"
  ran = run_on([road, escort], [midnight_trailer, "2027-03-01T00:00 approve e", entry], slack)
  expect ran.stdout.contains("  a  x to y\nCleared to leave at any time up to 2027-03-01T04:00.\n")
}

test "--slack gives the first time too if the road isn't open yet" with scenarios {
  log = "2027-03-01T08:47 approve county {size}"
  ran = run_on([county_road("drive=1h13m hours=mon-fri/22:00-05:00")], [trailer, log], slack)
  expect ran == printed("""
    As of 2027-03-01T08:47 the convoy is at a.
    It is 70 m long, 4 m wide and 4 m high, and weighs 60 t.

    Cleared all the way to b, leaving 2027-03-01T22:00 and arriving 2027-03-01T23:13.
      2027-03-01T22:00  l1  a to b
    Cleared to leave at any time from 2027-03-01T22:00 up to 2027-03-02T03:47.

    Still good:
      county
    """)
}

test "--slack gives both times after a delay, even if they're the same" with scenarios {
  road = "place a bay=100\nleg l1 drive=2h\nplace b bay=100"
  log = """
    2027-03-01T08:00 approve police
    2027-03-01T08:00 delay until=2027-03-01T18:00
    """
  ran = run_on([road, police_on("l1")], [trailer, log], slack)
  expect ran == printed("""
    As of 2027-03-01T08:00 the convoy is at a.
    It is 70 m long, 4 m wide and 4 m high, and weighs 60 t.

    Cleared all the way to b, leaving 2027-03-01T18:00 and arriving 2027-03-01T20:00.
      2027-03-01T18:00  l1  a to b
    Cleared to leave at any time from 2027-03-01T18:00 up to 2027-03-01T18:00.

    Still good:
      police
    """)
}

test "with no time to spare --slack gives the departure, and only in --replay's final report"
    with scenarios {
  log = "2027-03-01T08:00 approve police"
  command = "plan log --at 2027-03-01T18:00 --replay --slack"
  ran = run_on([one_road, police_on("road")], [tall_trailer, log], command)
  expect ran == printed("""
    2027-03-01T08:00 trailer length=70 width=4 height=5 weight=60
      Not cleared to leave port.
      Needs police.

    2027-03-01T08:00 approve police
      Cleared all the way to site, leaving 2027-03-01T08:00 and arriving 2027-03-01T10:00.

    As of 2027-03-01T18:00 the convoy is at port.
    It is 70 m long, 4 m wide and 5 m high, and weighs 60 t.

    Cleared all the way to site, leaving 2027-03-01T18:00 and arriving 2027-03-01T20:00.
      2027-03-01T18:00  road  port to site
    Cleared to leave at any time up to 2027-03-01T18:00.

    Still good:
      police
    """)
}

test "--slack adds nothing where the convoy doesn't fit" with scenarios {
  log = """
    2027-03-01T08:00 approve police
    2027-03-01T09:00 reached roundabout
    """
  ran = run_on([via_roundabout, police_on("dock-road,town")], [tall_trailer, log], slack)
  expect ran == printed("""
    As of 2027-03-01T09:00 the convoy is at roundabout, which is NOT a safe stopping place for it.
    It is 70 m long, 4 m wide and 5 m high, and weighs 60 t.

    Cleared all the way to site, leaving 2027-03-01T09:00 and arriving 2027-03-01T11:00.
      2027-03-01T09:00  town  roundabout to site

    Still good:
      police
    """)
}

test "--slack adds nothing if the convoy isn't cleared" with scenarios {
  log = """
    2027-03-01T08:00 approve police
    2027-03-01T08:00 delay until=2027-03-01T18:01
    """
  ran = run_on([one_road, police_on("road")], [tall_trailer, log], slack)
  expect ran == printed("""
    As of 2027-03-01T08:00 the convoy is at port.
    It is 70 m long, 4 m wide and 5 m high, and weighs 60 t.

    Not cleared to leave port.

    Renewals, in order:
      1.  police  runs out at 2027-03-01T20:00, too soon for road

    Forecast, not cleared: leave port 2027-03-02T08:00, reach site 2027-03-02T10:00.
      2027-03-01T08:00  book police  valid from 2027-03-02T08:00
    """)
}
