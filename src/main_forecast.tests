// The forecast that the command prints: what it applies for, which runs it joins, and where it
// ends.
import server/scenarios
import ./main {
  county_road, example_log, example_plan, midnight_trailer, one_leg, printed, run_on, size,
  tall_trailer, trailer,
}

const three_nights = """
  place a bay=100
  leg l1 drive=4h hours=22:00-05:00
  place b bay=100
  leg l2 drive=4h hours=22:00-05:00
  place c bay=100
  leg l3 drive=4h hours=22:00-05:00
  place d bay=100
  """

test "a permit that's behind the convoy doesn't bring a survey forward" with scenarios {
  paperwork = """
    survey road legs=dock,l1,l2,l3 lifetime=14d lead=1d
    permit harbour legs=dock lifetime=30d lead=13d needs=road
    """
  log = """
    2027-03-01T08:00 approve road
    2027-03-01T08:00 approve harbour {size}
    2027-03-01T09:00 reached a
    2027-03-01T09:00 delay until=2027-04-01T22:00
    """
  ran = run_on(["place port bay=100", "leg dock drive=1h", three_nights, paperwork], [trailer, log])
  expect ran == printed("""
    As of 2027-03-01T09:00 the convoy is at a.
    It is 70 m long, 4 m wide and 4 m high, and weighs 60 t.

    Not cleared to leave a.

    Renewals, in order:
      1.  road  runs out at 2027-03-15T08:00, too soon for l1

    Forecast, not cleared: leave a 2027-04-01T22:00, reach b 2027-04-02T02:00.
      2027-03-31T22:00  order road  valid from 2027-04-01T22:00
    Forecast, not cleared: leave b 2027-04-02T22:00, reach c 2027-04-03T02:00.
    Forecast, not cleared: leave c 2027-04-03T22:00, reach d 2027-04-04T02:00.
    """)
}

test "the last night's survey does for all three, and is listed under the first" with scenarios {
  paperwork = """
    survey road legs=l1,l2,l3 lifetime=14d lead=1d
    permit town legs=l3 lifetime=30d lead=13d needs=road
    """
  log = "2027-03-01T09:00 delay until=2027-04-01T22:00"
  ran = run_on([three_nights, paperwork], [trailer, log])
  expect ran == printed("""
    As of 2027-03-01T09:00 the convoy is at a.
    It is 70 m long, 4 m wide and 4 m high, and weighs 60 t.

    Not cleared to leave a.

    Renewals, in order:
      1.  road  not approved yet, and needed for l1
      2.  town  not approved yet, and needed for l3

    Forecast, not cleared: leave a 2027-04-01T22:00, reach b 2027-04-02T02:00.
      2027-03-20T22:00  order road  valid from 2027-03-21T22:00
    Forecast, not cleared: leave b 2027-04-02T22:00, reach c 2027-04-03T02:00.
    Forecast, not cleared: leave c 2027-04-03T22:00, reach d 2027-04-04T02:00.
      2027-03-21T22:00  apply for town  valid from 2027-04-03T22:00
    """)
}

test "a run still waits for a permit that has been left out" with scenarios {
  paperwork = """
    survey road legs=l1,l2,l3 lifetime=90d lead=1d
    permit county legs=l1,l2,l3 lifetime=30d lead=10d needs=road
    """
  log = "2027-03-01T08:00 roadworks l2 from=2027-03-01T08:00 until=2027-03-09T08:00"
  ran = run_on([three_nights, paperwork], [trailer, log])
  expect ran == printed("""
    As of 2027-03-01T08:00 the convoy is at a.
    It is 70 m long, 4 m wide and 4 m high, and weighs 60 t.

    Not cleared to leave a.

    Renewals, in order:
      1.  road    not approved yet, and needed for l1
      2.  county  not approved yet, and needed for l1

    Forecast, not cleared: leave a 2027-03-12T22:00, reach b 2027-03-13T02:00.
      2027-03-01T22:00  order road        valid from 2027-03-02T22:00
      2027-03-02T22:00  apply for county  valid from 2027-03-12T22:00
    Forecast, not cleared: leave b 2027-03-19T22:00, reach c 2027-03-20T02:00.
      2027-03-08T22:00  order road  valid from 2027-03-09T22:00
    Forecast, not cleared: leave c 2027-03-20T22:00, reach d 2027-03-21T02:00.
    """)
}

test "a notice that rests on both nights' bookings is given once" with scenarios {
  road = """
    place a bay=100
    leg l1 drive=4h hours=22:00-05:00
    place b bay=100
    leg l2 drive=4h hours=22:00-05:00
    place c bay=100
    escort police legs=l1,l2 lifetime=12h lead=1d
    notice council legs=l1,l2 lifetime=14d lead=2d needs=police
    """
  ran = run_on([road], [trailer])
  expect ran == printed("""
    As of 2027-03-01T08:00 the convoy is at a.
    It is 70 m long, 4 m wide and 4 m high, and weighs 60 t.

    Not cleared to leave a.

    Renewals, in order:
      1.  police   not approved yet, and needed for l1
      2.  council  not approved yet, and needed for l1

    Forecast, not cleared: leave a 2027-03-04T22:00, reach b 2027-03-05T02:00.
      2027-03-01T08:00  book police   valid from 2027-03-04T22:00
      2027-03-02T08:00  give council  valid from 2027-03-04T22:00
    Forecast, not cleared: leave b 2027-03-05T22:00, reach c 2027-03-06T02:00.
      2027-03-01T08:00  book police  valid from 2027-03-05T22:00
    """)
}

test "runs aren't joined to save a booking if a later run would lose more, or couldn't be made"
    with scenarios {
  // A join would outlast the bridge's survey. A new one of 14 days couldn't last for its permit.
  lifetime = each("90d", "14d")
  road = """
    place a bay=100
    leg l1 drive=6h
    place b bay=100
    leg l2 drive=1h
    place c bay=100
    leg l3 drive=1h
    place d bay=100
    escort police legs=l1,l2 lifetime=12h lead=1d
    permit county legs=l2 lifetime=30d lead=5d
    survey bridge legs=l3 lifetime={lifetime} lead=10d
    permit crossing legs=l3 lifetime=30d lead=20d needs=bridge
    """
  log = """
    2027-03-01T08:00 approve bridge until=2027-03-06T12:00
    2027-03-01T08:00 approve crossing {size}
    """
  ran = run_on([road], [trailer, log])
  expect ran == printed("""
    As of 2027-03-01T08:00 the convoy is at a.
    It is 70 m long, 4 m wide and 4 m high, and weighs 60 t.

    Not cleared to leave a.

    Still good:
      bridge
      crossing

    Renewals, in order:
      1.  police  not approved yet, and needed for l1
      2.  county  not approved yet, and needed for l2

    Forecast, not cleared: leave a 2027-03-02T08:00, reach b 2027-03-02T14:00.
      2027-03-01T08:00  book police  valid from 2027-03-02T08:00
    Forecast, not cleared: leave b 2027-03-06T08:00, reach c 2027-03-06T09:00.
      2027-03-01T08:00  book police       valid from 2027-03-06T08:00
      2027-03-01T08:00  apply for county  valid from 2027-03-06T08:00
    Forecast, not cleared: leave c 2027-03-06T09:00, reach d 2027-03-06T10:00.
    """)
}

test "two runs that book one escort are joined, though the second is itself a join" with scenarios {
  road = """
    place a bay=100
    leg l1 drive=1h
    place b bay=100
    leg l2 drive=1h
    place c bay=100
    leg l3 drive=1h
    place d bay=100
    escort police legs=l1,l3 lifetime=12h lead=1d
    escort pilot legs=l2,l3 lifetime=12h lead=2d
    permit county legs=l3 lifetime=30d lead=5d
    """
  ran = run_on([road], [trailer])
  expect ran == printed("""
    As of 2027-03-01T08:00 the convoy is at a.
    It is 70 m long, 4 m wide and 4 m high, and weighs 60 t.

    Not cleared to leave a.

    Renewals, in order:
      1.  police  not approved yet, and needed for l1
      2.  pilot   not approved yet, and needed for l2
      3.  county  not approved yet, and needed for l3

    Forecast, not cleared: leave a 2027-03-06T08:00, reach d 2027-03-06T11:00.
      2027-03-01T08:00  book police       valid from 2027-03-06T08:00
      2027-03-01T08:00  book pilot        valid from 2027-03-06T09:00
      2027-03-01T08:00  apply for county  valid from 2027-03-06T10:00
    """)
}

test "a survey that can't last until its permit comes isn't called still good" with scenarios {
  road = """
    place port bay=100
    leg dock-road drive=1h
    place yard bay=100
    leg road drive=2h
    place site bay=100
    escort dock-escort legs=dock-road lifetime=12h lead=1h
    survey road-survey legs=road lifetime=4d lead=1d
    permit road-permit legs=road lifetime=28d lead=5d needs=road-survey
    """
  log = """
    2027-03-01T09:00 approve dock-escort
    2027-03-01T09:00 approve road-survey
    """
  ran = run_on([road], [tall_trailer, log])
  expect ran == printed("""
    As of 2027-03-01T09:00 the convoy is at port.
    It is 70 m long, 4 m wide and 5 m high, and weighs 60 t.

    Cleared as far as yard, leaving 2027-03-01T09:00 and arriving 2027-03-01T10:00.
      2027-03-01T09:00  dock-road  port to yard

    Still good:
      dock-escort

    Not certain, since it's needed past the forecast:
      road-survey

    Renewals, in order:
      1.  road-permit  not approved yet, and needed for road

    There is no forecast past yard: a new road-survey would run out before the next stop.
    Paperwork past there is judged as if the convoy drove straight on.
    """)
}

test "the forecast ends where one run would need two bookings" with scenarios {
  road = """
    place a bay=100
    leg l1 drive=5h
    place b
    leg l2 drive=5h
    place c bay=100
    escort police legs=l1,l2 lifetime=8h lead=1d
    """
  ran = run_on([road], [trailer])
  expect ran == printed("""
    As of 2027-03-01T08:00 the convoy is at a.
    It is 70 m long, 4 m wide and 4 m high, and weighs 60 t.

    Not cleared to leave a.

    Renewals, in order:
      1.  police  not approved yet, and needed for l1

    There is no forecast past a: a new police would run out before the next stop.
    Paperwork past there is judged as if the convoy drove straight on.
    """)
}

test "a bay that's a millimetre short ends the forecast" with scenarios {
  log = "2027-03-01T08:00 approve county {size} from=2027-03-05T08:00"
  ran = run_on([county_road(end: "bay=69.999")], [trailer, log])
  expect ran == printed("""
    As of 2027-03-01T08:00 the convoy is at a.
    It is 70 m long, 4 m wide and 4 m high, and weighs 60 t.

    Not cleared to leave a.

    Renewals, in order:
      1.  county  starts at 2027-03-05T08:00, too late for l1

    There is no forecast past a: no stopping place after it is 70 m long.
    Paperwork past there is judged as if the convoy drove straight on.
    """)
}

test "a convoy that fits nowhere is told why there's no forecast" with scenarios {
  longer = "2027-03-10T07:00 trailer length=151 width=4 height=4 weight=60"
  output = run_on([example_plan], [example_log, longer]).stdout
  expect output.contains("\nNot cleared to leave roundabout.\n")
  expect output.contains("no forecast past roundabout: no stopping place after it is 151 m long.")
}

test "paperwork that would run off the calendar ends the forecast" with scenarios {
  times = each("lifetime=3000000d lead=1d", "lifetime=1d lead=3000000d")
  ran = run_on([one_leg, "escort e legs=a {times}"], [midnight_trailer])
  expect ran.stdout.contains("no forecast past x: the paperwork would run past the year 9999.")
}
