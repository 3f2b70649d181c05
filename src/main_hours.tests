// How the command keeps the convoy to its movement hours.
import server/scenarios
import ./main {
  county_road, dock_escort, printed, run_on, size, tall_size, tall_trailer, trailer, via_yard,
}

test "a convoy that's a minute late for Friday night's window waits for Monday's" with scenarios {
  permit = "permit road-permit legs=dock-road,town lifetime=28d lead=5d"
  log = """
    2027-03-06T02:01 trailer {tall_size}
    2027-03-06T02:01 approve road-permit {tall_size}
    """
  ran = run_on([via_yard("hours=mon-fri/22:00-05:00"), permit], [log])
  expect ran == printed("""
    As of 2027-03-06T02:01 the convoy is at port.
    It is 70 m long, 4 m wide and 5 m high, and weighs 60 t.

    Cleared all the way to site, leaving 2027-03-06T02:01 and arriving 2027-03-09T00:00.
      2027-03-06T02:01  dock-road  port to yard
      2027-03-06T03:01  wait       at yard until 2027-03-08T22:00
      2027-03-08T22:00  town       yard to site

    Still good:
      road-permit
    """)
}

test "days only belong to the window that they're written on" with scenarios {
  log = """
    2027-03-01T08:00 approve county {size}
    2027-03-01T08:00 delay until=2027-03-06T08:00
    """
  ran = run_on([county_road("drive=2h hours=mon-fri/09:00-12:00,13:00-17:00")], [trailer, log])
  expect ran == printed("""
    As of 2027-03-01T08:00 the convoy is at a.
    It is 70 m long, 4 m wide and 4 m high, and weighs 60 t.

    Cleared all the way to b, leaving 2027-03-06T13:00 and arriving 2027-03-06T15:00.
      2027-03-06T13:00  l1  a to b

    Still good:
      county
    """)
}

test "windows join across the week's end, and the convoy holds back until both legs line up"
    with scenarios {
  road = """
    place port bay=100
    leg dock-road drive=1h hours=19:00-23:00
    place roundabout
    leg bypass drive=3h hours=sun/22:30-24:00,mon/00:00-01:30
    place site bay=100
    permit road-permit legs=dock-road,bypass lifetime=28d lead=5d
    """
  log = "2027-03-01T08:00 approve road-permit {tall_size}"
  ran = run_on([road], [tall_trailer, log])
  expect ran == printed("""
    As of 2027-03-01T08:00 the convoy is at port.
    It is 70 m long, 4 m wide and 5 m high, and weighs 60 t.

    Cleared all the way to site, leaving 2027-03-07T21:30 and arriving 2027-03-08T01:30.
      2027-03-07T21:30  dock-road  port to roundabout
      2027-03-07T22:30  bypass     roundabout to site

    Still good:
      road-permit
    """)
}

test "an escort that runs out during the wait is booked for the first window after its lead time"
    with scenarios {
  police = "escort police legs=town lifetime=12h lead=1d"
  log = """
    2027-03-01T08:00 approve dock-escort
    2027-03-01T08:00 approve police
    """
  ran = run_on([via_yard("hours=fri-mon/22:00-05:00"), dock_escort, police], [tall_trailer, log])
  expect ran == printed("""
    As of 2027-03-01T08:00 the convoy is at port.
    It is 70 m long, 4 m wide and 5 m high, and weighs 60 t.

    Cleared as far as yard, leaving 2027-03-01T08:00 and arriving 2027-03-01T09:00.
      2027-03-01T08:00  dock-road  port to yard

    Still good:
      dock-escort

    Renewals, in order:
      1.  police  runs out at 2027-03-01T20:00, too soon for town

    Forecast, not cleared: leave yard 2027-03-05T22:00, reach site 2027-03-06T00:00.
      2027-03-01T08:00  book police  valid from 2027-03-05T22:00
    """)
}

test "an approval's own hours replace the plan's, and don't bind what rests on it" with scenarios {
  road = """
    place port bay=100
    leg town drive=2h
    place yard bay=100
    leg moor-road drive=3h
    place site bay=100
    permit town-permit legs=town lifetime=28d lead=5d hours=22:00-05:00
    escort police legs=moor-road lifetime=7d lead=1d needs=town-permit hours=09:30-16:00
    """
  log = """
    2027-03-01T08:00 approve town-permit {tall_size} hours=20:00-23:00
    2027-03-01T08:00 approve police
    """
  ran = run_on([road], [tall_trailer, log])
  expect ran == printed("""
    As of 2027-03-01T08:00 the convoy is at port.
    It is 70 m long, 4 m wide and 5 m high, and weighs 60 t.

    Cleared all the way to site, leaving 2027-03-01T20:00 and arriving 2027-03-02T12:30.
      2027-03-01T20:00  town       port to yard
      2027-03-01T22:00  wait       at yard until 2027-03-02T09:30
      2027-03-02T09:30  moor-road  yard to site

    Still good:
      town-permit
      police
    """)
}

test "two approvals aren't pieced together for one leg, but what rests on them is still good"
    with scenarios {
  road = """
    place port bay=100
    leg road drive=3h
    place site bay=100
    permit road-permit legs=road lifetime=28d lead=2d hours=22:00-05:00
    escort police legs=road lifetime=7d lead=1d needs=road-permit
    """
  log = """
    2027-03-01T08:00 approve road-permit {tall_size} hours=22:00-24:00
    2027-03-01T08:00 approve road-permit {tall_size} hours=00:00-02:00
    2027-03-01T08:00 approve police
    """
  ran = run_on([road], [tall_trailer, log])
  expect ran == printed("""
    As of 2027-03-01T08:00 the convoy is at port.
    It is 70 m long, 4 m wide and 5 m high, and weighs 60 t.

    Not cleared to leave port.

    Still good:
      police

    Renewals, in order:
      1.  road-permit  doesn't cover the hours of the drive on road

    Forecast, not cleared: leave port 2027-03-03T22:00, reach site 2027-03-04T01:00.
      2027-03-01T08:00  apply for road-permit  valid from 2027-03-03T22:00
    """)
}

test "hours that never line up end the forecast, and are ignored past there" with scenarios {
  road = """
    place port bay=100
    leg dock-road drive=1h
    place yard bay=100
    leg town drive=2h hours=22:00-05:00
    place roundabout
    leg moor-road drive=3h
    place site bay=100
    escort dock-escort legs=dock-road lifetime=12h lead=1h
    permit town-permit legs=town lifetime=3650d lead=5d
    permit moor-permit legs=moor-road lifetime=3650d lead=5d hours=13:00-17:00
    """
  log = """
    2027-03-01T08:00 approve dock-escort
    2027-03-01T08:00 approve town-permit {tall_size}
    2027-03-01T08:00 approve moor-permit {tall_size}
    """
  ran = run_on([road], [tall_trailer, log])
  expect ran == printed("""
    As of 2027-03-01T08:00 the convoy is at port.
    It is 70 m long, 4 m wide and 5 m high, and weighs 60 t.

    Cleared as far as yard, leaving 2027-03-01T08:00 and arriving 2027-03-01T09:00.
      2027-03-01T08:00  dock-road  port to yard

    Still good:
      dock-escort

    Not certain, since it's needed past the forecast:
      town-permit
      moor-permit

    There is no forecast past yard: the movement hours leave no time to reach the next stop.
    Paperwork past there is judged as if the convoy drove straight on.
    """)
}

test "a sooner way out keeps to the leg's hours and those of the new booking" with scenarios {
  road = """
    place port bay=100
    leg dock-road drive=1h
    place roundabout
    leg bypass drive=2h hours=10:30-16:00
    place site bay=100
    escort dock-escort legs=dock-road lifetime=12h lead=1h
    escort police legs=bypass lifetime=7d lead=1h hours=09:00-18:00
    """
  log = """
    2027-03-01T08:00 approve dock-escort
    2027-03-01T08:00 approve police hours=sat/06:00-14:00
    2027-03-01T09:00 reached roundabout
    """
  ran = run_on([road], [tall_trailer, log])
  expect ran == printed("""
    As of 2027-03-01T09:00 the convoy is at roundabout, which is NOT a safe stopping place for it.
    It is 70 m long, 4 m wide and 5 m high, and weighs 60 t.

    Cleared all the way to site, leaving 2027-03-06T10:30 and arriving 2027-03-06T12:30.
      2027-03-06T10:30  bypass  roundabout to site

    Sooner way out, not cleared: leave roundabout 2027-03-01T10:30, reach site 2027-03-01T12:30.
      2027-03-01T09:00  book police  valid from 2027-03-01T10:30

    Still good:
      police
    """)
}
