// What the command prints when a cleared convoy has to wait, at a bay or where it doesn't fit.
import server/scenarios
import ./main { printed, run_on, tall_trailer }

const past_roundabout = """
  place port bay=100
  leg dock-road drive=1h
  place roundabout
  leg bypass drive=2h
  place truck-stop bay=100
  leg moor-road drive=3h
  place site bay=100
  escort dock-escort legs=dock-road lifetime=12h lead=1h
  escort police legs=bypass,moor-road lifetime=12h lead=1h
  """

test "a wait for an escort gets a row, unless it's before the first leg" with scenarios {
  log = """
    2027-03-01T08:00 approve dock-escort from=2027-03-01T09:00
    2027-03-01T08:00 approve police until=2027-03-01T12:00
    2027-03-01T08:00 approve police from=2027-03-01T12:01
    """
  ran = run_on([past_roundabout], [tall_trailer, log])
  expect ran == printed("""
    As of 2027-03-01T08:00 the convoy is at port.
    It is 70 m long, 4 m wide and 5 m high, and weighs 60 t.

    Cleared all the way to site, leaving 2027-03-01T09:00 and arriving 2027-03-01T15:01.
      2027-03-01T09:00  dock-road  port to roundabout
      2027-03-01T10:00  bypass     roundabout to truck-stop
      2027-03-01T12:00  wait       at truck-stop until 2027-03-01T12:01
      2027-03-01T12:01  moor-road  truck-stop to site

    Still good:
      dock-escort
      police
    """)
}

test "three weeks on a roundabout come with the offer of a sooner way out" with scenarios {
  log = """
    2027-03-01T08:00 approve dock-escort
    2027-03-01T08:00 approve police from=2027-03-22T08:00
    2027-03-01T09:00 reached roundabout
    """
  ran = run_on([past_roundabout], [tall_trailer, log])
  expect ran == printed("""
    As of 2027-03-01T09:00 the convoy is at roundabout, which is NOT a safe stopping place for it.
    It is 70 m long, 4 m wide and 5 m high, and weighs 60 t.

    Cleared all the way to site, leaving 2027-03-22T08:00 and arriving 2027-03-22T13:00.
      2027-03-22T08:00  bypass     roundabout to truck-stop
      2027-03-22T10:00  moor-road  truck-stop to site

    Sooner way out, not cleared: leave roundabout 2027-03-01T10:00, reach truck-stop 2027-03-01T12:00.
      2027-03-01T09:00  book police  valid from 2027-03-01T10:00

    Still good:
      police
    """)
}

test "no way out is offered if a new escort would come no sooner" with scenarios {
  log = """
    2027-03-01T08:00 approve dock-escort
    2027-03-01T08:00 approve police from=2027-03-01T10:00
    2027-03-01T09:00 reached roundabout
    """
  ran = run_on([past_roundabout], [tall_trailer, log])
  expect ran == printed("""
    As of 2027-03-01T09:00 the convoy is at roundabout, which is NOT a safe stopping place for it.
    It is 70 m long, 4 m wide and 5 m high, and weighs 60 t.

    Cleared all the way to site, leaving 2027-03-01T10:00 and arriving 2027-03-01T15:00.
      2027-03-01T10:00  bypass     roundabout to truck-stop
      2027-03-01T12:00  moor-road  truck-stop to site

    Still good:
      police
    """)
}
