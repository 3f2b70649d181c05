As of 2027-03-10T07:00 the convoy is at roundabout, which is NOT a safe stopping place for it.
It is 78 m long, 4.2 m wide and 4.6 m high, and weighs 62 t.

Cleared as far as quarry-yard, leaving 2027-03-10T07:00 and arriving 2027-03-10T10:30.
  2027-03-10T07:00  bypass        roundabout to truck-stop
  2027-03-10T09:00  river-bridge  truck-stop to quarry-yard

Still good:
  lowland-survey
  lowland-permit
  bridge-notice

Renewals, in order:
  1.  moor-survey    out of date after the roadworks on moor-road
  2.  moor-permit    doesn't cover the convoy's dimensions
  3.  police-escort  doesn't cover the convoy's dimensions

Forecast, not cleared: leave quarry-yard 2027-03-18T17:00, reach windy-rigg 2027-03-18T20:00.
  2027-03-11T17:00  order moor-survey      valid from 2027-03-13T17:00
  2027-03-13T17:00  apply for moor-permit  valid from 2027-03-18T17:00
  2027-03-17T17:00  book police-escort     valid from 2027-03-18T17:00
