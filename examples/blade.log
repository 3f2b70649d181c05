2027-03-01T09:00 trailer length=72 width=4.2 height=4.6 weight=58
2027-03-01T09:00 delay until=2027-03-10T06:00  # The planned departure.
2027-03-01T10:00 approve lowland-survey length=85 width=5 height=4.9 weight=80
2027-03-02T15:00 approve moor-survey length=80 width=4.5 height=4.9 weight=70
2027-03-06T11:00 approve lowland-permit length=80 width=4.5 height=4.8 weight=65
2027-03-06T12:00 approve bridge-notice length=80 width=4.5 height=4.8 weight=65
2027-03-07T09:00 approve moor-permit length=74 width=4.5 height=4.8 weight=65
2027-03-08T14:00 approve police-escort from=2027-03-10T08:00
2027-03-09T16:00 trailer length=78 width=4.2 height=4.6 weight=62
2027-03-10T06:50 reached roundabout
2027-03-10T07:00 roadworks moor-road from=2027-03-10T09:00 until=2027-03-13T17:00
