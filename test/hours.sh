#!/bin/sh
# Runs the built program on 50 legs with no bay between them, and 200 clearances that last for
# centuries. A search that went through them week by week would never finish.
set -eu

# The last escort works the hours in $1, and the others those in $2.
plan() {
  awk -v last="$1" -v others="$2" 'BEGIN {
    print "place p0 bay=100"
    for (i = 1; i <= 50; i++) {
      terms = " legs=l" i " lifetime=2000000d lead=2d"
      print "leg l" i " drive=10m"
      print "place p" i (i == 50 ? " bay=100" : "")
      print "survey s" i terms
      print "permit m" i terms " needs=s" i
      print "escort e" i terms " needs=m" i " " (i == 50 ? last : others)
      print "notice n" i terms " needs=m" i
    }
  }'
}

# The same for their bookings, each of which starts in a different year.
log() {
  awk -v last="$1" -v others="$2" 'BEGIN {
    at = "2027-03-01T00:00"; size = " length=70 width=4 height=4 weight=60"
    print at " trailer" size
    for (i = 1; i <= 50; i++) {
      print at " approve s" i
      print at " approve m" i size
      print at " approve e" i " from=" (2027 + i) "-03-01T00:00 " (i == 50 ? last : others)
      print at " approve n" i
    }
  }'
}

night=hours=19:00-05:00
day=hours=06:00-18:00

plan "$night" "$day" > route
log "" "" > entries
"$PROGRAM" route entries > out
grep -q '^There is no forecast past p0: the movement hours leave no time' out

# If it's only the bookings that never line up, one new booking is enough.
plan "" "" > route
log "$night" "$day" > entries
"$PROGRAM" route entries > out
grep -q '^Forecast, not cleared: leave p0 2076-03-01T06:00,' out
grep -q '  book e50 ' out
test "$(grep -c '  book ' out)" = 1

# And one booking's own hours can make up for the plan's.
plan "$night" "$day" > route
log "$day" "" > entries
"$PROGRAM" route entries > out
grep -q '^Cleared all the way to p50, leaving 2077-03-01T06:00 ' out

# Night and day bookings that overlap leave no gap, so the time to spare runs to their end.
plan "" "" | sed 's/2000000d/36525d/' > route
{
  log "" "" | grep -v ' approve e'
  for i in $(seq 50); do
    echo "2027-03-01T00:00 approve e$i hours=20:00-14:00"
    echo "2027-03-01T00:00 approve e$i hours=23:00-09:00,13:00-21:00"
  done
} > entries
echo "2027-03-01T00:00 delay until=2027-03-03T00:00" >> entries
"$PROGRAM" route entries --slack > out
grep -q '^Cleared to leave at any time from 2027-03-03T00:00 up to 2127-03-01T15:40\.$' out
