#!/bin/sh
# Runs the built program on 50 legs and 200 clearances, most of which are for the whole route. The
# forecast has thousands of applications to try leaving out, and a bay after every leg to halt at.
set -eu

# $1 has each leg's driving time and hours.
plan() {
  awk -v road="$1" 'BEGIN {
    print "place p0 bay=100"
    for (i = 1; i <= 50; i++) {
      print "leg l" i " " road
      print "place p" i " bay=100"
      all = all (i > 1 ? "," : " legs=") "l" i
    }
    for (i = 1; i <= 50; i++) {
      print "survey s" i all " lifetime=200d lead=1d"
      print "permit m" i " legs=l" i " lifetime=30d lead=" i "d needs=s" i
      print "escort e" i all " lifetime=12h lead=1d"
      print "notice n" i all " lifetime=200d lead=2d needs=e" i
    }
  }'
}

echo "2027-03-01T08:00 trailer length=70 width=4 height=4 weight=60" > log

# Each night needs its own bookings, but each notice is given once.
plan "drive=4h hours=22:00-05:00" > route
"$PROGRAM" route log > out
test "$(grep -c '^Forecast' out)" = 50
test "$(grep -c '  book ' out)" = 2500
test "$(grep -c '  give ' out)" = 50

# By day, the runs are joined so that five bookings of each escort cover the 50 hours.
plan "drive=1h" > route
"$PROGRAM" route log > out
grep -q 'reach p50 ' out
test "$(grep -c '  book ' out)" = 250
test "$(grep -c '  give ' out)" = 50
