#!/bin/sh
# Runs the built program on a route far longer than any real one, with four clearances a leg.
set -eu

legs=${LEGS:-500}

# Writes a plan with a bay after every $1 legs.
plan() {
  awk -v legs="$legs" -v gap="$1" 'BEGIN {
    print "place p0 bay=100"
    for (i = 1; i <= legs; i++) {
      print "leg l" i " drive=10m"
      print "place p" i (i % gap == 0 ? " bay=100" : "")
      print "survey s" i " legs=l" i " lifetime=60d lead=3d"
      print "permit m" i " legs=l" i " lifetime=30d lead=5d needs=s" i
      print "escort e" i " legs=l" i " lifetime=20d lead=1d needs=m" i
      print "notice n" i " legs=l" i " lifetime=20d lead=2d needs=m" i
    }
  }'
}

# Everything is approved, and each escort starts at a different time.
awk -v legs="$legs" 'BEGIN {
  at = "2027-03-01T00:00"; size = " length=70 width=4 height=4 weight=60"
  print at " trailer" size
  for (i = 1; i <= legs; i++) {
    print at " approve s" i
    print at " approve m" i size
    printf "%s approve e%d from=2027-03-05T%02d:%02d\n", at, i, i % 23, i % 59
    print at " approve n" i
  }
}' > log

for gap in ${GAPS:-1 50}; do
  plan "$gap" > route
  "$PROGRAM" route log > out
  grep -q "^Cleared all the way to p$legs," out
  "$PROGRAM" route log --slack > slack
  test "$(grep -c '^Cleared to leave at any time from 2027-03-05T..:.. up to ' slack)" = 1
  grep -v '^Cleared to leave' slack | diff out -

  # With no bay at the start, new escorts would get it away sooner.
  sed '1s/ bay=100//' route > stranded
  "$PROGRAM" stranded log > out
  grep -q "^Sooner way out, not cleared: leave p0 .*, reach p$gap " out

  # A year later, all of it has to be redone.
  "$PROGRAM" route log --at 2028-03-01T00:00 > out
  grep -q '^Not cleared to leave p0' out
  test "$(grep -c 'runs out at' out)" = $((4 * legs))
  grep -q "reach p$legs " out
done
