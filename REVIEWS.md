# Reviews

## 2027-01-08, at ba3cc9e
Two bugs, both of which make the forecast ask for too much. No wrong clearance, wrong `--slack` time or panic was seen in the command.

### What was tried
- 100,000 random journeys through the built command, against a separate hour-by-hour model. Every timetable agreed, and so did all 25,099 `--slack` times. The option changed nothing else, and `--at` its time still cleared the convoy as far. The paperwork of every forecast (66,834) and sooner way out (1,391) was enough for its drives. Leaving out one application at a time found bug 1.
- By hand: `--slack` with waits, roadworks, shifts, `--at` and `--replay`; runs that share paperwork; odd and huge numbers and durations; the years 0000, 1969 and 9999; a byte order mark, CR LF and no-break spaces; pipes, a folder, a doubled log and one cut short; and a caller of the library.
- 3,000 plans of 50 legs and 200 clearances, for speed.

### Bugs
Both start from this log:

    2027-03-01T08:00 trailer length=70 width=4 height=4 weight=60

**1. The forecast asks twice for paperwork that would hold for both runs.**

    place a bay=100
    leg l1 drive=4h hours=22:00-05:00
    place b bay=100
    leg l2 drive=4h hours=22:00-05:00
    place c bay=100
    escort police legs=l1,l2 lifetime=12h lead=1d
    notice council legs=l1,l2 lifetime=14d lead=2d needs=police

The right answer is two bookings and one notice. Both bookings are granted by the minute that the notice is given, so it rests on both, and it lasts 14 days. Rule 6 in NOTES.md says "I'm never told to redo paperwork that would have held". The program says to give the notice twice in the same minute:

    Forecast, not cleared: leave a 2027-03-04T22:00, reach b 2027-03-05T02:00.
      2027-03-01T08:00  book police   valid from 2027-03-04T22:00
      2027-03-02T08:00  give council  valid from 2027-03-04T22:00
    Forecast, not cleared: leave b 2027-03-05T22:00, reach c 2027-03-06T02:00.
      2027-03-01T08:00  book police   valid from 2027-03-05T22:00
      2027-03-02T08:00  give council  valid from 2027-03-05T22:00

Log all but the last row, and the program itself clears the convoy all the way to c, at the same times:

    2027-03-02T08:00 approve police from=2027-03-04T22:00
    2027-03-02T08:00 approve police from=2027-03-05T22:00
    2027-03-02T08:00 approve council from=2027-03-04T22:00

About 5% of the random forecasts had a repeated application that could be left out, among them surveys, permits and escorts.

**2. Two runs that book the same escort aren't joined, though that would save a booking.**

    place a bay=100
    leg l1 drive=1h
    place b bay=100
    leg l2 drive=1h
    place c bay=100
    leg l3 drive=1h
    place d bay=100
    escort police legs=l1,l3 lifetime=12h lead=1d
    escort pilot legs=l2,l3 lifetime=12h lead=2d
    permit county legs=l3 lifetime=30d lead=5d

The right answer is one run with three applications, leaving a at 2027-03-06T08:00 and reaching d at 11:00. NOTES.md says that two runs which apply for the same thing are joined if the hours allow it, it takes fewer applications, and the convoy is kept no longer where it doesn't fit. All of that holds. The program clears that run if its three approvals are logged, and forecasts it if c has no bay. As it is, it gives two runs and four applications:

    Forecast, not cleared: leave a 2027-03-02T08:00, reach b 2027-03-02T09:00.
      2027-03-01T08:00  book police  valid from 2027-03-02T08:00
    Forecast, not cleared: leave b 2027-03-06T08:00, reach d 2027-03-06T10:00.
      2027-03-01T08:00  book police       valid from 2027-03-06T09:00
      2027-03-01T08:00  book pilot        valid from 2027-03-06T08:00
      2027-03-01T08:00  apply for county  valid from 2027-03-06T09:00

### For the owner to decide
Each of these was seen, and could hurt. None is counted as a bug, and some are rules that you've already settled.
1. **The driver's line reads as leave to go now.** On March 1st, with an escort booked from the 5th, it says `Cleared to leave at any time up to 2027-03-05T18:00.` A driver who has only that line could go four days before the escort, or skip a wait. Should it give the first time too?
2. **Using the slack can cost paperwork that's called still good.** One report allows leaving up to March 29th, and just below calls the next leg's permit still good, though it ends on the 4th. Leaving on the 29th means ten days at the next bay for a new one. Should the report warn of that?
3. **A tighter approval doesn't replace the old one.** If a permit is reissued for nights only, or for 60 m, and the old line stays in the log, a 70 m convoy is still cleared at 08:00 with no warning.
4. **Paperwork that's logged late can pass for new.** A survey from before roadworks counts if it's logged after them with no `from`. A permit that was granted on the old survey, but starts later, counts if it's logged below the new one.
5. **A line that loses its end is taken as whole.** A file that stops at `weight=6`, for `weight=60`, is accepted. `approve e #2 from=2027-03-05T08:00` is half comment, and clears the convoy on the 1st.
6. **The library lets an old outlook answer for a changed journey.** Make `view`, record an 80 m trailer, and `view.latest_departure(trip)` still gives a time, for a drive to a 75 m bay. If the trailer outgrows the permit too, it panics. A comment in the code forbids that call, but nothing stops it.
7. **The forecast can end where there is a way through.** Take a 10-day survey, a notice that needs it with a 7-day lead, and a permit that needs the notice with a 5-day lead. The report says that a new survey "would run out before the next stop", but applying for the permit during the notice's lead gets the convoy cleared. It says the same of an 8-hour escort on two 5-hour legs with no bay between, which would need two bookings.
8. **`--slack` can be much shorter than the paperwork allows.** On a 2-hour leg that's shown at 08:00, with escorts for 06:00-12:00 and 09:00-20:00, it gives 10:00 and not 18:00. An hour of roadworks at noon cuts a 28-day permit's slack to 10:00 too. Both err on the safe side, and are open questions in NOTES.md.
9. **Waiting for a late booking can lose a permit.** A convoy in a bay is cleared to leave in three weeks, with its escort, and told to redo a permit that takes 30 days. It isn't told that a new escort takes an hour, and would save the permit.
10. **Contrived plans of 50 legs miss the one-second target even with bays.** 7 of the 3,000 did. The worst took 4 s, and three minutes with `--replay`. It had a bay after every leg, clearances of 20 legs, a 12-hour escort for the whole route, and 100 approvals with hours of their own that start over two years.

## 2027-01-08, second review, at 5c08a0a
Two more bugs, both in the forecast. No wrong clearance or panic was seen. The code hasn't changed since the first review, so its two bugs are still open.

### What was tried
The first review looked hardest at the timetable and `--slack`, so this one looked at how the forecast chooses, at the formats, and at the log of a trip that's under way.
- 30,000 random journeys through the built command, against a separate search of every hour. Each of the 39,067 forecast runs had the right departure and number of applications, given the runs before it. The renewals, the sooner ways out and the early ends agreed too. Logging each whole forecast in time order, with progress, cleared every run on time. Shuffling the plan's clearances changed none of those dates or lists. Changing the lead time of paperwork that's behind the convoy found bug 2.
- About 50,000 journeys through the library, with times to the microsecond, dates before 1970, hours that never open, windows longer than a week, and clearances with no legs. These were only checked for panics and hangs.
- By hand: what a join costs later legs; about 65 spellings of durations, hours, sizes and times; names that are numbers, keywords or not ASCII; a circle of prerequisites; and entries that are logged while the convoy is driving.
- For speed: a chain of 5,000 prerequisites, 1,825 nightly roadworks, and `--replay` on ordinary plans of 50 and 100 legs. The slowest was `--replay` with the roadworks, at about 4 s.

### Bugs
Both logs begin with this line:

    2027-03-01T08:00 trailer length=70 width=4 height=4 weight=60

**1. Joining two runs to save one booking loses good paperwork on a later leg, and 25 days.**

    place a bay=100
    leg l1 drive=6h
    place b bay=100
    leg l2 drive=1h
    place c bay=100
    leg l3 drive=1h
    place d bay=100
    escort police legs=l1,l2 lifetime=12h lead=1d
    permit county legs=l2 lifetime=30d lead=5d
    survey bridge legs=l3 lifetime=90d lead=10d
    permit crossing legs=l3 lifetime=30d lead=20d needs=bridge

The log goes on:

    2027-03-01T08:00 approve bridge until=2027-03-06T12:00
    2027-03-01T08:00 approve crossing length=70 width=4 height=4 weight=60

The right answer is to drive l1 on the 2nd and the rest on the 6th, reaching d at 10:00. That takes three applications: police twice, and county. `bridge` and `crossing` are still good. NOTES.md joins runs when "that takes fewer applications in all", and rule 6 says "I'm never told to redo paperwork that would have held". README.md allows that a forecast may not be the cheapest, but here planning a stop at a time gives the right answer, and it's the join that spoils it.

The program joins l1 and l2, lists `bridge` and `crossing` as renewals, and makes four applications:

    Forecast, not cleared: leave a 2027-03-06T08:00, reach c 2027-03-06T15:00.
      2027-03-01T08:00  book police       valid from 2027-03-06T08:00
      2027-03-01T08:00  apply for county  valid from 2027-03-06T14:00
    Forecast, not cleared: leave c 2027-03-31T08:00, reach d 2027-03-31T09:00.
      2027-03-01T08:00  order bridge        valid from 2027-03-11T08:00
      2027-03-11T08:00  apply for crossing  valid from 2027-03-31T08:00

If the survey's lifetime is `14d`, it says `There is no forecast past c` instead. With either lifetime, add these lines and the program itself clears the convoy to d by 2027-03-06T10:00:

    2027-03-02T08:00 approve police
    2027-03-02T08:00 approve police from=2027-03-06T08:00
    2027-03-02T14:00 reached b
    2027-03-06T08:00 approve county length=70 width=4 height=4 weight=60

**2. A permit that's behind the convoy makes the forecast order a new survey for every night.**

    place port bay=100
    leg dock drive=1h
    place a bay=100
    leg l1 drive=4h hours=22:00-05:00
    place b bay=100
    leg l2 drive=4h hours=22:00-05:00
    place c bay=100
    leg l3 drive=4h hours=22:00-05:00
    place d bay=100
    survey road legs=dock,l1,l2,l3 lifetime=14d lead=1d
    permit harbour legs=dock lifetime=30d lead=13d needs=road

The log goes on:

    2027-03-01T08:00 approve road
    2027-03-01T08:00 approve harbour length=70 width=4 height=4 weight=60
    2027-03-01T09:00 reached a
    2027-03-01T09:00 delay until=2027-04-01T22:00

The right answer is one survey. It lasts 14 days, the three nights take little more than two, and no leg ahead needs `harbour`. NOTES.md only applies again for "one that can't last for several runs". The program orders three, and each is 13 days old when it's first used:

    Forecast, not cleared: leave a 2027-04-01T22:00, reach b 2027-04-02T02:00.
      2027-03-18T22:00  order road  valid from 2027-03-19T22:00
    Forecast, not cleared: leave b 2027-04-02T22:00, reach c 2027-04-03T02:00.
      2027-03-19T22:00  order road  valid from 2027-03-20T22:00
    Forecast, not cleared: leave c 2027-04-03T22:00, reach d 2027-04-04T02:00.
      2027-03-20T22:00  order road  valid from 2027-03-21T22:00

Take `needs=road` off `harbour`, and it orders one, on March 31st, for the same three drives. With 20 nights it orders 20 surveys where two would do. This resembles the first review's bug 1, but it goes away when a permit that's no longer needed is changed.

### For the owner to decide
Each of these was seen, and could hurt. None is counted as a bug, and none is in the first review's list.
1. **A report during a drive starts the drive again.** A convoy leaves at 08:00 on two 2-hour legs with no bay between. At 09:30, roadworks are logged on the second leg for 10:00-11:30. The report says `Cleared all the way to b, leaving 2027-03-01T09:30`, though the real convoy meets them at 10:00. Should the log be able to say that it has left?
2. **An application that's been made can't be logged.** On March 1st the forecast says to apply for a 10-day permit, and calls the escort still good. Ask again on the 9th, two days before the permit is due, and it says to apply again, leave on the 19th, and redo the escort.
3. **Days belong to one window only.** `hours=mon-fri/09:00-12:00,13:00-17:00` looks like weekdays with a break for lunch, but its second window is daily. The convoy is cleared at 13:00 on a Saturday. That's the ticket's rule. Should a list that mixes the two forms be refused?
4. **`m` is minutes, even if months were meant.** A notice with `lead=3m` clears the convoy on the morning that it's given. `1w` and `1y` are accepted too, which makes that guess likelier.
5. **Progress without paperwork passes without a word.** `reached b`, a minute into the log, four hours down the road and with nothing approved, gives just `Arrived at b.` A wrong place name can hide the paperwork for every leg that it skips.
6. **Logging an old paper changes the reason for a renewal.** A survey is good until 2027-03-31. Log last December's below it, and the reason becomes `runs out at 2026-12-31T08:00`. The renewal itself is right.
7. **Past an early end, a future booking is listed as a renewal.** With no bay long enough ahead, an escort that's booked for the 5th is listed on the 1st as `starts at 2027-03-05T08:00, too late for l1`, though the convoy can't leave at all.
