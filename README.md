# Oversize Convoy Clearance

A library, and a small command, for hauling a wind turbine blade. It replays the journey's log against the planner's surveys, permits, escort bookings and notices. It then names the farthest safe stopping place that the convoy may drive to, the clearances that survive, and the renewals needed to go on, in order and with dates.

    stet build
    tmp/main examples/blade.plan examples/blade.log

```text
As of 2027-03-10T07:00 the convoy is at roundabout, which is NOT a safe stopping place for it.
It is 78 m long, 4.2 m wide and 4.6 m high, and weighs 62 t.

Cleared as far as quarry-yard, leaving 2027-03-10T07:00 and arriving 2027-03-10T10:30.
  2027-03-10T07:00  bypass        roundabout to truck-stop
  2027-03-10T09:00  river-bridge  truck-stop to quarry-yard

Still good:
  lowland-survey
  lowland-permit
  bridge-notice

Renewals, in order:
  1.  moor-survey    out of date after the roadworks on moor-road
  2.  moor-permit    doesn't cover the convoy's dimensions
  3.  police-escort  doesn't cover the convoy's dimensions

Forecast, not cleared: leave quarry-yard 2027-03-18T17:00, reach windy-rigg 2027-03-18T20:00.
  2027-03-11T17:00  order moor-survey      valid from 2027-03-13T17:00
  2027-03-13T17:00  apply for moor-permit  valid from 2027-03-18T17:00
  2027-03-17T17:00  book police-escort     valid from 2027-03-18T17:00
```

The report is as of the log's last entry, and **a clearance holds only for the timetable shown**, or for a late start that `--slack` allows. Add `--at 2027-03-16T00:00` to ask about another time, or `--replay` to see the verdict after each entry. The exit code is 0 for any report, cleared or not, 1 for a mistake in the plan or the log, 2 for a bad option or an unreadable file, and 3 if output was lost.

Each wait between two cleared legs has a row in the timetable, whatever its cause.

```text
  2027-03-06T02:01  dock-road  port to yard
  2027-03-06T03:01  wait       at yard until 2027-03-08T22:00
  2027-03-08T22:00  town       yard to site
```

If the convoy is cleared, but has to wait where it doesn't fit, and renewals would let it leave sooner, the timetable is followed by an offer. It's one run to the next bay that's long enough, at the soonest time that renewals allow, and it changes nothing else in the report.

```text
Sooner way out, not cleared: leave roundabout 2027-03-01T10:00, reach truck-stop 2027-03-01T12:00.
  2027-03-01T09:00  book police  valid from 2027-03-01T10:00
```

The forecast lists each application under the first run that needs it, and leaves out any that it can do without. To follow it, log each when it's granted, or a notice when it's given, and **within a minute, log prerequisites first**. Two runs that apply for the same thing are joined if the whole forecast then gets farther, or as far with fewer applications.

If the forecast ends early, paperwork that a leg past its end needs, directly or as a prerequisite, isn't called still good. Unless it's a renewal, it's listed under `Not certain, since it's needed past the forecast:`.

## The plan and the log
Both have one item on each line. `#` starts a comment at the start of a line or after white space, and anywhere else outside a comment it's a mistake. Times are UTC, as in `2027-03-01T08:00`. Durations look like `45m`, `2h30m` or `10d`. Sizes are in metres and tonnes. SIZE below stands for all of `length=72 width=4.2 height=4.6 weight=58`.

| In the plan | Meaning |
|-|-|
| `place NAME [bay=METRES]` | Places and legs alternate, in driving order. The convoy can only stop in a bay that's at least its length. |
| `leg NAME drive=DURATION [hours=HOURS]` | The road to the next place. |
| `KIND NAME legs=A,B lifetime=DURATION lead=DURATION [needs=X,Y] [hours=HOURS]` | A `survey`, `permit`, `escort` or `notice` that those legs need. `lead` is how long it takes to get, or how far ahead a notice must be given. `needs` lists its prerequisites. |

| In the log, after the entry's time | Meaning |
|-|-|
| `trailer SIZE` | The size of the whole convoy from now on. The log starts with one. |
| `approve NAME [SIZE] [from=TIME] [until=TIME] [hours=HOURS]` | A clearance was granted, or a notice was given. A permit must state its SIZE. |
| `roadworks LEG from=TIME until=TIME` | The leg is closed then, and its surveys must be redone afterward. |
| `delay until=TIME` | The convoy won't move before then. This also sets a planned departure. |
| `reached PLACE` | The convoy is now there. |

An approval's **date** is its entry's time, or its `from` if that's earlier.
- If it states no SIZE, it covers the convoy as it was on that date: the last trailer that's logged above it at or before that minute, or the first trailer if the date is before the log begins.
- It rests only on approvals that are logged above it and dated no later than it. The same minute will do. One that fails this is accepted but doesn't count: it "has no valid … behind it".

The log can't show when a backdated paper was really granted. So **if you log a prerequisite late, date it with `from`**, or it's taken to be as new as its entry. A notice can't be backdated that way, so put its line in the log at the time that it was given.

## Movement hours
`hours=mon-fri/22:00-05:00,sun/06:00-10:00` lists windows that repeat weekly. Without `hours`, any hour will do. **The times are UTC. The program doesn't know about local time, summer time or holidays.**
- A window may begin with one day, `mon` to `sun`, or a range between two different days, which may wrap, as `fri-mon` does. Otherwise it's daily.
- The days say when it opens, and an end before the start falls on the next day. `24:00` is only allowed as an end, and the end can't equal the start.
- Windows in one list that touch or overlap join up, even across the week's end.

On a leg, hours limit that road. On a permit or an escort in the plan, they go with each approval of it, including those that the forecast applies for. On an `approve`, they replace the plan's for that approval alone, whether they're wider or narrower. A survey or a notice can't have any.

A leg's whole drive has to be within the leg's hours, and those of one valid approval of each clearance that lists the leg. It may start at the opening minute and end at the closing minute. The convoy holds back at a bay until every leg to the next one lines up, and lifetimes run on meanwhile. Being out of hours isn't lapsing, so paperwork that rests on a clearance is never bound by its hours. Past an early end of the forecast, paperwork is judged without hours.

## Leaving late
`--slack` adds one line under the timetable. It works with `--at`, and with `--replay` only the final report has it.

```text
  2027-03-01T08:00  road  port to site
Cleared to leave at any time up to 2027-03-01T18:00.
```

If the departure shown is later than the report's time, the line gives that too, even if the two times are the same.

```text
Cleared to leave at any time from 2027-03-01T22:00 up to 2027-03-02T03:47.
```

The convoy may leave at any time from the departure shown up to the line's last time. That's the latest at which each cleared leg is still finished by the minute that its paperwork runs out, and the forecast doesn't count. With no time to spare, it's the departure itself. **No leg may start before its time in the timetable.**
- A late start puts each leg back by as much, except that a wait soaks it up.
- An approval runs out at its end, or when a prerequisite that it rests on does. Only approvals that cover the drive as shown count, in their hours too, and of those the one that lasts longest.
- The time is sooner if a late drive would meet roadworks, or be outside its leg's hours or those approvals'. It stops short of the first such departure, even if a later one would do again.

There's no line if the convoy isn't cleared to move, or is standing where it doesn't fit.

## The library
Build a `Route` and a `Plan`, start a `Journey`, `record` events on it, and ask for its `Outlook`, and for that outlook's `sooner_way_out` and `latest_departure`. A `Leg`, a `Requirement` and an approval's `Terms` may have `Hours`, which are built from `Window`s or read by `hours_text.parse`. None of it reads files or the clock. [examples/library.stet](examples/library.stet) is a whole example, and `plan_file` and `log_file` read the formats above.

To read the code, follow src/ in this order: hours, route, plan, journey, validity, reach, line_up, run, search, trim, schedule, lasting, cover, slack, outlook. waiting and farthest hold only the proofs for reach, and lateness those for slack.

## What's proved, and what's tested
The proofs start at the requirements and events that the library is given, and stop at the `Outlook`, its sooner way out and its latest departure. They don't rule out a crash or a call that never ends. **They only hold for the journey that the outlook was made from**, so if you use the library, make a new outlook whenever the journey changes.

Proved, of what goes in:
- A plan keeps its route, and each requirement's kind, legs, prerequisites, lifetime, lead time and hours. Every leg has paperwork. That a sound plan is accepted is only tested.
- `Hours` are open at just the times of the week that are in one of their windows. Working out a moment's day of the week and time of day is only tested.
- An event is accepted if it names things in the plan and could have happened. Any other is refused, and changes nothing. A trailer, roadworks, a delay and progress are each recorded as given.
- An approval keeps exactly the dates, dimensions and hours that it states, and no later event changes them. One that states no size gets that of the trailer on its date, and one that states no hours gets the plan's. None outlasts its lifetime, and no notice covers a drive before its lead time has run.

Proved, of every `Outlook`:
- Each leg that the convoy is cleared onto is free of roadworks, and has valid paperwork and prerequisites for the whole time that it's driven. All of that time is within the leg's hours, and those of one valid approval of each clearance that lists the leg. The cleared legs follow on from where the convoy is, after any delay, and end at a bay that's long enough. Between them, it only waits at such a bay.
- No timetable that keeps those rules goes farther, or finishes any leg sooner.
- An approval only counts if the convoy is within all four of its dimensions, and its prerequisites are logged above it and dated no later.
- The renewals are exactly the needed paperwork that wouldn't hold on the timetable ahead, and none of them is called still good. Laying out that timetable past the cleared stop is only tested.
- Nothing is called still good if a leg past the forecast's last stop needs it, directly or as a prerequisite.
- No renewal is listed twice, or ahead of anything that it rests on, however long the chain.

Proved, of each run in the forecast, and of a sooner way out:
- No application is listed twice in one run, or ahead of anything in that run that it rests on. A sooner way out has at most one for each clearance.
- No application is to be made in the past, or before a direct prerequisite from its own run or an earlier one is granted. Every lead time is over when its run leaves.
- Each drive is within its leg's hours. For each clearance that lists the leg, it's within the hours in the plan, or those of a valid approval in the log.
- A sooner way out is only offered where the convoy doesn't fit. It leaves before the cleared timetable does, and names the next bay that's long enough.

**That following one of those runs gets the convoy through is only tested.** That includes whether it allows the full time for every leg, waits out a delay and avoids roadworks, whether its "valid from" dates are right, and whether it asks for enough, such as a new approval where the old one's hours are too narrow. Nor is it proved to ask for no more than is needed.

Proved, of the latest departure:
- There's one if the convoy is cleared to move and fits where it is, and otherwise none. It's never before the departure shown.
- If the convoy leaves at any time from the departure shown up to the latest, each cleared leg still has valid paperwork and prerequisites, is free of roadworks and is within its hours, and the convoy only waits where it fits. **This supposes that no more time is lost on the way:** each leg takes its planned time, and starts at its time in the timetable or when the leg before it ends, whichever is later.
- An instant later, some leg would meet roadworks, be out of hours, or outlast its paperwork. An approval that doesn't cover the drive as shown isn't counted here, so a later departure may be possible on one of those.

"Still good", the renewals and the forecast all suppose that the convoy leaves as shown, and may not hold after a late start.

Only tested, against a slow model on 2,000 to 8,000 random journeys, each with hours and without. Their plans come in any order, and their logs have every kind of entry, spread over time:
- The two files are read just as they were written.
- The printed report has the right stop, timetable and waits, everything that's still good or not certain, a true reason for each renewal, and its lists in order.
- `--slack` prints the right times under the timetable, and changes nothing else in the report. The convoy may leave at every time that the line allows.
- Following the forecast gets the convoy through, and it only asks for what a run lacks. If waiting at a bay is enough for a run, it asks for nothing and leaves as soon as it can, except that it keeps its time if an application that it waited for is left out. It's planned a stop at a time, so it may not be the quickest or the cheapest overall.
- No application could be left out of the forecast, and each is listed under the first run that needs it. NOTES.md has the rare cases in which waiting for a prerequisite comes first. Paperwork that no remaining leg needs has no bearing on a run's dates.
- Halting at a bay that a run drives past would make the forecast worse, and joining two runs that apply for the same thing wouldn't make it better. These two tests plan the other forecasts with the program's own runs.
- A first run from a bay has the fewest applications that any departure would, and leaves as soon as it can with that many. If the forecast ends early for want of a run, the hours are blamed just when those in the plan never line up.
- A run from a place where the convoy doesn't fit leaves as soon as renewals allow.
- A sooner way out is offered whenever there is one, and asks for just what it lacks. Following it gets the convoy cleared for the time that it shows.

Only tested, on fewer cases: `--at` and `--replay`, the messages for mistakes, the exit codes, and how soon a later run that needs renewals can leave a bay.

A report on 50 legs and 200 clearances usually takes a few hundredths of a second, and under a second even if the paperwork lasts for years and the hours never line up. The exceptions that were found have clearances of about twenty legs or more, and approvals with hours of their own whose starts are spread over a year or more. They also have either no bay for all 50 legs, or a short booking for the whole route. Those take from a second to several. Trying joins takes most of an ordinary report's time, and about a second if each of 50 runs could be joined to any other and none should be. `--slack` adds under a tenth of a second on 50 legs. `--replay` makes a report for each entry, so 200 entries can take a few seconds. On 500 legs with 2,000 clearances of one leg each, a report takes under a second. It's much slower if one clearance for the whole route has to be redone for run after run: on 500 legs, that takes about half a minute if the runs can be joined, and the worst input tried took over two minutes.
