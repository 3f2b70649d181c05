# Oversize Convoy Clearance

This program is for the planner who has to get a wind turbine blade along a route. Each stretch of road needs surveys, permits, escort bookings and advance notices, and a delay, a new trailer or roadworks can spoil any of them. The program says how far the convoy may go on the paperwork that it holds, and which paperwork must be redone to go farther, in order and with dates. It's a library, with a small command that drives it.

You give it two files. The **plan** describes the route and its paperwork, and the **log** says what has happened so far. This page uses a few other words throughout:
- A **leg** is the road from one place on the route to the next.
- A **bay** is the parking at a place. The convoy **fits** there, and so may stop, if the bay is at least as long as it is.
- A **clearance** is one survey, permit, escort booking or notice that the plan calls for. An **approval** in the log says that one was granted or given.
- A clearance's **lifetime** is how long an approval lasts, and its **lead time** is how long it takes to get. Its **prerequisites** are the clearances that it rests on, which have to come first.
- A **run** is a drive with no halt, over one leg or several, that ends where the convoy fits.

Please read [the limits](#limits-that-a-planner-should-know) before you rely on a report.

## An example
This plan is examples/blade.plan. Sizes are in metres and tonnes, and times are UTC.

```text
# A blade from the port to Windy Rigg wind farm.
place port bay=120
leg dock-road drive=45m
place roundabout
leg bypass drive=2h
place truck-stop bay=75
leg river-bridge drive=1h30m
place quarry-yard bay=90
leg moor-road drive=3h
place windy-rigg bay=150

survey lowland-survey legs=dock-road,bypass,river-bridge lifetime=60d lead=3d
permit lowland-permit legs=dock-road,bypass,river-bridge lifetime=28d lead=5d needs=lowland-survey
notice bridge-notice legs=river-bridge lifetime=7d lead=2d needs=lowland-permit

survey moor-survey legs=moor-road lifetime=30d lead=2d
permit moor-permit legs=moor-road lifetime=14d lead=4d needs=moor-survey
escort police-escort legs=moor-road lifetime=12h lead=1d needs=moor-permit
```

Its log is examples/blade.log. Everything was approved, but then a longer trailer was fitted, and roadworks were announced once the convoy had set out.

```text
2027-03-01T09:00 trailer length=72 width=4.2 height=4.6 weight=58
2027-03-01T09:00 delay until=2027-03-10T06:00  # The planned departure.
2027-03-01T10:00 approve lowland-survey length=85 width=5 height=4.9 weight=80
2027-03-02T15:00 approve moor-survey length=80 width=4.5 height=4.9 weight=70
2027-03-06T11:00 approve lowland-permit length=80 width=4.5 height=4.8 weight=65
2027-03-06T12:00 approve bridge-notice length=80 width=4.5 height=4.8 weight=65
2027-03-07T09:00 approve moor-permit length=74 width=4.5 height=4.8 weight=65
2027-03-08T14:00 approve police-escort from=2027-03-10T08:00
2027-03-09T16:00 trailer length=78 width=4.2 height=4.6 weight=62
2027-03-10T06:50 reached roundabout
2027-03-10T07:00 roadworks moor-road from=2027-03-10T09:00 until=2027-03-13T17:00
```

From the top of this project, build the command and run it on those files.

```sh
stet build
tmp/main examples/blade.plan examples/blade.log
```

It prints this report, which is as of the log's last entry.

```text
As of 2027-03-10T07:00 the convoy is at roundabout, which is NOT a safe stopping place for it.
It is 78 m long, 4.2 m wide and 4.6 m high, and weighs 62 t.

Cleared as far as quarry-yard, leaving 2027-03-10T07:00 and arriving 2027-03-10T10:30.
  2027-03-10T07:00  bypass        roundabout to truck-stop
  2027-03-10T09:00  river-bridge  truck-stop to quarry-yard

Still good:
  lowland-survey
  lowland-permit
  bridge-notice

Renewals, in order:
  1.  moor-survey    out of date after the roadworks on moor-road
  2.  moor-permit    doesn't cover the convoy's dimensions
  3.  police-escort  doesn't cover the convoy's dimensions

Forecast, not cleared: leave quarry-yard 2027-03-18T17:00, reach windy-rigg 2027-03-18T20:00.
  2027-03-11T17:00  order moor-survey      valid from 2027-03-13T17:00
  2027-03-13T17:00  apply for moor-permit  valid from 2027-03-18T17:00
  2027-03-17T17:00  book police-escort     valid from 2027-03-18T17:00
```

## Reading the report
The **timetable** under "Cleared" is what the convoy may drive on the paperwork that it holds. **It's cleared only for the times shown**, or for a late start that `--slack` allows. Each wait between two cleared legs has a row of its own, whatever its cause.

The paperwork that's **still good** will hold when it's needed. The **renewals** won't, and each comes after its prerequisites, with the reason.

The **forecast** is a way to finish the journey once the renewals are made, and it clears nothing. It lists each application, with the time to make it, under the first run that needs it, and leaves out any that it can do without. To follow it, log each when it's granted, or a notice when it's given, and **within a minute, log prerequisites first**. Two runs may be joined into one, which drives past a bay, if the forecast then gets farther or takes fewer applications.

Two other sections appear only when they apply:
- If the convoy is cleared, but has to wait where it doesn't fit, and renewals would let it leave sooner, the report offers a **sooner way out**. That's one run to the next bay that's long enough, at the soonest time that renewals allow. It isn't cleared, and it changes nothing else in the report.
- If the forecast ends early, the report says why. Paperwork that a leg past there needs, directly or as a prerequisite, isn't called still good. Unless it's a renewal, it's listed as **not certain**.

## Limits that a planner should know
- **A report during a drive starts from the last place reached.** It times the drive afresh from there, so it can miss roadworks that the convoy will meet.
- **A tighter approval doesn't replace the old one.** If a permit is reissued for a shorter load, or for nights only, the convoy is still cleared on the first. To withdraw an approval, or to cancel roadworks, take its line out of the log.
- **Days belong to one window of a list only.** In `hours=mon-fri/09:00-12:00,13:00-17:00`, the afternoons are open at weekends too. Write `mon-fri/` before each window.
- **`m` means minutes.** `lead=3m` is three minutes, and not three months.
- **`reached` is accepted without paperwork.** There's no warning if the convoy wasn't cleared that far, so a wrong place name hides the legs that it skips.
- **A pending application can't be logged.** Until you log its approval, a later report tells you to apply again, and starts the lead time again.
- **The forecast can end where there is a way through.** It doesn't try two bookings for one run, such as two 8-hour escorts for two 5-hour legs with no bay between them. Nor does it try applying during the lead time of a notice that's yet to be given. If you do either and log it, the convoy is cleared.
- **A forecast run can leave later than it needs to.** Its dates aren't worked out again when an application is left out, so it can wait for a permit that it no longer applies for.
- **In the library, an old outlook can panic if it's given a changed journey,** or give a wrong answer. Make a new `Outlook` whenever the journey changes.
- **A very large plan can be slow.** A report on 50 legs and 200 clearances usually takes well under a second, but hundreds of legs that keep renewing one clearance can take minutes.

## Options and exit codes
- `--at 2027-03-16T00:00` reports as of that time, and leaves out any later entries.
- `--replay` first shows how far the convoy was cleared after each entry, and what it needed.
- `--slack` says how late the convoy may leave, as [Leaving late](#leaving-late) describes.

The exit code is 0 for any report, cleared or not, 1 for a mistake in the plan or the log, 2 for a bad option or an unreadable file, and 3 if output was lost.

## The plan and the log
Both files have one item on each line. `#` starts a comment at the start of a line or after white space, and anywhere else outside a comment it's a mistake. Times are UTC, as in `2027-03-01T08:00`. Durations look like `45m`, `2h30m` or `10d`. Sizes are in metres and tonnes. SIZE below stands for all of `length=72 width=4.2 height=4.6 weight=58`.

| In the plan | Meaning |
|-|-|
| `place NAME [bay=METRES]` | Places and legs alternate, in driving order. The convoy can only stop in a bay that's at least its length. |
| `leg NAME drive=DURATION [hours=HOURS]` | This is the road to the next place. |
| `KIND NAME legs=A,B lifetime=DURATION lead=DURATION [needs=X,Y] [hours=HOURS]` | Those legs need this clearance. KIND is `survey`, `permit`, `escort` or `notice`. `lead` is how long it takes to get, or how far ahead a notice must be given. `needs` lists its prerequisites. |

| In the log, after the entry's time | Meaning |
|-|-|
| `trailer SIZE` | The whole convoy has this size from now on. The log starts with one. |
| `approve NAME [SIZE] [from=TIME] [until=TIME] [hours=HOURS]` | A clearance was granted, or a notice was given. A permit must state its SIZE. |
| `roadworks LEG from=TIME until=TIME` | The leg is closed then, and its surveys must be redone afterward. |
| `delay until=TIME` | The convoy won't move before then. This also sets a planned departure. |
| `reached PLACE` | The convoy is now there. |

An approval's **date** is its entry's time, or its `from` if that's earlier.
- If it states no SIZE, it covers the convoy as it was on that date: the last trailer that's logged above it at or before that minute, or the first trailer if the date is before the log begins.
- It rests only on approvals that are logged above it and dated no later than it. The same minute will do. One that fails this is accepted but doesn't count: it "has no valid … behind it".

The log can't show when a backdated paper was really granted. So **if you log a prerequisite late, date it with `from`**, or it's taken to be as new as its entry. A notice can't be backdated that way, so put its line in the log at the time that it was given.

## Movement hours
`hours=mon-fri/22:00-05:00,sun/06:00-10:00` lists windows that repeat weekly. Without `hours`, any hour will do. **The times are UTC. The program doesn't know about local time, summer time or holidays.**
- A window may begin with one day, `mon` to `sun`, or a range between two different days, which may wrap, as `fri-mon` does. Otherwise it's daily.
- The days say when it opens, and an end before the start falls on the next day. `24:00` is only allowed as an end, and the end can't equal the start.
- Windows in one list that touch or overlap join up, even across the week's end.

On a leg, hours limit that road. On a permit or an escort in the plan, they go with each approval of it, including those that the forecast applies for. On an `approve`, they replace the plan's for that approval alone, whether they're wider or narrower. A survey or a notice can't have any.

A leg's whole drive has to be within the leg's hours, and those of one valid approval of each clearance that lists the leg. It may start at the opening minute and end at the closing minute. The convoy holds back at a bay until every leg to the next one lines up, and lifetimes run on meanwhile. Being out of hours isn't lapsing, so paperwork that rests on a clearance is never bound by its hours. Past an early end of the forecast, paperwork is judged without hours.

## Leaving late
`--slack` adds one line under the timetable. With `--replay`, only the final report has it. This asks about the example on the day before the convoy set out.

```sh
tmp/main examples/blade.plan examples/blade.log --at 2027-03-09T12:00 --slack
```

The report then has this line.

```text
Cleared to leave at any time from 2027-03-10T06:00 up to 2027-03-10T12:45.
```

The line gives both times, even if they're the same, unless the departure shown is the report's own time. Then it gives only the last.

The convoy may leave at any time from the departure shown up to the line's last time. That's the latest at which each cleared leg is still finished by the minute that its paperwork runs out, and the forecast doesn't count. With no time to spare, it's the departure itself. **No leg may start before its time in the timetable.**
- A late start puts each leg back by as much, except that a wait soaks it up.
- An approval runs out at its end, or when a prerequisite that it rests on does. Only approvals that cover the drive as shown count, in their hours too, and of those the one that lasts longest.
- The time is sooner if a late drive would meet roadworks, or be outside its leg's hours or those approvals'. It stops short of the first such departure, even if a later one would do again.

There's no line if the convoy isn't cleared to move, or is standing where it doesn't fit. "Still good", the renewals and the forecast all suppose that the convoy leaves as shown, and may not hold after a late start.

## The library
Build a `Route` and a `Plan`, start a `Journey`, `record` events on it, and ask for its `Outlook`, and for that outlook's `sooner_way_out` and `latest_departure`. A `Leg`, a `Requirement` and an approval's `Terms` may have `Hours`, which are built from `Window`s or read by `hours_text.parse`. None of it reads files or the clock. [examples/library.stet](examples/library.stet) is a whole example, and `plan_file` and `log_file` read the formats above.

An outlook has the timetable in `cleared`, the place where that ends in `stop`, the paperwork in `surviving`, `uncertain` and `renewals`, and the `Forecast` in `schedule`.

## What's proved, and what's tested
The main promises are proved, which means that the compiler has checked them for every input. The convoy is only cleared if it has valid paperwork all the way to a bay that's long enough, a permit covers only the dimensions that it states, and every renewal is listed after its prerequisites. Reading the files, wording the report, and whether following the forecast gets the convoy through are only tested.

The proofs start at the requirements and events that the library is given, and stop at the `Outlook`, its sooner way out and its latest departure. They don't rule out a crash or a call that never ends. **They only hold for the journey that the outlook was made from**.

These are proved of the plan and the log, once they've been read:
- A plan keeps its route, and each requirement's kind, legs, prerequisites, lifetime, lead time and hours. Every leg has paperwork. That a sound plan is accepted is only tested.
- `Hours` are open at just the times of the week that are in one of their windows. Working out a moment's day of the week and time of day is only tested.
- An event is accepted if it names things in the plan and could have happened. Any other is refused, and changes nothing. A trailer, roadworks, a delay and progress are each recorded as given.
- An approval keeps exactly the dates, dimensions and hours that it states, and no later event changes them. One that states no size gets that of the trailer on its date, and one that states no hours gets the plan's. None outlasts its lifetime, and no notice covers a drive before its lead time has run.

These are proved of every `Outlook`:
- Each leg that the convoy is cleared onto is free of roadworks, and has valid paperwork and prerequisites for the whole time that it's driven. All of that time is within the leg's hours, and those of one valid approval of each clearance that lists the leg. The cleared legs follow on from where the convoy is, after any delay, and end at a bay that's long enough. Between them, it only waits at such a bay.
- No timetable that keeps those rules goes farther, or finishes any leg sooner.
- An approval only counts if the convoy is within all four of its dimensions, and its prerequisites are logged above it and dated no later.
- The renewals are exactly the needed paperwork that wouldn't hold on the timetable ahead, and none of them is called still good. Laying out that timetable past the cleared stop is only tested.
- Nothing is called still good if a leg past the forecast's last stop needs it, directly or as a prerequisite.
- No renewal is listed twice, or ahead of anything that it rests on, however long the chain.

These are proved of each run in the forecast, and of a sooner way out:
- No application is listed twice in one run, or ahead of anything in that run that it rests on. A sooner way out has at most one for each clearance.
- No application is to be made in the past, or before a direct prerequisite from its own run or an earlier one is granted. Every lead time is over when its run leaves.
- Each drive is within its leg's hours. For each clearance that lists the leg, it's within the hours in the plan, or those of a valid approval in the log.
- A sooner way out is only offered where the convoy doesn't fit. It leaves before the cleared timetable does, and names the next bay that's long enough.

**That following one of those runs gets the convoy through is only tested.** That includes whether it allows the full time for every leg, waits out a delay and avoids roadworks, whether its "valid from" dates are right, and whether it asks for enough, such as a new approval where the old one's hours are too narrow. Nor is it proved to ask for no more than is needed.

These are proved of the latest departure, which `--slack` prints:
- There's one if the convoy is cleared to move and fits where it is, and otherwise none. It's never before the departure shown.
- If the convoy leaves at any time from the departure shown up to the latest, each cleared leg still has valid paperwork and prerequisites, is free of roadworks and is within its hours, and the convoy only waits where it fits. **This supposes that no more time is lost on the way:** each leg takes its planned time, and starts at its time in the timetable or when the leg before it ends, whichever is later.
- An instant later, some leg would meet roadworks, be out of hours, or outlast its paperwork. An approval that doesn't cover the drive as shown isn't counted here, so a later departure may be possible on one of those.

The following are only tested, against a slow model of the rules, on 2,000 to 8,000 random journeys, each with hours and without. Their plans come in any order, and their logs have every kind of entry, spread over time:
- The two files are read just as they were written.
- The printed report has the right stop, timetable and waits, everything that's still good or not certain, a true reason for each renewal, and its lists in order.
- `--slack` prints the right times under the timetable, and changes nothing else in the report. The convoy may leave at every time that the line allows.
- Following the forecast gets the convoy through, and it only asks for what a run lacks. If waiting at a bay is enough for a run, it asks for nothing and leaves as soon as it can, except that it keeps its time if an application that it waited for is left out. It's planned a stop at a time, so it may not be the quickest or the cheapest overall.
- No application could be left out of the forecast, and each is listed under the first run that needs it. In rare cases that isn't so, because an application is never moved or left out if paperwork would then be applied for before a prerequisite under its own run or an earlier one is granted. Paperwork that no remaining leg needs has no bearing on a run's dates.
- Halting at a bay that a run drives past would make the forecast worse, and joining two runs that apply for the same thing wouldn't make it better. These two tests plan the other forecasts with the program's own runs.
- A first run from a bay has the fewest applications that any departure would, and leaves as soon as it can with that many. If the forecast ends early for want of a run, the hours are blamed just when those in the plan never line up.
- A run from a place where the convoy doesn't fit leaves as soon as renewals allow.
- A sooner way out is offered whenever there is one, and asks for just what it lacks. Following it gets the convoy cleared for the time that it shows.

These are only tested on fewer cases: `--at` and `--replay`, the messages for mistakes, the exit codes, and how soon a later run that needs renewals can leave a bay.

## Reading the code
NOTES.md has the rules that the program must keep. `stet prove --thorough` checks the proofs, and `stet test --thorough --scripts` runs the tests. The modules in src/ are best read in this order:
1. `hours`, `route`, `plan` and `journey` hold what the planner supplies.
2. `validity` says whether paperwork covers a drive, and `reach` finds the cleared timetable. `waiting` and `farthest` hold only its proofs.
3. `run` has a run's types and rules. `search` plans one, on the paperwork in `holdings`. For each departure that it tries, `gap` finds what's lacking and `dating` dates the applications.
4. `forecast` chooses where to halt. `trim` leaves out needless applications, and `listing` tracks which run each is under.
5. `lasting`, `cover` and `slack` find the latest departure. `lateness` holds only its proofs.
6. `outlook` puts the answer together, `report` words it, and `main` is the command.

The slow model is src/model.tests, and the command's tests are in src/main.tests and src/main_*.tests.
