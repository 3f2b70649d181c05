# Notes

## Rules that must always hold
1. The convoy is never cleared onto a leg unless it has valid paperwork all the way to a stopping place long enough for it.
2. A permit covers only the dimensions it states.
3. Every renewal is listed after its prerequisites.
4. The convoy is never sent into roadworks, or told to pull up where it doesn't fit.
5. The stopping place that's named is the farthest, and the cleared timetable the soonest, that all the rules allow.
6. If I make the renewals on the dates given, the convoy gets through, and I'm never told to redo paperwork that would have held. A sooner way out is only an offer, and asks for nothing that would hold on its own dates.
7. Logging a paper late never makes it cover a trailer that it wouldn't have covered on its date, or rest on paperwork dated after it.
8. If I follow a sooner way out on the dates given, I'm cleared to leave by the time that it shows, for a bay that's long enough.
9. The convoy is never cleared, forecast or offered a drive during any minute that the leg's hours, or its paperwork's, forbid.
10. The convoy is cleared to leave at every time that the `--slack` line allows, from the report's time on, and no paperwork runs out on the cleared legs if it does.
11. `--slack` adds its one line, and changes nothing else.
12. The forecast has no application that I could leave out, making the others on their dates, with every run still cleared on time and nothing applied for before its prerequisites are granted. This and rule 6 suppose that I log each when it's granted, or a notice when it's given, with prerequisites first within a minute.

## Other rules that a user would notice
- Lines end with LF or CR LF. Any other line break within a line is refused, even in a comment, where it could hide the next item.
- A plan is refused if a leg needs no paperwork, since a forgotten line would clear the convoy onto it.
- A permit that leaves out any of its length, width, height and weight is refused.
- Roadworks close their leg while they last. Once they begin, a survey made before they end is no good for that leg. It still counts for its other legs.
- Paperwork lapses with the prerequisite that it was granted on, even a survey of a leg that's behind the convoy, and a new survey doesn't bring it back.
- Paperwork that needs a notice can be obtained during the notice's lead time, once the notice is logged. Until then the forecast allows for the whole lead time, so logging the notice can bring its dates forward.
- Going back to a smaller trailer makes the paperwork that covered it good again.
- A new approval adds to the older ones, and doesn't replace them. To withdraw an approval or cancel roadworks, take the line out of the log.
- A lifetime runs from `from`, which is the entry's time unless it's given, plus the lead time for a notice. `until` can shorten it, but not lengthen it. A survey can be dated earlier than its entry, but not later.
- Limits are inclusive: a convoy fits a bay of its own length, and may leave a leg at the minute that a permit ends or roadworks begin.
- The files give times in whole minutes. If the library is given finer ones, it compares them exactly.
- The convoy may wait at a bay for any length of time, and waits for paperwork that starts later, or for its next window, in preference to applying again. Paperwork that lapses meanwhile is renewed, even if booking again would have saved it all.
- A new delay replaces the last one, and reaching a place ends it.
- Progress is a fact, so it's accepted even past where the convoy was cleared. It can't go backward. Until it reaches a place, the convoy is taken to be at the last one.
- A convoy that's standing where it doesn't fit is warned, and is given its soonest way out, even if that means waiting there. That's on the paperwork it holds, if that will ever do, with any sooner way as an offer. Otherwise it's the soonest that renewals allow, even if a later start would need fewer.
- In the forecast, all of a run's paperwork is granted before the run leaves, and a run is planned with at most one new approval of each clearance. One that can't last for several runs is applied for again. If a single run would need two, the forecast ends there, though the convoy is cleared if both are logged.
- A survey is left as late as it can be while leaving time, before the run that it was planned for, for all that rests on it. That counts whatever a leg from that run on needs, directly or as a prerequisite, and nothing else. So it leaves time for a later run's permit, even one that's already held.
- Dates aren't worked out again when an application is left out, so a run can wait out the lead time of a permit that it no longer applies for.
- Each application is listed under the first run that needs it, and keeps the dates of the run that it was planned for. So a run can list two of one clearance. If either of two surveys would do, the later one stays. A run that needs nothing keeps its heading.
- New paperwork waits for any prerequisite that's listed under its own run or an earlier one, even if an older approval of that would do. An application isn't moved or left out if the list would then break this rule.
- The forecast is in order run by run. A prerequisite that only has to be redone for a later run is listed under that run, below paperwork that rests on the old approval. The list of renewals always has it first.
- If any two runs would apply for the same thing, they're joined into one, with all between them, when the hours let it be driven without a halt, it keeps the convoy no longer where it doesn't fit, and the whole forecast is better for it. Paperwork that wouldn't last for the joined run is then renewed too.
- One forecast is better than another if it ends at a later place, or at the same place with fewer applications, counted once the needless ones are left out. No run drives past a bay if halting there would be as good.
- The forecast ends early if no bay ahead is long enough, if a new approval couldn't last to the next one, or if the hours leave no time to get there. Renewals past there are judged as if the convoy drove straight on, and hours are ignored.
- The hours are blamed for an early end whenever those in the plan never line up for the run, even if a lifetime is too short as well. The run is still forecast if approvals with hours of their own make it possible.
- A renewal's reason is about the first leg that it fails on. It only names the hours if nothing else is wrong with the latest approval there.
- The `--slack` time supposes that a late convoy drives on as soon as the timetable lets it. It doesn't count on a longer halt at a bay, for the next window or for roadworks to end.
- For `--slack`, if several approvals cover the drive as shown, a late drive may use any one of them, so one can bridge another's closed hours.
- For `--slack`, a prerequisite counts whatever its hours.
