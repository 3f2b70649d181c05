# Notes

## Rules that must always hold
1. The convoy is never cleared onto a leg unless it has valid paperwork all the way to a stopping place long enough for it.
2. A permit covers only the dimensions it states.
3. Every renewal is listed after its prerequisites.
4. The convoy is never sent into roadworks, or told to pull up where it doesn't fit.
5. The convoy is never cleared, forecast or offered a drive during any minute that the leg's hours, or its paperwork's, forbid.
6. The stopping place that's named is the farthest, and the cleared timetable the soonest, that all the rules allow.
7. Logging a paper late never makes it cover a trailer that it wouldn't have covered on its date, or rest on paperwork dated after it.
8. A planner who follows the forecast or a sooner way out on the dates given, and logs it as README.md says, is cleared for each run by the time that it shows.
9. The planner is never told to redo paperwork that would have held on the dates shown. No application could be left out of the forecast, with the others on their dates, and leave every run cleared on time and all paperwork waiting for its prerequisites, as set out below.
10. `--slack` adds its one line, and changes nothing else. The convoy is cleared to leave at every time that the line allows, from the report's time on, and no paperwork runs out on the cleared legs if it does.

## Other rules that a user would notice
### The plan and the log
- Lines end with LF or CR LF. Any other line break within a line is refused, even in a comment, where it could hide the next item.
- A plan is refused if a leg needs no paperwork, since a forgotten line would clear the convoy onto it, or if its prerequisites form a circle.
- The files give times in whole minutes. If the library is given finer ones, it compares them exactly.
- A new delay replaces the last one, and reaching a place ends it.
- Progress can't go backward.

### Paperwork
- A lifetime runs from `from`. If that isn't given, it's the entry's time, plus the lead time for a notice. `until` can shorten a lifetime, but not lengthen it. A survey can be dated earlier than its entry, but not later.
- Once roadworks begin, a survey made before they end is no good for their leg. It still counts for its other legs.
- Paperwork lapses with the prerequisite that it was granted on, even a survey of a leg that's behind the convoy, and a new survey doesn't bring it back.
- Paperwork that needs a notice can be obtained during the notice's lead time, once the notice is logged. So logging it can bring the forecast's dates forward.
- Going back to a smaller trailer makes the paperwork that covered it good again.
- A renewal's reason is about the first leg that it fails on. It only names the hours if nothing else is wrong with the latest approval there.

### Driving and waiting
- The convoy may leave a leg at the minute that a permit ends or roadworks begin.
- The convoy may wait at a bay for any length of time, and waits for paperwork that starts later, or for its next window, in preference to applying again. Paperwork that lapses meanwhile is renewed, even if booking again would have saved it all.
- A convoy that's standing where it doesn't fit is warned, and is cleared on the paperwork that it holds if that will ever do, even if that means waiting there. Otherwise it's forecast to leave as soon as renewals allow, even if a later start would need fewer.
- `--slack` doesn't count on a longer halt at a bay, for the next window or for roadworks to end. If several approvals cover the drive as shown, a late drive may use any one of them, so one can bridge another's closed hours.

### The forecast
- All of a run's paperwork is granted before the run leaves. An approval that can't last for several runs is applied for again.
- Paperwork waits for any prerequisite that's listed under its own run or an earlier one, even if an older approval of that would do, as when it's renewed only for its hours. No application is moved or left out if that would break this rule.
- A survey is left as late as it can be while leaving time, before the run that it was planned for, for all that rests on it. That counts whatever a leg from that run on needs, directly or as a prerequisite, and nothing else. So it leaves time for a later run's permit, even one that's already held.
- Dates aren't worked out again when an application is left out, or moved to the first run that needs it. If either of two surveys would do, the later one stays.
- Applications are listed run by run. So a run can list two of one clearance, or have only its heading, and a prerequisite that's redone only for a later run comes below paperwork that rests on the old approval.
- Any two runs that apply for the same thing are joined, with all between them, if the hours allow it, the convoy is kept no longer where it doesn't fit, and the whole forecast is better for it. Better means ending at a later place, or at the same place with fewer applications once the needless ones are left out. Paperwork that wouldn't last for the joined run is renewed too. No run drives past a bay if halting there would be as good.
- The forecast ends early if no bay ahead is long enough, if one new approval couldn't last to the next bay or would run past the year 9999, or if the hours leave no time to get there. The hours are blamed whenever those in the plan never line up for the run, even if a lifetime is too short as well, but the run is still forecast if approvals with hours of their own allow it. Paperwork past the end is judged as if the convoy drove straight on.
