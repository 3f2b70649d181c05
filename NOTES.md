# Notes

## Open questions about the spec
Each has been given the cautious answer for now.
- **Does a prerequisite matter after its dependent is approved?** Yes. A permit lapses with the survey that it was granted on, even a survey of a leg that's behind the convoy, and a new survey doesn't bring it back.
- **What does a permit cover if it leaves a dimension out?** Nothing, so it's refused. It has to state length, width, height and weight.
- **What do roadworks undo?** They close their leg while they last. Once they begin, a survey made before they end is no good for that leg. It still counts for its other legs.
- **May a leg need no paperwork?** No. A plan with such a leg is refused, since a forgotten line would clear the convoy onto it.

## Rules that must always hold
1. The convoy is never cleared onto a leg unless it has valid paperwork all the way to a stopping place long enough for it.
2. A permit covers only the dimensions it states.
3. Every renewal is listed after its prerequisites.
4. The convoy is never sent into roadworks, or told to pull up where it doesn't fit.
5. The stopping place that's named is the farthest that the paperwork allows.
6. If I make the renewals on the dates given, the convoy gets through, and I'm never told to redo paperwork that would have held.
