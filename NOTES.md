# Notes

## Open questions
- The spec doesn't say whose mean and deviation the capability indices use. They use the frozen
  baseline's, so they describe the good stretch, and don't fall as a cavity drifts.
- The spec doesn't say whether a user's run rules replace the control limits. They don't: the limits
  are always checked.

## Rules that must always hold
1. A reading exactly on a limit is inside it, and one exactly on the mean is on neither side.
   Rounding never tips a reading across.
2. A cavity's mean and deviation are exactly those of its own readings in the stretch that I chose.
3. New readings never move a baseline, and no command changes a baseline's file.
4. Whenever readings complete one of my patterns I get an alarm, and never otherwise.
5. Every alarm names the cavity, the rule and the readings behind it.
6. A cavity that couldn't be judged is never reported as being in control.
7. A capability index never looks better than it is.
