# Notes

## Open questions about the spec
- **Does the office already have calendar files?** The spec calls the format invented and gives no layout, so this program defines one. Files in another layout would need a converter.
- **Is the time of day part of a pattern?** Taken as no: a pattern chooses days, and a series keeps its time. One meeting can be moved to any time.
- **Can a series have no end?** Taken as no, since individual meetings are written "up to the series' end".
- **Are individual meetings separate entries?** Taken as no: each is written with its own date, but they stay under their series' number, with their exceptions.

## Rules that must always hold
1. Splitting a series leaves every meeting at the same instant. None is lost and none is doubled.
2. Restating a series at another offset leaves every meeting at the same instant, even where no monthly pattern gives the shifted dates.
3. A canceled meeting never comes back, whatever is done to its series afterward.
4. An exception stays with the meeting that it was made for, however the meetings are renumbered.
5. An exception that no longer fits a changed pattern is kept, and reported until someone decides about it.
6. A command that's refused or interrupted never leaves a calendar half changed, and a damaged calendar is never written over.
