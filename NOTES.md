# Notes

## Open questions about the spec
- **Does the office already have calendar files?** The spec calls the format invented and gives no layout, so this program defines one. Files in another layout would need a converter.
- **Is the time of day part of a pattern?** Taken as no: a pattern chooses days, and a series keeps its time. One meeting can be moved to any time.
- **Can a series have no end?** Taken as no, since individual meetings are written "up to the series' end". Ending one on 9998-12-31 is a poor stand-in: a restate that moves its dates forward is refused, and every command on that calendar walks through all of its days.
- **Are individual meetings separate entries?** Taken as no: each is written with its own date, but they stay under their series' number, with their exceptions.
- **May another meeting take a canceled one's time?** Taken as yes, if someone names that time: they can move another meeting there, or add a series there. The alternative is to refuse both, so that the time stays empty for good.
- **What does canceling a moved meeting cancel?** Taken as the occurrence, on its original day. If Tuesday's call is moved to Wednesday and canceled, a later pattern with Wednesdays has a meeting at that time. The alternative is to cancel both days.

## Rules that must always hold
1. Splitting a series leaves every meeting at the same instant. None is lost and none is doubled.
2. Restating a series at another offset leaves every meeting at the same instant, even where no monthly pattern gives the shifted dates.
3. A canceled meeting never comes back, whatever is done to its series afterward.
4. An exception stays with the meeting that it was made for, however the meetings are renumbered.
5. An exception that no longer fits a changed pattern is kept, and reported until someone decides about it.
6. A command that's refused or interrupted never leaves a calendar half changed, and a damaged calendar is never written over.

## Other rules
- Dates are in the years 0001 to 9998, times are whole minutes, and offsets are from -23:59 to +23:59. A restate can carry a held exception up to two days outside those years, and `keep` and `drop` take that date. A held change whose new date is outside them can be dropped, but not kept on that clock.
- Series are numbered in the order that they're made, and a number never changes. A canceled meeting still counts as an occurrence.
- A month that lacks a pattern's day, such as the 31st or a fifth Friday, has no meeting.
- Intervals are counted from the first meeting, and weeks begin on Monday. Restating moves the start of the week along with the meetings.
- A new pattern with the same interval keeps to the same days, weeks or months in turn, unless `--from` is given. Individual meetings have no interval, so their new pattern starts afresh.
- Every series has at least one occurrence, so an edit that would leave none is refused, and so is a file with such a series.
- A meeting that has been moved belongs to its original day, both in a split and under a new pattern.
- After a split, neither part's pattern can reach past the split's date into the other's time.
- Restating uses any monthly pattern that gives exactly the shifted dates up to the series' end, and prefers one like the original. If the original's interval doesn't fit, it takes the longest that does. A series with one meeting stays monthly only if its own interval fits. Two or more individual meetings become monthly again when a later shift allows it.
- A daily or weekly pattern stays one when it's restated, unless it counts from the very edge of the years and its interval is thousands of years. Then its meetings are written individually.
- A held exception applies again by itself if a later pattern has its day. So does a cancellation that was kept.
- A held change isn't among the meetings that `list` prints. Once it's kept as its own series, its original day counts as canceled.
- A kept meeting's series can't be given more days, since they could cover a canceled meeting. The meeting can still be changed, canceled or restated. A series that an earlier version kept has no such limit, as nothing in the file marks it.
- While any exception needs a decision, every command that's carried out says so on standard error, even if its output is lost.
- Only `add` makes a calendar that's missing. A title is one line that isn't blank.
