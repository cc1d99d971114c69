# Notes

## Rules that must always hold
1. A command alters no series but the one that it names, and a series' number never changes.
2. Splitting a series, or restating it at another offset, leaves every meeting at the same instant, even where no monthly pattern gives the shifted dates. None is lost and none is doubled.
3. A canceled meeting never comes back, whatever is done to its series afterward. Its cancellation goes with it to a new time, and outlasts every later pattern.
4. A date never cancels or changes one meeting when another of its series has been moved to that date.
5. An exception stays with the meeting that it was made for, however the meetings are renumbered or rescheduled, unless `--carry` hands it to the one meeting that replaces that one. No change is applied twice.
6. An exception that stops fitting its series, and isn't carried, is never lost. It's held, and reported until someone decides about it. Ending a series decides about its later cancellations, but not its later changes.
7. Ending a series alters no occurrence up to its new last day, and rescheduling alters none before `--starting`. Without `--every`, rescheduling adds and loses no meeting.
8. Without `--from`, a monthly pattern given to individual meetings keeps in step with the first one's month.
9. A command that's refused or interrupted never leaves a calendar half changed, and a damaged calendar is never written over.

## Other rules
- Dates are in the years 0001 to 9998, times are whole minutes, and offsets are from -23:59 to +23:59. A restate can carry a held exception up to two days outside those years, and `keep` and `drop` take that date. A held change whose new date is outside them can be dropped, but not kept on that clock.
- Series are numbered in the order that they're made, and a number never changes. A canceled meeting still counts as an occurrence.
- Every series has an end. A pattern chooses only days, and the time of day is the series' own.
- Individual meetings stay under their series' number, with their exceptions.
- Someone may put another meeting at a canceled one's time, by changing, adding or rescheduling it.
- Canceling a moved meeting cancels only its original day.
- A month that lacks a pattern's day, such as the 31st or a fifth Friday, has no meeting.
- A pattern that starts afresh counts its intervals from its first meeting, and its weeks begin on Monday. Restating moves the start of the week along with the meetings.
- A new pattern with the same interval keeps to the same days, weeks or months in turn, unless `--from` is given. Individual meetings have no interval, so a daily or weekly pattern for them starts afresh.
- Every series has at least one occurrence, so an edit that would leave none is refused, and so is a file with such a series.
- A meeting that has been moved belongs to its original day, in a split, under a new pattern, when it's carried and when its series is ended.
- After a split, neither part's pattern can reach past the split's date. A part can take any time of day, and may then use just the days that it could before, on its own clock.
- Restating uses any monthly pattern that gives exactly the shifted dates up to the series' end, and prefers one like the original. If the original's interval doesn't fit, it takes the longest that does. A series with one meeting stays monthly only if its own interval fits. Two or more individual meetings become monthly again when a later shift allows it.
- A daily or weekly pattern stays one when it's restated, unless it counts from the very edge of the years and its interval is thousands of years. Then its meetings are written individually.
- Rescheduling keeps each occurrence and each exception on its day, on the series' clock, whether the exception applies, is held or was kept.
- `reschedule` refuses a new time that the file can't hold. That takes an exception, or a split's date, which a restate has carried outside the years 0001 to 9998.
- A changed meeting, held or not, follows a rescheduled series in each of its start, length and title that was the series' own before the command. It keeps the others.
- `--carry` pairs the lost and gained days of each week or month of the new pattern in order of date, if there are as many of each. Canceled days count. An exception that was already held isn't carried.
- A carried cancellation leaves its old day canceled, as after `keep`, and a carried change leaves nothing there. If the new day has an exception, that one applies and the other is held, but a cancellation is still carried to a canceled day.
- A series can be ended on any day from its first occurrence to its present last day, and can be lengthened afterward as far as it could before.
- Ending a series clears away its later cancellations, whether they applied or were held, and holds its later changes. Exceptions up to the last day stay as they are.
- A held exception applies again by itself if a later pattern has its day. So does a cancellation that was kept, or that `end` cleared away.
- A held change isn't among the meetings that `list` prints. Once it's kept as its own series, its original day counts as canceled.
- A kept meeting's series can't be given more days, since they could cover a canceled meeting. The meeting can still be changed, canceled, restated or rescheduled. A series that an earlier version kept has no such limit, as nothing in the file marks it.
- While any exception needs a decision, every command that's carried out says so on standard error, even if its output is lost.
- Only `add` makes a calendar that's missing.
- A title of only spaces, tabs, line breaks or zero-width characters is refused as blank, with no character named. A byte that isn't UTF-8 is named as a byte, such as `0xE9`.
