# Notes

## Rules that must always hold
1. A command alters no series but the one that it names, and a series' number never changes.
2. Splitting a series, or restating it at another offset, leaves every meeting at the same instant, even where no monthly pattern gives the shifted dates. None is lost and none is doubled.
3. A canceled meeting never comes back, whatever is done to its series afterward. Its cancellation goes with it to a new time, and outlasts every later pattern.
4. A date never cancels or changes one meeting when another of its series has been moved to that date.
5. An exception stays with the meeting that it was made for, however the meetings are renumbered or rescheduled, unless `--carry` hands it to the one meeting that replaces that one. No change is applied twice.
6. An exception that stops fitting its series, and isn't carried, is never lost. It's held, and reported until someone decides about it. Ending a series decides about its later cancellations, but not its later changes.
7. Ending a series alters no occurrence up to its new last day, and rescheduling alters none before `--starting`. Without `--every`, rescheduling adds and loses no meeting.
8. Without `--from`, a monthly pattern given to individual meetings keeps in step with the first one's month.
9. A command that's refused or interrupted never leaves a calendar half changed, and a damaged calendar is never written over.

## Other rules
Series and patterns:
- Series are numbered in the order that they're made. Individual meetings stay under their series' number, with their exceptions.
- Every series has at least one occurrence, and a canceled meeting still counts as one. An edit that would leave none is refused, and so is a file with such a series.
- A month that lacks a pattern's day, such as the 31st or a fifth Friday, has no meeting.
- A new pattern with the same interval keeps to the same days, weeks or months in turn, unless `--from` is given. Any other starts afresh, apart from rule 8: it counts its intervals from its first meeting, and its weeks begin on Monday.
- In rule 8, the first occurrence counts by its original day on the series' clock, even if it's canceled or is the only one. With `--starting`, it's the new series' first.
- After a split, each part can take any time of day, and may then use just the days that it could before. A kept meeting can still be changed, canceled, restated or rescheduled.
- A series can be ended on any day from its first occurrence to its present last day, and can be lengthened afterward as far as it could before. Exceptions up to the last day stay as they are, and later cancellations are cleared away even if they were held.

Restating:
- It uses any monthly pattern that gives exactly the shifted dates, and prefers one like the original. If the original's interval doesn't fit, it takes the longest that does. Two or more individual meetings become monthly again when a later shift allows it.
- A daily or weekly pattern stays one, unless it counts from the very edge of the years and its interval is thousands of years. Then its meetings are written individually.
- It moves the start of a weekly series' weeks along with its dates. If that isn't Monday, the series is printed with a note, such as `, in weeks that begin on Sun`.
- It can carry a held exception up to two days outside the years 0001 to 9998, and `keep` and `drop` take that date. A held change whose new date is outside them can be dropped, but not kept on that clock. `reschedule` refuses a new time that would put such an exception, or a split's date, beyond what the file can hold.

Rescheduling:
- It needs at least one of `--at`, `--minutes`, `--title` and `--every`, and whatever is left out stays. A new time keeps each occurrence and each exception on its day, on the series' clock.
- A changed meeting, held or not, follows the series in each of its start, length and title that was the series' own before the command. It keeps the others.
- `--carry` needs a weekly or monthly `--every`. In each of the new pattern's own weeks, or each calendar month, it pairs the lost and gained days in order of date, if there are as many of each. Canceled days count. An exception that was already held isn't carried.
- A carried cancellation leaves its old day canceled, and a carried change leaves nothing there. If the new day has an exception, that one applies and the other is held, but a cancellation is still carried to a canceled day.

Held exceptions:
- A held exception applies again by itself if a later pattern has its day. So does a cancellation that was kept, or that `--carry` or `end` left behind, though it isn't reported meanwhile.
- A held change isn't among the meetings that `list` prints, and doesn't count as moved to a date in rule 4. Once it's kept as its own series, its original day counts as canceled.
- The reminder of held exceptions goes to standard error, even if the command's output is lost.

Messages:
- Rule 4 refuses a date whether or not it has a meeting of its own.
- A refused title's message names its first unacceptable character, such as `U+200E`, or a byte that isn't UTF-8, such as `0xE9`. A title of only spaces, tabs, line breaks or zero-width characters is refused as blank, with no character named.
- Once an edit has been worked out, any failure to save it says that it "may have been saved". A refused edit, or a calendar that can't be read in the first place, never says this.
