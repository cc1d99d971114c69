# splitter

Edits binary calendars of repeating meetings, whose cancellations and changes are identified by occurrence number. It splits a series, reschedules it, ends it early, changes its pattern or restates it at another fixed clock offset, and renumbers the exceptions so that each stays on the right day.

Build it with `stet release -o out/splitter`, and put `out` on your PATH.

## An example
Apia calls Pago Pago on the second Tuesday of each month. The June call is canceled, and the series is then put on Pago Pago's clock, a day behind. No monthly pattern gives those Mondays, so they're written one by one.

    $ splitter office.cal add Review --from 2027-04-01 --until 2027-07-31 --every 'month on the 2nd Tue' --at 09:00 --offset +13:00 > /dev/null
    $ splitter office.cal cancel 1 2027-06-08 > /dev/null
    $ splitter office.cal restate 1 -11:00
    series 1: Review
      4 individual meetings at 09:00 -11:00 for 60 min
      from Wed 2027-03-31 until Fri 2027-07-30, 4 occurrences
      #1 Mon 2027-04-12
      #2 Mon 2027-05-10
      #3 Mon 2027-06-07 canceled
      #4 Mon 2027-07-12

From June, the calls move to Fridays. The cancellation no longer fits, so it's held until someone decides.

    $ splitter office.cal split 1 2027-06-01 > /dev/null
    $ splitter office.cal repattern 2 --every 'month on the last Fri'
    series 2: Review
      every month on the last Fri at 09:00 -11:00 for 60 min
      from Tue 2027-06-01 until Fri 2027-07-30, 2 occurrences
      held: Mon 2027-06-07 canceled
    splitter: 1 exception held for a decision
    $ splitter office.cal keep 2 2027-06-07 > /dev/null
    $ splitter office.cal list --offset +13:00
    Tue 2027-04-13 09:00 +13:00, 60 min, Review (series 1 #1)
    Tue 2027-05-11 09:00 +13:00, 60 min, Review (series 1 #2)
    Sat 2027-06-26 09:00 +13:00, 60 min, Review (series 2 #1)
    Sat 2027-07-31 09:00 +13:00, 60 min, Review (series 2 #2)

## Commands
Each follows `splitter CALENDAR`, and has its own `--help`. A MEETING is an occurrence number, or the date that the pattern gives it. Dates and times are on the series' own clock.

`cancel` and `change` refuse a date if another occurrence of the series has been changed to start on it, whether or not the date has a meeting of its own. Give the occurrence number instead, which `list` prints after `#`. A held change doesn't count.

| Command | What it does |
|-|-|
| `add TITLE --from DATE --at HH:MM --offset OFFSET` | Adds a meeting, or a series with `--every PATTERN --until DATE`. `--minutes` sets its length |
| `show` | Prints each series with its exceptions |
| `list` | Prints the meetings in order of time. It takes `--offset`, `--from` and `--until` |
| `cancel SERIES MEETING` | Cancels a meeting for good |
| `change SERIES MEETING` | Changes a meeting, by `--on`, `--at`, `--minutes` or `--title` |
| `split SERIES MEETING` | Starts a new series at that occurrence, or at any date |
| `restate SERIES OFFSET` | Puts a series on another clock |
| `repattern SERIES --every PATTERN` | Changes a series' days. It also takes `--from` and `--until` |
| `reschedule SERIES` | Gives a series a new `--at`, `--minutes`, `--title` or `--every`. It also takes `--starting` and `--carry` |
| `end SERIES MEETING` | Ends a series on that occurrence, or on any date |
| `held` | Prints the exceptions that no longer fit, and need a decision |
| `keep SERIES DATE` | Accepts a held exception. A changed meeting becomes a series of its own |
| `drop SERIES DATE` | Forgets a held change. A cancellation can't be dropped |

A PATTERN is a phrase such as `day`, `3 days`, `2 weeks on Tue,Thu`, `month on day 15`, `month on the last day`, `month on the 2nd Tue` or `3 months on the last Fri`.

A title has to be one line that isn't blank, with no control character or mark of direction. If one that isn't blank is refused, the message names its first such character, as in `can't contain U+200E`.

When `repattern` or `reschedule` gives individual meetings, even just one, a monthly pattern without `--from`, the interval is counted from the month of the first occurrence, on the series' own clock. That's so even if it's canceled or was moved, and with `--starting` it's the new series' first. If no meeting would be left, the edit is refused. There's one limit: a restate may have pushed that first occurrence into a neighboring month, as from 06-01 to 05-31. `repattern --from` then chooses the months, since it counts from the first meeting on or after its date.

The exit code is 0 for success, 1 for an edit that's refused, 2 for a wrong command line or a calendar that can't be read or saved, and 3 if the command was carried out but its output was lost.

A save can fail after it has taken effect. So once an edit has been worked out, any failure to save it says that it "may have been saved". Check with `show` before you repeat it. A refused edit, or a calendar that can't be read in the first place, never says this.

A calendar file is the bytes `RASC`, a big-endian CRC-32 of the rest, and then the records of [src/calendar_file.stet](src/calendar_file.stet) in Stet's binary encoding.

## Rescheduling
From June, a Tuesday call is on Wednesdays at 10:00, and its cancellation goes along.

    $ splitter calls.cal add Call --from 2027-05-18 --until 2027-06-30 --every 'week on Tue' --at 09:00 --offset +13:00 > /dev/null
    $ splitter calls.cal cancel 1 2027-06-08 > /dev/null
    $ splitter calls.cal reschedule 1 --starting 2027-06-01 --every 'week on Wed' --at 10:00 --carry
    series 1: Call
      every week on Tue at 09:00 +13:00 for 60 min
      from Tue 2027-05-18 until Mon 2027-05-31, 2 occurrences
    series 2: Call
      every week on Wed at 10:00 +13:00 for 60 min
      from Tue 2027-06-01 until Wed 2027-06-30, 5 occurrences
      #2 Wed 2027-06-09 canceled

Give at least one of `--at`, `--minutes`, `--title` and `--every`. Whatever is left out stays. If any step is refused, nothing is saved.
- `--starting MEETING` first splits the series, as `split` does, and only the new one is rescheduled.
- `--at`, `--minutes` and `--title` become the series' own. Every occurrence and every exception keeps its day. A changed meeting keeps a start, length or title that differed from the series', and follows it in the rest.
- `--every` works as in `repattern`, so exceptions that stop fitting are held.
- `--carry` needs a weekly or monthly `--every`. In each of its weeks or months that loses as many days as it gains, they pair off in order of date, and a lost day's exception goes to the gained day. A cancellation's old day stays canceled too. If the gained day has an exception already, that one applies and the other is held, unless both are cancellations. What was held before isn't carried.

The weeks that `--carry` uses are the new pattern's, and its months are calendar months. Weeks begin on Monday, but a restate that moves a weekly series' dates moves the start of its weeks too. The series is then printed with a note, such as `, in weeks that begin on Sun`. A new weekly pattern with the same interval keeps those weeks, and one with another interval goes back to Monday.

## Ending a series
A Tuesday call stops in the middle of June. A later cancellation is cleared away, and a later change is held.

    $ splitter june.cal add Call --from 2027-05-18 --until 2027-06-30 --every 'week on Tue' --at 09:00 --offset +13:00 > /dev/null
    $ splitter june.cal cancel 1 2027-06-22 > /dev/null
    $ splitter june.cal change 1 2027-06-29 --title Budget > /dev/null
    $ splitter june.cal end 1 2027-06-15
    series 1: Call
      every week on Tue at 09:00 +13:00 for 60 min
      from Tue 2027-05-18 until Tue 2027-06-15, 5 occurrences
      held: Tue 2027-06-29 changed to Tue 2027-06-29 09:00 +13:00, 60 min, Budget
    splitter: 1 exception held for a decision

That day becomes the series' last, and the later occurrences go. The pattern, first day, time, length and title stay, and a series of individual meetings keeps those up to that day.
- Cancellations after that day, whether they applied or were held, are no longer mentioned by `show`, `held` or the reminder.
- A changed meeting after that day is held. A moved meeting counts by its original day.
- Exceptions up to that day, held or not, stay as they are.
- It's refused if there's no such series or occurrence number, if no occurrence would be left, or if the day is after the series' present last day.

If the calls start up again, `repattern --every PATTERN --until DATE` lengthens the series. A canceled meeting never comes back, so a cleared cancellation applies again once the series meets on its day.

## What's proved
In these rules, a meeting that has been moved counts by its original day. So canceling it doesn't cancel the day that it was moved to, and it may still take place after its series' last day.

Of every command, on every calendar:
- A split or a restate leaves the whole calendar's meetings and exceptions as they were. None moves, is lost or is doubled.
- A command alters no series but the one that it names, and no series' number changes. One that's refused, or that only prints, changes nothing.
- A canceled meeting never comes back in its series, even at a new time of day. No pattern can bring it back in a series that `split` or `keep` has made from that one. There are two limits:
  - Someone can still put another meeting at its time, by changing, adding or rescheduling that one.
  - Early versions of `keep` made series that can be given more days, and those can cover a canceled meeting.
- Each command makes the edit that [src/effects.stet](src/effects.stet) describes, and is refused exactly when that file says, except that working out a new pattern is only tested, apart from the rule for individual meetings below. In particular:
  - Canceling, changing, keeping or dropping a meeting touches no other, nor the series' pattern or clock. A change alters only what its options name.
  - `cancel` and `change` refuse a date that another occurrence has been moved to. So if one of the series' meetings starts on the date, wherever it was moved from, they alter no other.
  - Both parts of a split keep the series' title, length and clock. Only `split`, `--starting` and `keep` limit how far a series can later be extended.
  - A split is refused only if a part would have no occurrences. A restate is refused only if the series' first or last day would leave the years 0001 to 9998.
  - A new pattern keeps every exception on its day, unless it's carried. Each one that stays and stops fitting needs a decision.
  - Without `--from`, a monthly pattern that's given to individual meetings meets on its day in just the months that are in step with the first occurrence's.
  - Rescheduling alters no occurrence before `--starting`. A new time doesn't alter how far a series can be extended. Without `--every`, no meeting is added or lost.
  - Rescheduling loses no exception and doubles no change. Each stays on its day, unless `--carry` hands it to the day that replaces it. A changed meeting keeps a start, length or title that differed from the series', and follows it in the rest.
  - With `--carry`, a lost day is replaced exactly when its week or month gains as many days as it loses. They pair off in order of date, and no day replaces two.
  - Ending a series alters no occurrence or exception up to its new last day, and leaves no occurrence after it. The series keeps its first day, time, clock, length and title.
  - Ending a series loses no changed meeting: each still applies, or needs a decision. Each later cancellation needs none, and its day stays canceled.
  - Ending is refused only if there's no such series or occurrence number, if no occurrence would be left, or if the day is after the present last day.
  - Keeping a held change makes a series that has just that meeting, and can't be given more. Keeping a cancellation makes no series.
- A command that's carried out finds out correctly whether any exception needs a decision. That it then prints the reminder is only tested.
- Every series has at least one occurrence. Each exception, held or not, belongs to one day, at the series' time of day.

Of the file:
- Every calendar reads back from the bytes that are written for it. Each exception that applies is saved under its own occurrence's number.
- A file whose signature or checksum is wrong is refused, and never written over.
- What an edit saves is the calendar that it read, with that command carried out and the rules above kept. A refused edit saves nothing, and nothing else writes a file.

The proofs begin once the command line has been parsed, and end at the bytes that are handed to Stet's `io.update` to be saved. They're about runs that finish, so they don't rule out a panic or running out of memory.

## What's checked on every read
The checksum, that each exception's number has a meeting, that each series has an occurrence, and that its pattern and its exceptions fit the limits that splits and keeps have set, and its time of day. A file that fails is refused.

## What's only tested
- That a pattern gives the days that its words say, and that a restate moves the start of its weeks. Examples, searches and a plain model check this and the next two.
- The rest of working out a new pattern: that with the same interval it keeps to the same weeks or months, even after its series was ended, and that it's said to have no meetings only when it has none.
- That a restate writes a monthly series' meetings individually only where no monthly pattern fits. For a lone meeting, it tries just the series' own interval.
- The command line, the exit codes and all that's printed. That includes the reminder of held exceptions, its count, and that it's printed even when the output is lost. It also includes the note of where a series' weeks begin, and the reason that a title is refused. Generated runs of edits are compared with the model.
- That a calendar which an earlier version saved still has the same meetings. One is kept in [src/golden](src/golden).
- That damage to a file shows in its checksum.
- That a crash, a power loss or a failing disk leaves the old calendar or the new one, and that commands which run at once take turns.
- That an edit which fails has left the calendar as it was, or says that it may have been saved. Each edit is tried with each of its calls on the disk failing.
- Size: a daily series of 10,000 years goes through every command.
