# splitter

`splitter` edits a binary calendar of repeating meetings. The calendar identifies each canceled or changed meeting, called an *exception*, by its occurrence number. When you split a series, change its pattern or put it on a clock with another offset, `splitter` renumbers the exceptions so that each stays on the right day.

Build it with `stet release -o out/splitter`, and put `out` on your PATH.

## An example
An office in Apia calls Pago Pago on the second Tuesday of each month. The June call is canceled, and the series is then put on Pago Pago's clock, which is a day behind. No monthly pattern gives those Mondays, so they're written one by one.

    $ splitter office.cal add Review --from 2027-04-01 --until 2027-07-31 --every 'month on the 2nd Tue' --at 09:00 --offset +13:00 > /dev/null
    $ splitter office.cal cancel 1 2027-06-08 > /dev/null
    $ splitter office.cal restate 1 -11:00
    series 1: Review
      4 individual meetings at 09:00 -11:00 for 60 min
      from Wed 2027-03-31 until Fri 2027-07-30, 4 occurrences
      #1 Mon 2027-04-12
      #2 Mon 2027-05-10
      #3 Mon 2027-06-07 canceled
      #4 Mon 2027-07-12

From June, the calls move to Fridays. The cancellation no longer fits, so it's *held*, and every command reminds you of it until someone decides. Here `keep` accepts it.

    $ splitter office.cal split 1 2027-06-01 > /dev/null
    $ splitter office.cal repattern 2 --every 'month on the last Fri'
    series 2: Review
      every month on the last Fri at 09:00 -11:00 for 60 min
      from Tue 2027-06-01 until Fri 2027-07-30, 2 occurrences
      held: Mon 2027-06-07 canceled
    splitter: 1 exception held for a decision
    $ splitter office.cal keep 2 2027-06-07 > /dev/null
    $ splitter office.cal list --offset +13:00
    Tue 2027-04-13 09:00 +13:00, 60 min, Review (series 1 #1)
    Tue 2027-05-11 09:00 +13:00, 60 min, Review (series 1 #2)
    Sat 2027-06-26 09:00 +13:00, 60 min, Review (series 2 #1)
    Sat 2027-07-31 09:00 +13:00, 60 min, Review (series 2 #2)

## Commands
Each command follows `splitter CALENDAR`, and has its own `--help`. Only `add` makes a calendar that's missing.

| Command | What it does |
|-|-|
| `add TITLE --from DATE --at HH:MM --offset OFFSET` | Adds a meeting, or a series with `--every PATTERN --until DATE`. |
| `show` | Prints each series with its exceptions. |
| `list` | Prints the meetings that take place, in order of time. |
| `cancel SERIES MEETING` | Cancels a meeting for good. |
| `change SERIES MEETING` | Changes one meeting, by `--on`, `--at`, `--minutes` or `--title`. |
| `split SERIES MEETING` | Starts a new series at that occurrence, or at any date. |
| `restate SERIES OFFSET` | Puts a series on another clock, at the same instants. |
| `repattern SERIES --every PATTERN` | Changes a series' days. `--from` and `--until` give it a new first or last day. |
| `reschedule SERIES` | Gives a series a new `--at`, `--minutes`, `--title` or `--every`. `--starting MEETING` splits it first, and reschedules only the later part. `--carry` hands each exception to the meeting that replaces its own, in the same week or month. |
| `end SERIES MEETING` | Ends a series on that occurrence, or on any date. It clears away the later cancellations, and holds the later changes. |
| `held` | Prints the exceptions that no longer fit, and need a decision. |
| `keep SERIES DATE` | Accepts a held exception. A changed meeting becomes a series of its own. |
| `drop SERIES DATE` | Forgets a held change. A cancellation can't be dropped. |

A MEETING is an occurrence number, which `list` prints after `#`, or the date that the pattern gives it. A PATTERN is a phrase such as `day`, `3 days`, `2 weeks on Tue,Thu`, `month on day 15`, `month on the last day` or `3 months on the 2nd Tue`. Dates and times are on the series' own clock.

The exit code is 0 for success, 1 for an edit that's refused, 2 for a wrong command line or a calendar that can't be read or saved, and 3 if the command was carried out but its output was lost.

## Limits
**Dates and files**
- Every series has an end. Dates are in the years 0001 to 9998, times are whole minutes, and offsets are from -23:59 to +23:59.
- A restate is refused if the series' first or last day would leave those years, as it can for one that runs until 9998-12-31. End the series a day or two sooner. A restate can still carry an exception or a split's date outside them, and an edit that needs that date may then be refused.
- A title has to be one line that isn't blank, with no control character or mark of direction.
- A save can fail after it has taken effect. If the message says that the edit "may have been saved", check with `show` before you repeat it.

**Moved meetings** count by their original day.
- Canceling a moved meeting cancels only its original day. A later pattern can put a meeting on the day that it was moved to, and nothing is held.
- `end` holds a meeting that was moved from after the last day to before it, so `list` loses it. One that was moved the other way still takes place, with no reminder.
- A meeting whose time was changed keeps its whole start under `--carry`, so it stays on its old day.
- `cancel` and `change` refuse a date that another of the series' meetings was moved to. Give the occurrence number instead.

**Canceled meetings** never come back, but another meeting can take their place.
- You get no warning if you change, add or reschedule another meeting to a canceled one's time.
- A cancellation that `end` cleared away stays on its day, and `--carry` doesn't move it. If the series is later lengthened on other days, that week has a meeting, and nothing is held.
- If `--starting` falls in the middle of a week, a cancellation earlier in that week stays in the earlier series. The new series can then meet in that week, even with `--carry`.
- Neither part of a split can be lengthened past the split's date, and a kept meeting's series can't be given more days. A series that an early version of `keep` made has no such limit, so it can cover a canceled meeting.

**Monthly patterns**
- A restated pattern is right only up to the series' end. Apia's second Tuesdays in April and May 2027 become `month on the 2nd Mon` in Pago Pago, but lengthening that puts June's call on Apia's third Tuesday, with no warning.
- When individual meetings are given a monthly pattern, its months are counted from the first occurrence's. A restate may have pushed that one into a neighboring month, as from 06-01 to 05-31. Use `repattern --from` to choose the months.

## What's proved
These rules are proved for every command on every calendar, within the limits above.
- A split or a restate leaves the calendar's meetings and exceptions as they were. None moves, is lost or is doubled.
- A command alters no series but the one that it names, and no series' number changes. One that's refused, or that only prints, changes nothing.
- A canceled meeting never comes back in its series, even at a new time of day. No pattern can bring it back in a series that `split` or `keep` makes from that one.
- Canceling, changing, keeping or dropping a meeting touches no other. If one of the series' meetings starts on the date that `cancel` or `change` is given, no other is altered.
- A new pattern or a reschedule loses no exception and doubles no change. Each stays on its day, unless `--carry` hands it to the one day that replaces it. One that stays and stops fitting is held.
- Rescheduling alters no occurrence before `--starting`. Without `--every`, it adds and loses no meeting.
- Ending a series alters no occurrence up to its new last day, leaves none after it, and loses no changed meeting.
- Without `--from`, a monthly pattern that's given to individual meetings keeps in step with the first one's month.
- Each command makes the edit that [src/effects.stet](src/effects.stet) describes, and is refused exactly when that file says. That description relies on the program's own way of working out a new pattern, which is mostly only tested.
- A command that's carried out finds out correctly whether any exception is held.
- Every calendar reads back from the bytes that are written for it, and each exception that applies is saved under its own occurrence's number.
- An edit saves the calendar that it read, with that command carried out. A refused edit saves nothing, and a file whose signature or checksum is wrong is never written over.

The proofs begin once the command line has been parsed, and end at the bytes that are handed to Stet's `io.update` to be saved. They're about runs that finish, so they don't rule out a panic or running out of memory.

That a file's checksum is right, and that its series and exceptions agree, is checked on every read. A file that fails is refused.

## What's only tested
The tests use examples, searches, and generated runs of edits that are compared with a [plain model](src/model.tests). They check that:
- A pattern gives the days that its words say, and a restate moves the start of its weeks.
- A new pattern with the same interval keeps to the same weeks or months, and is said to have no meetings only when it has none.
- A restate writes a monthly series' meetings individually only where no monthly pattern fits. For a lone meeting, it tries just the series' own interval.
- The command line is read correctly, and the exit codes and all that's printed are right, including the reminder of held exceptions.
- A calendar that an earlier version saved still has the same meetings, and damage to a file shows in its checksum.
- A crash, a power loss or a failing disk leaves the old calendar or the new one, and an edit that fails says so if it may have been saved.
- Commands that run at once take turns.
- A daily series of 10,000 years goes through every command.

[NOTES.md](NOTES.md) has the finer rules, and [src/calendar_file.stet](src/calendar_file.stet) has the file's layout.
