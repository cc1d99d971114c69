# Reviews

## 2027-01-08, at 9726040
**No bug was found.**

### What was tried
All of it was run through the built program.
- 1,600 random runs of 45 commands, using every edit, against a separate model. Exit codes, `list`, `held` and the reminder always agreed. After each restate of a monthly or individual series, a search of monthly patterns confirmed the choice between a pattern and individual meetings.
- Odd titles, dates, times and patterns, the largest intervals and lengths, backward ranges, a two-day restate, and exceptions held in the year 9999.
- A calendar cut short at each byte, damaged at each byte, doubled, empty, or altered under a good checksum. Also a symbolic link, a dangling one, a folder and a named pipe. Nothing panicked, and no damaged file was written over.
- 100 cancellations at once, half of them through a link, and 30 `add`s at once on a new file. None was lost.
- A closed or full output. The exit code is 3, and the reminder is still printed.
- Size. Listing a daily series of 10,000 years takes about 1 s. With 40 monthly series that run until 9998, a command takes 2 to 3.5 s.

### For the owner to decide
None of these breaks a rule in README.md or NOTES.md, but each could hurt a user. "The call" is `add Call --from 2027-05-18 --until 2027-06-30 --every 'week on Tue' --at 09:00 --offset +13:00`.
1. **A meeting that was moved and then canceled can seem to come back.** On the call, run `change 1 2027-06-08 --on 2027-06-09`, `cancel 1 2027-06-08` and `repattern 1 --every 'week on Tue,Wed'`. `list` has a call on Wed 06-09 at 09:00, the very time that people were told was off, and nothing is held. Should canceling a moved meeting cover its new day too?
2. **`--carry` can cancel a different meeting in two series that look alike.** A weekly Monday series restated from +13:00 to -11:00 is shown just like a Sunday one that was added at -11:00. Cancel 2027-06-06 in each, and `reschedule --every 'week on Mon' --carry`. The first cancels 06-07 and the second 05-31, since their weeks begin on different days. Should `show` always say so when a week doesn't begin on Monday?
3. **Individual meetings forget which months they were in.** Add `2 months on the 2nd Tue` at 09:00 +13:00, from 2027-02-01 until 2027-12-31. Run `restate 1 -11:00`, `split 1 2027-05-01` and `repattern 2 --every '2 months on the 2nd Mon'`. The calls go from June, August, October and December to May, July, September and November, and only `list` shows it. A series that had stayed monthly would keep its months. Should this one?
4. **`end` can take an earlier meeting off the list, and leave a later one on it.** On the call, move 06-22 to 06-10 and 06-15 to 06-25, and run `end 1 2027-06-15`. `list` loses the meeting on 06-10, which is held and reported, and keeps the one on 06-25 with no reminder. The ticket asks for this. Should `list` mark held changes, or `end` point out a meeting that's left after the last day?
5. **A carried change of time stays on the old day.** On the call, run `change 1 2027-06-08 --at 14:00` and `reschedule 1 --every 'week on Wed' --carry`. That meeting is still on Tuesday at 14:00, though nobody chose its day. Should it go to Wednesday?
6. **A series that an early version kept can bring back a canceled meeting.** With a build from before 78bae21, cancel 06-15 of the call, lengthen 06-08, repattern to Wednesdays and keep 06-08. Today's `repattern 2 --every 'week on Tue' --until 2027-06-30` then lists 06-15 again. Is any such calendar in use?
7. **A meeting can be put at a canceled one's time with no warning,** as by `cancel 1 2027-06-08` and `change 1 2027-06-15 --on 2027-06-08` on the call. Should that warn?
8. **A series that runs "forever" may not be restated.** One at 09:00 -11:00 with `--until 9998-12-31` is refused at +13:00, since its last day would be in 9999. Ending it a day sooner gets round that. Is that enough?

The open question at the top of NOTES.md stands. A cancellation that `end` cleared does apply again when the series is lengthened, and is printed then.

### What's called proved
In a scratch copy, two slips left all 154 claims proved: an edit that never prints the reminder, and refusing every pattern that differs from the present one. README.md now lists both jobs as only tested. It also says that a moved meeting counts by its original day in the proved rules.

## 2027-01-08, a second review, at 2d94629
**No bug was found.** This one looked where the review above didn't, mostly through the `stet release` build.

### What was tried
- 1,000 random runs of 50 commands against a new model, comparing all the text of `show`, of each edit, and of `list` with `--offset`, `--from` and `--until`. They had offsets such as +05:45 and -23:59, month ends, and the years around 1900, 1970, 2000 and 2100. All agreed.
- Four signals and five errors, injected by `strace` at each system call of a `reschedule --starting`. The calendar was always the old one or the new one, and the next edit worked and left no stray file. But see case 9.
- A calendar that's replaced, removed or read during an edit. An edit's output appended to its own calendar, a calendar read from a pipe, all three streams closed, and a limit on file size. Nothing was lost, and the file kept its mode.
- The command line: a missing value, extra operands, `--`, `--carry=false`, titles that look like options, and calendars named `help` or `show`, or with 255 bytes or invalid UTF-8 in their names. `TZ` and the locale made no difference.
- Size. With 5,000 changed meetings, a command takes about 0.01 s. With 1,000 monthly series that run until 2099, it takes 0.8 s.

Not tried: a calendar that several users share, or one on a network disk.

### For the owner to decide
The numbers go on from the list above, which still stands, and "the call" is the same.

9. **A save that's reported as failed may have taken effect.** Run the call's `add` under `strace -e inject=fsync:error=EIO:when=2`, which fails the folder's sync. It exits with 2 and says only "the system reported an error", but the series is in the calendar. Running it again doubles every meeting, and no command removes a series. A `repattern` that fails this way holds its exceptions without printing the reminder. Denying the read of the folder does the same. README.md allows the old calendar or the new one after a failing disk. Should the message say that the edit may have been made?
10. **Canceling by the date that `list` prints can cancel another meeting, for good.** On the call, run `change 1 2027-06-15 --on 2027-06-22 --title Budget` and `change 1 2027-06-08 --on 2027-06-15`. `list` has one meeting on 06-15, a Call. `cancel 1 2027-06-15` leaves that one on, and cancels Budget, since a date is the one that the pattern gives. Should a date be refused when another meeting has been moved to it?
11. **A cancellation that `end` cleared doesn't follow later edits, and nothing says so.** On the call, cancel 06-22 and run `end 1 2027-06-15`, `reschedule 1 --every 'week on Wed' --carry` and `repattern 1 --every 'week on Wed' --until 2027-06-30`. There's a call on Wed 06-23, and nothing is held, though one would still be canceled on Tuesday. Should lengthening a series report the cleared cancellations that it passes over? This bears on the open question in NOTES.md.
12. **A restated pattern is right only up to the series' end.** Add `month on the 2nd Tue` at 09:00 +13:00, from 2027-04-01 until 2027-05-31, and run `restate 1 -11:00`. It's shown as `month on the 2nd Mon`. Lengthening it with that pattern puts June's call on Apia's third Tuesday, 06-15, with no warning. Should `restate` say when its pattern fits only by chance?
13. **`--starting` in the middle of a week can put a call in a canceled week.** On the call, cancel 06-01 and run `reschedule 1 --starting 2027-06-02 --every 'week on Wed' --carry`. There's a call on 06-02, and nothing is held, since the cancellation stays in the earlier series. Should that warn?
14. **A pasted title can be refused for a reason that can't be seen.** One with a tab, or an invisible mark of direction such as U+200E, gets "has to be one line that isn't blank", though it is. Should the message name the character?
