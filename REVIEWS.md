# Reviews

## 2027-01-08, at 9726040
**No bug was found.**

### What was tried
All of it was run through the built program.
- 1,600 random runs of 45 commands, using every edit, against a separate model. Exit codes, `list`, `held` and the reminder always agreed. After each restate of a monthly or individual series, a search of monthly patterns confirmed the choice between a pattern and individual meetings.
- Odd titles, dates, times and patterns, the largest intervals and lengths, backward ranges, a two-day restate, and exceptions held in the year 9999.
- A calendar cut short at each byte, damaged at each byte, doubled, empty, or altered under a good checksum. Also a symbolic link, a dangling one, a folder and a named pipe. Nothing panicked, and no damaged file was written over.
- 100 cancellations at once, half of them through a link, and 30 `add`s at once on a new file. None was lost.
- A closed or full output. The exit code is 3, and the reminder is still printed.
- Size. Listing a daily series of 10,000 years takes about 1 s. With 40 monthly series that run until 9998, a command takes 2 to 3.5 s.

### For the owner to decide
None of these breaks a rule in README.md or NOTES.md, but each could hurt a user. "The call" is `add Call --from 2027-05-18 --until 2027-06-30 --every 'week on Tue' --at 09:00 --offset +13:00`.
1. **A meeting that was moved and then canceled can seem to come back.** On the call, run `change 1 2027-06-08 --on 2027-06-09`, `cancel 1 2027-06-08` and `repattern 1 --every 'week on Tue,Wed'`. `list` has a call on Wed 06-09 at 09:00, the very time that people were told was off, and nothing is held. Should canceling a moved meeting cover its new day too?
2. **`--carry` can cancel a different meeting in two series that look alike.** A weekly Monday series restated from +13:00 to -11:00 is shown just like a Sunday one that was added at -11:00. Cancel 2027-06-06 in each, and `reschedule --every 'week on Mon' --carry`. The first cancels 06-07 and the second 05-31, since their weeks begin on different days. Should `show` always say so when a week doesn't begin on Monday?
3. **Individual meetings forget which months they were in.** Add `2 months on the 2nd Tue` at 09:00 +13:00, from 2027-02-01 until 2027-12-31. Run `restate 1 -11:00`, `split 1 2027-05-01` and `repattern 2 --every '2 months on the 2nd Mon'`. The calls go from June, August, October and December to May, July, September and November, and only `list` shows it. A series that had stayed monthly would keep its months. Should this one?
4. **`end` can take an earlier meeting off the list, and leave a later one on it.** On the call, move 06-22 to 06-10 and 06-15 to 06-25, and run `end 1 2027-06-15`. `list` loses the meeting on 06-10, which is held and reported, and keeps the one on 06-25 with no reminder. The ticket asks for this. Should `list` mark held changes, or `end` point out a meeting that's left after the last day?
5. **A carried change of time stays on the old day.** On the call, run `change 1 2027-06-08 --at 14:00` and `reschedule 1 --every 'week on Wed' --carry`. That meeting is still on Tuesday at 14:00, though nobody chose its day. Should it go to Wednesday?
6. **A series that an early version kept can bring back a canceled meeting.** With a build from before 78bae21, cancel 06-15 of the call, lengthen 06-08, repattern to Wednesdays and keep 06-08. Today's `repattern 2 --every 'week on Tue' --until 2027-06-30` then lists 06-15 again. Is any such calendar in use?
7. **A meeting can be put at a canceled one's time with no warning,** as by `cancel 1 2027-06-08` and `change 1 2027-06-15 --on 2027-06-08` on the call. Should that warn?
8. **A series that runs "forever" may not be restated.** One at 09:00 -11:00 with `--until 9998-12-31` is refused at +13:00, since its last day would be in 9999. Ending it a day sooner gets round that. Is that enough?

The open question at the top of NOTES.md stands. A cancellation that `end` cleared does apply again when the series is lengthened, and is printed then.

### What's called proved
In a scratch copy, two slips left all 154 claims proved: an edit that never prints the reminder, and refusing every pattern that differs from the present one. README.md now lists both jobs as only tested. It also says that a moved meeting counts by its original day in the proved rules.
