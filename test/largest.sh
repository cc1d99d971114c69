#!/bin/sh
# Runs the longest series that the dates allow through each command of $PROGRAM.
set -eu

# Prints a checksum of a calendar's meetings, without their series and numbers.
meetings() {
  "$PROGRAM" "$1" list --offset +00:00 > listed
  cut -d '(' -f 1 listed | cksum
}

for pattern in day 'month on the 2nd Tue'; do
  rm -f cal
  "$PROGRAM" cal add Call --from 0001-01-03 --until 9998-12-29 --at 09:00 --offset +13:00 \
    --every "$pattern" > out
  "$PROGRAM" cal cancel 1 9000-01-14 > out
  "$PROGRAM" cal change 1 9000-02-11 --at 14:00 > out
  "$PROGRAM" cal change 1 9000-03-11 --at 15:00 > out
  before=$(meetings cal)

  "$PROGRAM" cal restate 1 -11:00 > out
  "$PROGRAM" cal split 1 5000-01-01 > out
  [ "$(meetings cal)" = "$before" ]
  "$PROGRAM" cal show > out
  grep -q 'Mon 9000-01-13 canceled' out

  cp cal ended
  "$PROGRAM" ended end 2 9998-12-28 > out
  [ "$(meetings ended)" = "$before" ]
  "$PROGRAM" ended end 2 8999-12-31 > out 2> err
  grep -q 'until Tue 8999-12-31' out
  grep -q '2 exceptions held' err
  "$PROGRAM" ended repattern 2 --every day --until 9998-12-28 > out
  grep -q '#[0-9]* Mon 9000-01-13 canceled' out

  cp cal monthly
  "$PROGRAM" monthly repattern 2 --every '2 months on the 2nd Mon' > out 2> err
  grep -q '#[0-9]* Mon 9000-01-13 canceled' out
  "$PROGRAM" monthly change 2 1 --on 9000-05-12 > out 2> err
  if "$PROGRAM" monthly cancel 2 9000-05-12 > out 2> err; then exit 1; fi
  grep -q 'occurrence number' err

  cp cal later
  "$PROGRAM" later reschedule 2 --starting 8000-01-01 --at 10:00 --title Talofa > out
  grep -q 'Mon 9000-01-13 canceled' out
  "$PROGRAM" later reschedule 3 --every 'week on Fri' --carry > out 2> err
  case $pattern in
    day) grep -q 'held: Mon 9000-01-13 canceled' out ;;
    *) grep -q '#[0-9]* Fri 9000-01-17 canceled' out ;;
  esac

  "$PROGRAM" cal repattern 2 --every 'week on Fri' > out 2> err
  "$PROGRAM" cal keep 2 9000-02-10 > out 2> err
  "$PROGRAM" cal drop 2 9000-03-10 > out 2> err
  [ "$("$PROGRAM" cal held 2> err)" = 'series 2: Mon 9000-01-13 canceled' ]
done
