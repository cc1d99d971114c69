// Carries out a command on a calendar in memory. A series' number is its position, from 1.
import ./arguments { Add, Change, Command, HeldDayArgument, MeetingArgument, Repattern, Reschedule }
import ./clock { Instant, Offset }
import ./days { Day }
import ./effects
import ./pattern { Pattern }
import ./refusals { Refusal }
import ./report
import ./rescheduling
import ./rules
import ./schedule { Schedule }
import ./series { Meeting, Series }
import ./titles { Title }

// What to print, and how many exceptions in the whole calendar still need a decision.
pub data Outcome { text: Text, held_count: Int }

pub fn run(edit calendar: List<Series>, command: Command) -> Outcome {
  claim succeeds == effects.is_allowed(command, old calendar)
  claim if succeeds { effects.is_carried_out(command, old calendar, calendar) }
  claim if fails or command.only_reads() { identical(calendar, old calendar) }
  claim if succeeds { rules.are_obeyed(command, old calendar, calendar) }
  claim if succeeds { (result.held_count > 0) == rules.needs_a_decision(calendar) }

  text = match command {
    :add(title, options) => append(edit calendar, new_series(title, options))
    :show => report.calendar_text(calendar)
    :list(options) => report.agenda_text(calendar, options)
    :cancel(id, meeting) => cancel(edit calendar, id, meeting)
    :change(id, meeting, options) => change(edit calendar, id, meeting, options)
    :split(id, meeting) => split(edit calendar, id, meeting)
    :restate(id, argument) => restate(edit calendar, id, argument.offset)
    :repattern(id, options) =>
      edit_series(edit calendar, id, (edit series) => repattern(edit series, options))
    :reschedule(id, options) => reschedule(edit calendar, id, options)
    :end(id, meeting) => end(edit calendar, id, meeting)
    :held => report.held_text(calendar)
    :keep(id, date) => keep(edit calendar, id, date)
    :drop(id, date) =>
      edit_series(edit calendar, id, (edit series) => series.drop(held_slot_for(series, date)))
  }

  Outcome { text, held_count: count_held(calendar) }
}

fn count_held(calendar: [Series]) -> Int {
  claim (result > 0) == rules.needs_a_decision(calendar)

  var count = 0
  for i, series in calendar {
    invariant count >= 0 and (count > 0) == rules.needs_a_decision(calendar[..i])

    held = series.held_slots()
    count += held.size
  }

  count
}

// Edits one series, and describes it as it then is.
fn edit_series(
  edit calendar: List<Series>,
  id: Int,
  change: fn(edit Series) fails Refusal,
) -> Text {
  edit series = calendar[index_of(calendar, id)]
  change(edit series)
  report.series_text(id, series)
}

fn cancel(edit calendar: List<Series>, id: Int, meeting: MeetingArgument) -> Text {
  spec command = Command.cancel(id, meeting)
  claim succeeds == effects.is_allowed(command, old calendar)
  claim if succeeds { effects.is_carried_out(command, old calendar, calendar) }
  claim if succeeds { rules.are_obeyed(command, old calendar, calendar) }
  claim if fails { identical(calendar, old calendar) }

  edit_series(edit calendar, id, (edit series) => series.cancel(slot_for(series, meeting)))
}

fn change(edit calendar: List<Series>, id: Int, meeting: MeetingArgument, options: Change) -> Text {
  spec command = Command.change(id, meeting, options)
  claim succeeds == effects.is_allowed(command, old calendar)
  claim if succeeds { effects.is_carried_out(command, old calendar, calendar) }
  claim if succeeds { rules.are_obeyed(command, old calendar, calendar) }
  claim if fails { identical(calendar, old calendar) }

  edit_series(edit calendar, id, (edit series) => {
    slot = slot_for(series, meeting)
    series.change(slot, changed_meeting(series, slot, options))
  })
}

fn split(edit calendar: List<Series>, id: Int, meeting: MeetingArgument) -> Text {
  claim rules.have_same_meetings(old calendar, calendar)
  claim rules.have_same_exceptions(old calendar, calendar)
  claim if succeeds {
    rules.revives_nothing((old calendar)[id - 1], calendar[(old calendar).size], 0)
  }

  edit series = calendar[index_of(calendar, id)]
  later = series.split_off(day_for(series, meeting))
  earlier_text = report.series_text(id, series)
  earlier_text + append(edit calendar, later)
}

fn restate(edit calendar: List<Series>, id: Int, offset: Offset) -> Text {
  claim rules.have_same_meetings(old calendar, calendar)
  claim rules.have_same_exceptions(old calendar, calendar)

  edit_series(edit calendar, id, (edit series) => series.restate(offset))
}

fn repattern(edit series: Series, options: Repattern) {
  current = series.schedule.pattern
  until = options.until?.day else current.until
  pattern =
    current.changed(options.every.repeat, options.from?.day, until) else fail Refusal.no_meetings
  series.repattern(pattern)
}

fn reschedule(edit calendar: List<Series>, id: Int, options: Reschedule) -> Text {
  spec command = Command.reschedule(id, options)
  claim succeeds == effects.is_allowed(command, old calendar)
  claim if succeeds { effects.is_carried_out(command, old calendar, calendar) }
  claim if succeeds { rules.are_obeyed(command, old calendar, calendar) }
  claim if fails { identical(calendar, old calendar) }

  edit series = calendar[index_of(calendar, id)]
  meeting = options.starting else {
    series = rescheduling.rescheduled(series, options)
    return report.series_text(id, series)
  }

  later = rescheduling.split_and_reschedule(edit series, day_for(series, meeting), options)
  earlier_text = report.series_text(id, series)
  earlier_text + append(edit calendar, later)
}

fn end(edit calendar: List<Series>, id: Int, meeting: MeetingArgument) -> Text {
  spec command = Command.end(id, meeting)
  claim succeeds == effects.is_allowed(command, old calendar)
  claim if succeeds { effects.is_carried_out(command, old calendar, calendar) }
  claim if succeeds { rules.are_obeyed(command, old calendar, calendar) }
  claim if fails { identical(calendar, old calendar) }

  edit_series(edit calendar, id, (edit series) => series.end_on(day_for(series, meeting)))
}

fn keep(edit calendar: List<Series>, id: Int, date: HeldDayArgument) -> Text {
  edit series = calendar[index_of(calendar, id)]
  kept = series.keep(held_slot_for(series, date))
  var text = report.series_text(id, series)
  if kept is some(single) { text.add(append(edit calendar, single)) }
  text
}

fn index_of(calendar: [Series], id: Int) -> Int {
  if not (1 <= id <= calendar.size) { fail Refusal.no_such_series }
  id - 1
}

fn append(edit calendar: List<Series>, take series: Series) -> Text {
  text = report.series_text(calendar.size + 1, series)
  calendar.push(series)
  text
}

fn new_series(title: Title, options: Add) -> Series {
  from = options.from.day
  repeat = options.every?.repeat else :individual([from])
  pattern =
    Pattern.starting(repeat, from, options.until?.day else from) else fail Refusal.no_meetings
  schedule = Schedule { pattern, at: options.at.time, offset: options.offset.offset }
  Series(title, options.minutes, schedule)
}

fn day_for(series: Series, meeting: MeetingArgument) -> Day {
  match meeting {
    :number(number) if number < 1 => fail Refusal.no_such_meeting
    :number(number) =>
      series.schedule.pattern.days().get(number - 1) else fail Refusal.no_such_meeting
    :day(day) => day
  }
}

// Returns the slot to cancel or change. A date that a meeting was moved to could mean either that
// meeting or the pattern's.
fn slot_for(series: Series, meeting: MeetingArgument) -> Instant {
  if meeting is :day(day) and series.has_meeting_moved_to(day) { fail Refusal.ambiguous_date }
  series.schedule.slot_on(day_for(series, meeting))
}

fn held_slot_for(series: Series, date: HeldDayArgument) -> Instant {
  series.schedule.held_slot_on(date.day) else fail Refusal.not_held
}

// Whatever the options leave out stays as it is now, including earlier changes.
fn changed_meeting(series: Series, slot: Instant, options: Change) -> Meeting {
  if not series.schedule.has(slot) { fail Refusal.no_such_meeting }
  current = series.meeting_for(slot) else fail Refusal.meeting_canceled
  offset = series.schedule.offset
  day = options.on?.day
    else Day.of(clock.local_day(current.start, offset))
    else fail Refusal.out_of_range
  at = options.at?.time else clock.local_time(current.start, offset)
  Meeting {
    title: options.title else current.title,
    start: clock.instant(day, at, offset),
    minutes: options.minutes else current.minutes,
  }
}
