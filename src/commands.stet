// Carries out a command on a calendar in memory. A series' number is its position, from 1.
import ./arguments {
  Add, Change, Command, HeldDayArgument, MeetingArgument, OffsetArgument, Repattern, Reschedule,
}
import ./bounds { Bounds }
import ./clock { Instant }
import ./days { Day }
import ./effects
import ./pattern { Pattern }
import ./refusals { Refusal }
import ./report
import ./rescheduling
import ./rules
import ./schedule { Schedule }
import ./series { Meeting, Series }
import ./titles { Title }

// What to print, and how many exceptions in the whole calendar still need a decision.
pub data Outcome { text: Text, held_count: Int }

pub fn run(edit calendar: List<Series>, command: Command) -> Outcome {
  claim succeeds == effects.is_allowed(command, old calendar)
  claim if succeeds { effects.is_carried_out(command, old calendar, calendar) }
  claim if fails or command.only_reads() { identical(calendar, old calendar) }
  claim if succeeds { rules.are_obeyed(command, old calendar, calendar) }
  claim if succeeds { (result.held_count > 0) == rules.needs_a_decision(calendar) }

  text = match command {
    :add(title, options) => append(edit calendar, new_series(title, options))
    :show => report.calendar_text(calendar)
    :list(options) => report.agenda_text(calendar, options)
    :cancel(id, meeting) => cancel(edit calendar, id, meeting)
    :change(id, meeting, options) => change(edit calendar, id, meeting, options)
    :split(id, meeting) => split(edit calendar, id, meeting)
    :restate(id, argument) => restate(edit calendar, id, argument)
    :repattern(id, options) => repattern(edit calendar, id, options)
    :reschedule(id, options) => reschedule(edit calendar, id, options)
    :end(id, meeting) => end(edit calendar, id, meeting)
    :held => report.held_text(calendar)
    :keep(id, date) => keep(edit calendar, id, date)
    :drop(id, date) => drop(edit calendar, id, date)
  }

  Outcome { text, held_count: count_held(calendar) }
}

fn count_held(calendar: [Series]) -> Int {
  claim (result > 0) == rules.needs_a_decision(calendar)

  var count = 0
  for i, series in calendar {
    invariant count >= 0 and (count > 0) == rules.needs_a_decision(calendar[..i])

    held = series.held_slots()
    count += held.size
  }

  count
}

// Each edit of a series has a function below, which claims this of its own command. That repeats
// four of `run`'s claims, but the proof needs it: the search gives up on all the edits at once.
spec fn is_as_specified(
  command: Command,
  succeeded: Bool,
  before: [Series],
  after: [Series],
) -> Bool {
  succeeded == effects.is_allowed(command, before)
    and if succeeded {
      effects.is_carried_out(command, before, after) and rules.are_obeyed(command, before, after)
    } else {
      identical(after, before)
    }
}

fn cancel(edit calendar: List<Series>, id: Int, meeting: MeetingArgument) -> Text {
  claim is_as_specified(:cancel(id, meeting), succeeds, old calendar, calendar)

  edit series = calendar[index_of(calendar, id)]
  series.cancel(slot_for(series, meeting))
  finish_edit(edit calendar, id)
}

fn change(edit calendar: List<Series>, id: Int, meeting: MeetingArgument, options: Change) -> Text {
  claim is_as_specified(:change(id, meeting, options), succeeds, old calendar, calendar)

  edit series = calendar[index_of(calendar, id)]
  slot = slot_for(series, meeting)
  series.change(slot, changed_meeting(series, slot, options))
  finish_edit(edit calendar, id)
}

fn split(edit calendar: List<Series>, id: Int, meeting: MeetingArgument) -> Text {
  claim is_as_specified(:split(id, meeting), succeeds, old calendar, calendar)

  edit series = calendar[index_of(calendar, id)]
  spec was = series
  day = day_for(series, meeting)
  later = series.split_off(day)

  // The search needs to be pointed at each part's bounds, and then at the counts of rule 2.
  spec cut = was.schedule.slot_on(day)
  prove effects.is_part(was, series, Bounds { ..was.bounds, closes: cut })
  prove effects.is_part(was, later, Bounds { ..was.bounds, opens: cut })
  text = finish_edit(edit calendar, id, later)
  prove rules.have_same_meetings(old calendar, calendar)
  prove rules.have_same_exceptions(old calendar, calendar)
  text
}

fn restate(edit calendar: List<Series>, id: Int, argument: OffsetArgument) -> Text {
  claim is_as_specified(:restate(id, argument), succeeds, old calendar, calendar)

  edit series = calendar[index_of(calendar, id)]
  series.restate(argument.offset)
  finish_edit(edit calendar, id)
}

fn repattern(edit calendar: List<Series>, id: Int, options: Repattern) -> Text {
  claim is_as_specified(:repattern(id, options), succeeds, old calendar, calendar)

  edit series = calendar[index_of(calendar, id)]
  series.repattern(changed_pattern(series.schedule.pattern, options))
  finish_edit(edit calendar, id)
}

fn reschedule(edit calendar: List<Series>, id: Int, options: Reschedule) -> Text {
  claim is_as_specified(:reschedule(id, options), succeeds, old calendar, calendar)

  edit series = calendar[index_of(calendar, id)]
  meeting = options.starting else {
    series = rescheduling.rescheduled(series, options)
    return finish_edit(edit calendar, id)
  }

  later = rescheduling.split_and_reschedule(edit series, day_for(series, meeting), options)
  finish_edit(edit calendar, id, later)
}

fn end(edit calendar: List<Series>, id: Int, meeting: MeetingArgument) -> Text {
  claim is_as_specified(:end(id, meeting), succeeds, old calendar, calendar)

  edit series = calendar[index_of(calendar, id)]
  spec was = series
  last = day_for(series, meeting)
  series.end_on(last)
  prove effects.is_ended(last, was, series)
  finish_edit(edit calendar, id)
}

fn keep(edit calendar: List<Series>, id: Int, date: HeldDayArgument) -> Text {
  claim is_as_specified(:keep(id, date), succeeds, old calendar, calendar)

  edit series = calendar[index_of(calendar, id)]
  single = series.keep(held_slot_for(series, date))
  finish_edit(edit calendar, id, single)
}

fn drop(edit calendar: List<Series>, id: Int, date: HeldDayArgument) -> Text {
  claim is_as_specified(:drop(id, date), succeeds, old calendar, calendar)

  edit series = calendar[index_of(calendar, id)]
  series.drop(held_slot_for(series, date))
  finish_edit(edit calendar, id)
}

// Appends the series that an edit has made, if there is one. Describes the edited series, and then
// the new one.
fn finish_edit(edit calendar: List<Series>, id: Int, take made: Series? = none) -> Text {
  var text = report.series_text(id, calendar[id - 1])
  if take made is some(series) { text.add(append(edit calendar, series)) }
  text
}

fn index_of(calendar: [Series], id: Int) -> Int {
  if not (1 <= id <= calendar.size) { fail Refusal.no_such_series }
  id - 1
}

fn append(edit calendar: List<Series>, take series: Series) -> Text {
  text = report.series_text(calendar.size + 1, series)
  calendar.push(series)
  text
}

fn new_series(title: Title, options: Add) -> Series {
  from = options.from.day
  repeat = options.every?.repeat else :individual([from])
  pattern =
    Pattern.starting(repeat, from, options.until?.day else from) else fail Refusal.no_meetings
  schedule = Schedule { pattern, at: options.at.time, offset: options.offset.offset }
  Series(title, options.minutes, schedule)
}

fn day_for(series: Series, meeting: MeetingArgument) -> Day {
  claim succeeds == (effects.day_named(meeting, series.schedule) is not none)
  claim if succeeds { effects.day_named(meeting, series.schedule) == result }

  match meeting {
    :number(number) if number < 1 => fail Refusal.no_such_meeting
    :number(number) =>
      series.schedule.pattern.days().get(number - 1) else fail Refusal.no_such_meeting
    :day(day) => day
  }
}

// Returns the slot to cancel or change. A date that a meeting was moved to could mean either that
// meeting or the pattern's.
fn slot_for(series: Series, meeting: MeetingArgument) -> Instant {
  if meeting is :day(day) and series.has_meeting_moved_to(day) { fail Refusal.ambiguous_date }
  series.schedule.slot_on(day_for(series, meeting))
}

fn held_slot_for(series: Series, date: HeldDayArgument) -> Instant {
  series.schedule.held_slot_on(date.day) else fail Refusal.not_held
}

fn changed_pattern(current: Pattern, options: Repattern) -> Pattern {
  until = options.until?.day else current.until
  current.changed(options.every.repeat, options.from?.day, until) else fail Refusal.no_meetings
}

// Whatever the options leave out stays as it is now, including earlier changes.
fn changed_meeting(series: Series, slot: Instant, options: Change) -> Meeting {
  if not series.schedule.has(slot) { fail Refusal.no_such_meeting }
  current = series.meeting_for(slot) else fail Refusal.meeting_canceled
  offset = series.schedule.offset
  day = options.on?.day
    else Day.of(clock.local_day(current.start, offset))
    else fail Refusal.out_of_range
  at = options.at?.time else clock.local_time(current.start, offset)
  Meeting {
    title: options.title else current.title,
    start: clock.instant(day, at, offset),
    minutes: options.minutes else current.minutes,
  }
}
