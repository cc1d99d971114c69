// What the commands print.
import ./arguments { Listing }
import ./clock { Instant, Offset }
import ./days { Weekday }
import ./numbering
import ./pattern { Pattern }
import ./series { Exception, Meeting, Series }
import ./words

data AgendaLine { start: Instant, text: Text }

pub fn calendar_text(calendar: [Series]) -> Text {
  var text = ""
  for index, series in calendar { text.add(series_text(index + 1, series)) }
  text
}

// Describes a series, and each of its meetings that's individual or has an exception.
pub fn series_text(id: Int, series: Series) -> Text {
  schedule = series.schedule
  slots = schedule.slots()
  numbered = numbering.number_exceptions(slots, series.exceptions)
  var text = "series {id}: {series.title}\n"
  text.add("  {words.repeat_text(schedule.pattern.repeat)} at {words.time_text(schedule.at)}")
  text.add(" {words.offset_text(schedule.offset)} for {series.minutes} min")
  text.add("{week_start_note(schedule.pattern)}\n")
  text.add("  from {words.day_text(schedule.pattern.from)}")
  text.add(
    " until {words.day_text(schedule.pattern.until)}, {slots.size.with_noun("occurrence")}\n"
  )
  for index, slot in slots {
    exception = numbered.by_number.get(index + 1)
    if exception is none and schedule.pattern.repeat is not :individual(_) { continue }
    text.add("  #{index + 1} {words.day_text(clock.local_day(slot, schedule.offset))}")
    if exception is some(found) { text.add(" {exception_text(found, schedule.offset)}") }
    text.add("\n")
  }

  for slot in series.held_slots() { text.add("  held: {held_exception_text(series, slot)}\n") }
  text
}

pub fn held_text(calendar: [Series]) -> Text {
  var text = ""
  for index, series in calendar {
    for slot in series.held_slots() {
      text.add("series {index + 1}: {held_exception_text(series, slot)}\n")
    }
  }

  text
}

// Lists the meetings that take place. Those that start together are in order of series and number.
pub fn agenda_text(calendar: [Series], options: Listing) -> Text {
  var lines = List<AgendaLine>()
  for series_index, series in calendar {
    offset = options.offset?.offset else series.schedule.offset
    for index, slot in series.schedule.slots() {
      meeting = series.meeting_for(slot) else continue
      day = clock.local_day(meeting.start, offset)
      if options.from is some(from) and day < from.day { continue }
      if options.until is some(until) and day > until.day { continue }
      text = "{meeting_text(meeting, offset)} (series {series_index + 1} #{index + 1})\n"
      lines.push(AgendaLine { start: meeting.start, text })
    }
  }

  lines.sort_by_int(line => line.start)
  var text = ""
  for line in lines { text.add(line.text) }
  text
}

// Even if no week is skipped, the day that begins one decides where --carry takes an exception.
fn week_start_note(pattern: Pattern) -> Text {
  start = Weekday.of(pattern.anchor)
  if pattern.repeat is not :weekly(_, _) or start == :mon { return "" }
  ", in weeks that begin on {start.label}"
}

fn held_exception_text(series: Series, slot: Instant) -> Text {
  offset = series.schedule.offset
  exception = series.exceptions.get(slot) else panic("a held slot has an exception")
  "{words.day_text(clock.local_day(slot, offset))} {exception_text(exception, offset)}"
}

fn exception_text(exception: Exception, offset: Offset) -> Text {
  match exception {
    :canceled | :settled => "canceled"
    :changed(meeting) => "changed to {meeting_text(meeting, offset)}"
  }
}

fn meeting_text(meeting: Meeting, offset: Offset) -> Text {
  "{words.instant_text(meeting.start, offset)}, {meeting.minutes} min, {meeting.title}"
}
