// A series and the edits that can be made to it.
//
// In memory, an exception is keyed by its meeting's slot, so no edit can slide it onto another
// meeting. The file's occurrence numbers are worked out afresh on each save, in numbering.stet.
import ./clock { Instant }
import ./schedule { Schedule }

pub type Title = Text where is_title(it), "has to be one line that isn't blank"
pub type Minutes = Int where it >= 1, "has to be 1 or more"

pub data Meeting { title: Title, start: Instant, minutes: Minutes }
pub type Exception = canceled | changed(Meeting)

pub type Series {
  pub readonly title: Title,
  pub readonly minutes: Minutes,
  pub readonly schedule: Schedule,
  pub readonly exceptions: Map<Instant, Exception>,
}
  // A canceled meeting never comes back.
  claim every method {
    every slot: Instant {
      if (old self).is_canceled(slot) { @is_canceled(slot) and @meeting_for(slot) is none }
    }
  }

pub table Refusal  | message: Str {
  no_meetings      | "that pattern has no meetings between its first and last days"
  no_such_series   | "the calendar has no such series"
  no_such_meeting  | "the series has no such meeting"
  meeting_canceled | "that meeting is canceled, and a canceled meeting never comes back"
  out_of_range     | "that needs a date outside the years 0001 to 9998"
}

pub fn is_title(text: Str) -> Bool {
  not text.is_blank() and not text.char_list().any(char => char.is_unsafe_to_print())
}

pub fn Series.new(
  title: Title,
  minutes: Minutes,
  schedule: Schedule,
  take exceptions: Map<Instant, Exception> = Map(),
) -> Series {
  Series { title, minutes, schedule, exceptions }
}

// Returns the meeting that takes place for a slot, which may have been moved to another time.
pub fn Series.meeting_for(self, slot: Instant) -> Meeting? {
  if not @schedule.has(slot) { return none }
  match @exceptions.get(slot) {
    none => Meeting { title: @title, start: slot, minutes: @minutes }
    some(:canceled) => none
    some(:changed(meeting)) => meeting
  }
}

pub fn Series.is_canceled(self, slot: Instant) -> Bool { @exceptions.get(slot) is some(:canceled) }

pub fn Series.cancel(edit self, slot: Instant) {
  claim succeeds == (old self).schedule.has(slot)
  claim if succeeds { @is_canceled(slot) }
  claim differs_only_at(slot, old self, self)

  if not @schedule.has(slot) { fail Refusal.no_such_meeting }
  @exceptions[slot] = :canceled
}

pub fn Series.change(edit self, slot: Instant, meeting: Meeting) {
  claim succeeds == ((old self).meeting_for(slot) is not none)
  claim if succeeds { @meeting_for(slot) == meeting }
  claim differs_only_at(slot, old self, self)

  if not @schedule.has(slot) { fail Refusal.no_such_meeting }
  if @is_canceled(slot) { fail Refusal.meeting_canceled }
  @exceptions[slot] = :changed(meeting)
}

// Whether two series have the same meeting, or the same lack of one, and the same exception.
spec fn agree_on(slot: Instant, a: Series, b: Series) -> Bool {
  a.meeting_for(slot) == b.meeting_for(slot) and a.exceptions.get(slot) == b.exceptions.get(slot)
}

spec fn differs_only_at(slot: Instant, a: Series, b: Series) -> Bool {
  every other: Instant { other == slot or agree_on(other, a, b) }
}
