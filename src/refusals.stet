// Why an edit may be refused, in the words that the user is given.

pub table Refusal  | message: Str {
  no_meetings      | "that pattern has no meetings between its first and last days"
  no_such_series   | "the calendar has no such series"
  no_such_meeting  | "the series has no such meeting"
  ambiguous_date   | "a meeting was moved to that date, so give an occurrence number"
  meeting_canceled | "that meeting is canceled, and a canceled meeting never comes back"
  empty_part       | "a split has to leave an occurrence on each side"
  out_of_bounds    | "a pattern can't reach past where its series was split, or past a kept meeting"
  ends_too_soon    | "ending the series on that day would leave it no occurrence"
  ends_too_late    | "that day is after the series' last day"
  not_held         | "no exception for that day is waiting for a decision"
  out_of_range     | "that needs a date outside the years 0001 to 9998"
}
