// Takes runs of edits in both the program and the model, and compares them after each one.
import time
import server/scenarios { run_command }
import /src/main { output_of, with_no_calendar }
import /src/model { Change, Plain, Plan, Rule, Zone, date_at, minutes_per_day }

// A step's numbers are taken modulo the count of whatever they choose from.
data Step { series: u8 = 0, choice: u8 = 0, by_date: Bool = false, action: Action }
type Steps = List<Step> where it.size <= 16

type Action =
  | cancel
  | change(Alteration)
  | split
  | split_on(days_from_meeting: Nudge)
  | restate(Zone)
  | repattern(Rule, days_added_before: Nudge?, days_added_after: Nudge?)
  | reschedule(Revision)
  | end
  | end_on(days_from_meeting: Nudge)
  | keep
  | drop

type Nudge = Int where -40 <= it <= 40
type Minute = Int where 0 <= it < minutes_per_day
type Length = Int where 1 <= it <= 3000
type Topic = budget | travel

data Alteration {
  days: i8? = none,
  at: Minute? = none,
  minutes: Length? = none,
  title: Topic? = none,
} where days is not none or at is not none or minutes is not none or title is not none

// `starting` is in days from the step's meeting. `carry` only counts with a rule that allows it.
data Revision {
  starting: Nudge? = none,
  at: Minute? = none,
  minutes: Length? = none,
  title: Topic? = none,
  rule: Rule? = none,
  carry: Bool = false,
} where at is not none or minutes is not none or title is not none or rule is not none

// Takes a step in the model, and returns the command for it and whether the model allowed it.
fn take_step(edit calendar: List<Plain>, step: Step) -> (Text, Bool) {
  id = Int(step.series) % calendar.size + 1
  edit series = calendar[id - 1]
  zone = series.zone
  number = Int(step.choice) % series.instants.size + 1
  instant = series.instants[number - 1]
  meeting = if step.by_date { "{date_at(instant, zone)}" } else { "{number}" }
  match step.action {
    :cancel => ("cancel {id} {meeting}", series.cancel(instant, step.by_date))
    :change(alteration) => {
      change = alteration.change_from(series.call_for(instant)?.start else instant, zone)
      command = "change {id} {meeting}{change_options(change)}"
      (command, series.change(instant, step.by_date, change))
    }
    :split => ("split {id} {meeting}", model.split(edit calendar, id, instant))
    :split_on(day_count) => {
      cut = instant + day_count * minutes_per_day
      ("split {id} {date_at(cut, zone)}", model.split(edit calendar, id, cut))
    }
    :restate(other) => {
      series.restate(other)
      ("restate {id} {other.text}", true)
    }
    :repattern(rule, before, after) => {
      first = before.map(day_count => series.first - day_count * minutes_per_day)
      last = after.map(day_count => series.last + day_count * minutes_per_day)
      var command = "repattern {id} --every '{rule.phrase()}'"
      if first is some(from) { command.add(" --from {date_at(from, zone)}") }
      if last is some(until) { command.add(" --until {date_at(until, zone)}") }
      (command, series.follow(rule, first, last))
    }
    :reschedule(revision) => {
      plan = revision.plan()
      starting = revision.starting.map(day_count => instant + day_count * minutes_per_day)
      var command = "reschedule {id}{plan_options(plan)}"
      if starting is some(cut) { command.add(" --starting {date_at(cut, zone)}") }
      (command, model.reschedule(edit calendar, id, starting, plan))
    }
    :end => ("end {id} {meeting}", series.end(instant))
    :end_on(day_count) => {
      last = instant + day_count * minutes_per_day
      ("end {id} {date_at(last, zone)}", series.end(last))
    }
    :keep => {
      held = instant_to_decide(series, step)
      ("keep {id} {date_at(held, zone)}", model.keep(edit calendar, id, held))
    }
    :drop => {
      held = instant_to_decide(series, step)
      ("drop {id} {date_at(held, zone)}", series.drop(held))
    }
  }
}

// Chooses a held exception, or the series' first day if nothing is held.
fn instant_to_decide(series: Plain, step: Step) -> Int {
  held = series.held()
  if held.is_empty() { series.first } else { held[Int(step.choice) % held.size] }
}

// Returns what to ask of a call that now begins at `start`.
fn Alteration.change_from(self, start: Int, zone: Zone) -> Change {
  Change {
    on: @days.map(day_count => date_at(start + Int(day_count) * minutes_per_day, zone)),
    at: @at,
    minutes: @minutes,
    title: @title.map(topic => copy topic.name),
  }
}

fn Revision.plan(self) -> Plan {
  Plan {
    at: @at,
    minutes: @minutes,
    title: @title.map(topic => copy topic.name),
    rule: @rule,
    carry: @carry and @rule?.unit is some(:week | :month),
  }
}

fn change_options(change: Change) -> Text {
  var options = ""
  if change.on is some(date) { options.add(" --on {date}") }
  if change.at is some(at) { options.add(" --at {model.time_text(at)}") }
  if change.minutes is some(minutes) { options.add(" --minutes {minutes}") }
  if change.title is some(title) { options.add(" --title {title}") }
  options
}

fn plan_options(plan: Plan) -> Text {
  var options = ""
  if plan.at is some(at) { options.add(" --at {model.time_text(at)}") }
  if plan.minutes is some(minutes) { options.add(" --minutes {minutes}") }
  if plan.title is some(title) { options.add(" --title {title}") }
  if plan.rule is some(rule) { options.add(" --every '{rule.phrase()}'") }
  if plan.carry { options.add(" --carry") }
  options
}

fn expect_same_as(calendar: [Plain]) {
  held = calendar.sum(series => series.held().size)
  expect output_of("held", held) == model.held_listing(calendar)
  expect output_of("list --offset +00:00", held) == model.listing(calendar, :utc)

  // Each series says where the weeks that --carry goes by begin, unless that's on Monday.
  shown = output_of("show", held)
  patterns = shown.lines().filter(line => line.contains(" for "))
  expect patterns.map(line => line.cut_text(", in weeks that begin on ").1)
    == calendar.map(series => series.odd_week_start())
}

// Adds a series in Apia, and then takes each step in both the program and the model.
fn expect_agreement(rule: Rule, steps: [Step]) {
  first = (time.parse("2027-12-20T23:30:00+13:00") else panic("not a time")).seconds() / 60
  var calendar: List<Plain> = [Plain { zone: :apia, first, last: first + 193 * minutes_per_day }]
  expect calendar[0].follow(rule)
  with_no_calendar(() => {
    _ = output_of(
      "add Call --from 2027-12-20 --until 2028-06-30 --at 23:30 --offset +13:00 --every '{rule.phrase()}'"
    )
    for step in steps {
      (command, is_allowed) = take_step(edit calendar, step)
      expect run_command("cal {command}").exit_code == if is_allowed { 0 } else { 1 }
      expect_same_as(calendar)
    }
  })
}

test "any run of edits agrees with a plain list of instants" (rule: Rule, steps: Steps)
    with scenarios {
  set_time_limit(120s)
  expect_agreement(rule, steps)
}

// Generated runs seldom line up the steps of the tests below, so these try every case.
test "a new pattern keeps to the same days, weeks or months after a split and a restate"
    with scenarios {
  rule = each(Rule.all.filter(other => other.interval > 1))
  next = each(Rule.all.filter(other => (other.unit, other.interval) == (rule.unit, rule.interval)))
  expect_agreement(rule, [
    Step { action: :split_on(each(1, 20)) },
    Step { series: 1, choice: 1, action: :cancel },
    Step { series: 1, action: :restate(each(Zone.all)) },
    Step { series: 1, action: :repattern(next, none, 40) },
    Step { series: 1, action: :repattern(next, 0, none) },
  ])
}

test "monthly meetings that are restated and split take any new pattern" with scenarios {
  rule = each(Rule.all)
  action: Action = each(
    :repattern(rule, none, none),
    :repattern(rule, 0, none),
    :reschedule(Revision { rule, carry: true }),
    :reschedule(Revision { starting: 1, rule }),
  )
  expect_agreement(each(Rule.first_tuesdays, Rule.last_mondays), [
    Step { action: :restate(:pago_pago) },
    Step { action: :split_on(each(1, 30)) },
    Step { series: 1, action: :cancel },
    Step { series: each(0, 1), action },
  ])
}

test "each part of a split can reach the split on any clock, and no further" with scenarios {
  expect_agreement(:tuesdays, [
    Step { choice: 3, action: :cancel },
    Step { choice: 4, action: :cancel },
    Step { action: :split_on(each(22, 28)) },
    Step { series: 0, action: :restate(each(Zone.all)) },
    Step { series: 1, action: :restate(each(Zone.all)) },
    Step { series: 0, action: :repattern(:every_day, none, 1) },
    Step { series: 1, action: :repattern(:every_day, 1, none) },
    Step { series: 0, action: :repattern(:every_day, 1, 0) },
    Step { series: 1, action: :repattern(:every_day, 0, 1) },
  ])
}

test "any pattern is ended around its exceptions on any clock, and then lengthened" with scenarios {
  rule = each(Rule.all)
  expect_agreement(rule, [
    Step { choice: 1, action: :cancel },
    Step { choice: 2, action: :change(Alteration { days: -40 }) },
    Step { action: :restate(each(Zone.all)) },
    Step { choice: 1, action: :end_on(each(-1, 0, 1)) },
    Step { action: :restate(:apia) },
    Step { action: :repattern(rule, none, 40) },
  ])
}

// A restate can put a moved meeting and its day's own on different dates, or on the same one.
test "a date is refused just when a meeting has been moved to it, on any clock" with scenarios {
  action: Action = each(:cancel, :change(Alteration { minutes: 90 }))
  expect_agreement(:every_day, [
    Step { choice: 2, action: :end },
    Step { choice: 1, action: :change(Alteration { days: each(0, 1), at: each(0, 1439) }) },
    Step { action: :restate(each(Zone.all)) },
    Step { choice: each(0, 1, 2), by_date: true, action },
  ])
}

// Each round makes exceptions of the first meetings, so that later rounds find their days taken.
test "exceptions are carried from any pattern to any other, and back" with scenarios {
  set_time_limit(120s)
  (first, second) = (each(Rule.all), each(Rule.all))
  var steps: List<Step> = [Step { action: :restate(each(Zone.apia, Zone.pago_pago)) }]
  for round, rule in [second, first, second] {
    at = 600 + round
    steps.extend([
      Step { choice: 1, action: :cancel },
      Step { choice: u8(2 * round), action: :change(Alteration { minutes: 90 }) },
      Step { choice: u8(3 - round), action: :change(Alteration { at }) },
      Step { action: :reschedule(Revision { at, minutes: 45 + round, rule, carry: true }) },
    ])
  }

  expect_agreement(first, steps)
}
