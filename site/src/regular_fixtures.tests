// The channel that the tests of regular slots start from. Each day is open from 18:00 to 22:00.
import ./fixtures { episode, event, plain_week, show }
import ./planning/filler
import ./planning/plan { Plan }
import ./planning/regulars { Regular, RegularKind }
import ./planning/rollover
import ./planning/serving
import ./planning/standby
import ./planning/wording
import ./rules/program { Program }
import ./rules/slots { Booking }
import ./rules/timetable { Overrun }
import ./rules/week { Day, Second, hour, minute }

pub fn regular(
  series: Str,
  kind: RegularKind,
  days: [Day],
  hours: Int,
  minutes: Int = 0,
) -> Regular {
  Regular { series, kind, days, starts: hours * hour + minutes * minute }
}

// The programs' ids count from 1.
pub fn evenings(programs: [Program]) -> Plan {
  var plan = Plan { week: plain_week() }
  for program in programs { plan.add_program(program) }
  plan.add_event(event("Daytime", :feed, Day.all, starts: (6, 0), minutes: 12 * 60))
  plan.add_event(event("Night", :feed, Day.all, starts: (22, 0), minutes: 8 * 60))
  plan
}

// Six new episodes of an hour, with a slot on Monday, Wednesday and Friday at 20:00.
pub fn routa(showings: Int = 1) -> Plan {
  var plan = evenings(List.filled_by(6, i => Program {
    ..episode("Routa", i + 1, 60),
    showings_left: showings,
  }))

  plan.add_regular(regular("Routa", :new_episodes, [:monday, :wednesday, :friday], 20))
  plan
}

// Four old episodes of half an hour, rerun on weekdays at 19:00 from the second. The third has no
// showings left.
pub fn arkisto() -> Plan {
  var plan = evenings([1, 2, 3, 4].map(number => Program {
    ..episode("Arkisto", number, 30),
    showings_left: if number == 3 { 0 } else { 3 },
    is_shown_before: true,
  }))

  plan.add_regular(Regular { ..regular("Arkisto", :reruns, Day.all[..5], 19), first_rerun: 2 })
  plan
}

// Each episode has a second showing, and there's a slot for it on Tuesday and Thursday at 18:00.
pub fn routa_with_reruns() -> Plan {
  var plan = routa(showings: 2)
  plan.add_regular(regular("Routa", :reruns, [:tuesday, :thursday], 18))
  plan
}

// The game starts at 18:00.
pub fn with_game(take plan: Plan, day: Day, minutes: Int) -> Plan {
  plan.add_event(event("Game", :live, [day], starts: (18, 0), minutes: minutes))
  plan
}

pub fn with_film(take plan: Plan, start: Second, is_pinned: Bool) -> Plan {
  plan.add_program(Program { ..show("Film", 60), is_shown_before: true })
  plan.bookings.push(Booking { program: plan.last_id, start, is_pinned })
  plan
}

pub fn filled(take plan: Plan) -> Plan {
  filler.fill(edit plan, plan.week.span(), 1)
  expect plan.settle().is_empty()
  plan
}

pub fn closed(plan: Plan) -> Plan { rollover.next_week(plan) else panic("the calendar goes on") }

// The week once the standby for its first game is on air.
pub fn late_by(plan: Plan, minutes: Int) -> Plan {
  occurrence =
    plan.entries().first_where(it => it.kind == :live)?.occurrence() else panic("there's no game")
  standby.prepare(plan, Overrun { occurrence, minutes })?.plan else panic("the game is on the air")
}

pub fn missed_days(plan: Plan) -> List<Text> {
  serving.outlook(plan).missed.map(((turn, _)) => "{turn.day.short}")
}

// An episode goes by its kind and number, as in "Mon 20:00 new 1".
pub fn showings(plan: Plan) -> List<Text> {
  plan.entries().filter_map(entry => {
    booking = try entry.booking()
    kind = if entry.kind == :premiere { "new" } else { "rerun" }
    name = plan.library[booking.program].episode.map(number => "{kind} {number}") else entry.name
    "{wording.day_and_time(plan.week, booking.start)} {name}{if booking.is_pinned { ", pinned" } else { "" }}"
  })
}
