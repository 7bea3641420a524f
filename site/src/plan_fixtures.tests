// What tests of whole plans share: a small channel, what can happen to its week, and how to read
// that.
import ./fixtures { event, plain_week, show }
import ./planning/filler
import ./planning/plan { Plan }
import ./planning/rollover
import ./planning/standby
import ./planning/wording
import ./rules/program { Program }
import ./rules/slots { Booking }
import ./rules/timetable { ExtraMinutes, Occurrence, Overrun }
import ./rules/week { Day, Second }

// Each day is open from 18:00 to 22:00. The programs' ids count from 1.
pub fn evenings(programs: [Program]) -> Plan {
  var plan = Plan { week: plain_week() }
  for program in programs { plan.add_program(program) }
  plan.add_event(event("Daytime", :feed, Day.all, starts: (6, 0), minutes: 12 * 60))
  plan.add_event(event("Night", :feed, Day.all, starts: (22, 0), minutes: 8 * 60))
  plan
}

// The game starts at 18:00.
pub fn with_game(take plan: Plan, day: Day, minutes: Int) -> Plan {
  plan.add_event(event("Game", :live, [day], starts: (18, 0), minutes: minutes))
  plan
}

// The week has nothing but a game on Saturday from 18:00 to 20:00, which is event 1.
pub fn saturday_game() -> Plan { with_game(Plan { week: plain_week() }, :saturday, 120) }

pub fn saturday_overrun(minutes: ExtraMinutes) -> Overrun {
  Overrun { occurrence: Occurrence { event: 1, day: :saturday }, minutes }
}

pub fn with_film(take plan: Plan, start: Second, is_pinned: Bool) -> Plan {
  plan.add_program(Program { ..show("Film", 60), is_shown_before: true })
  plan.bookings.push(Booking { program: plan.last_id, start, is_pinned })
  plan
}

pub fn filled(take plan: Plan) -> Plan {
  filler.fill(edit plan, plan.week.span(), 1)
  expect plan.settle().is_empty()
  plan
}

pub fn closed(plan: Plan) -> Plan { rollover.next_week(plan) else panic("the calendar goes on") }

// The week once the standby for its first game is on air.
pub fn late_by(plan: Plan, minutes: Int) -> Plan {
  occurrence =
    plan.entries().first_where(it => it.kind == :live)?.occurrence() else panic("there's no game")
  standby.prepare(plan, Overrun { occurrence, minutes })?.plan else panic("the game is on the air")
}

// An episode goes by its kind and number, as in "Mon 20:00 new 1".
pub fn showings(plan: Plan) -> List<Text> {
  plan.entries().filter_map(entry => {
    booking = try entry.booking()
    kind = if entry.kind == :premiere { "new" } else { "rerun" }
    name = plan.library[booking.program].episode.map(number => "{kind} {number}") else entry.name
    "{wording.short_day_and_time(plan.week, booking.start)} {name}{if booking.is_pinned { ", pinned" } else { "" }}"
  })
}
