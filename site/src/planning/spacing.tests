// The filler's limits, asked of whole weeks and of standbys. The scheduler may go past them by
// hand, so only what a change has added is held to them. The numbers are README.md's.
import ../fixtures { at, episode, event, plain_week, show, trailer, week_of }
import ../plan_fixtures { late_by, saturday_game }
import ../rules/program { Program }
import ../rules/slots { Booking }
import ../rules/timetable { Overrun }
import ../rules/week { Day, Span }
import ./drawn { DrawnPlan }
import ./filler
import ./plan { Plan }
import ./sample
import ./weekends { Weekend, with_regular_slots }
import ./wording

fn is_trailer(plan: Plan, booking: Booking) -> Bool {
  plan.library.get(booking.program)?.genre == :trailer
}

fn added(before: Plan, after: Plan) -> List<Booking> {
  known = Set.of(before.schedule().bookings().map(it => (it.program, it.start)))
  after.schedule().bookings().filter(it => not known.has((it.program, it.start)))
}

// The added showings that start within 3 hours of another of the same program.
fn early_repeats(before: Plan, after: Plan) -> List<Booking> {
  all = after.schedule().bookings()
  added(before, after).filter(it => {
    not is_trailer(after, it)
      and all.any(
        other => other.program == it.program and 0 < (other.start - it.start).abs() < 10_800
      )
  })
}

// The runs of trailers that last over 3 minutes, and have one that was added.
fn long_breaks(before: Plan, after: Plan) -> List<Span> {
  var runs = List<Span>()
  for slot in after.schedule().slots {
    if not (slot.booking() is some(booking) and is_trailer(after, booking)) { continue }
    start = if runs.last()?.end == slot.span.start { runs.pop()?.start } else { none }
    runs.push(Span { start: start else slot.span.start, end: slot.span.end })
  }

  fresh = added(before, after)
  runs.filter(run => run.length() > 180 and fresh.any(booking => run.has(booking.start)))
}

fn check_limits(before: Plan, after: Plan) {
  expect early_repeats(before, after) == []
  expect long_breaks(before, after) == []
}

// Fills the week, and then refills each day in turn.
fn check_fills(empty: Plan, seed: Int) -> Plan {
  var plan = copy empty
  filler.fill(edit plan, plan.week.span(), seed)
  check_limits(empty, plan)
  for day in Day.all {
    filler.refill(edit plan, plan.week.span_of(day), seed + 1)
    check_limits(empty, plan)
  }

  plan
}

test "a break that runs through 06:00 is one break, though its days are filled apart" {
  var plan = Plan { week: plain_week() }
  plan.add_event(event("Night", :feed, [:monday], starts: (6, 0), minutes: 24 * 60 - 2))
  plan.add_event(event("News", :news, [:tuesday], starts: (6, 2)))
  for title in ["A", "B"] { plan.add_program(trailer(title, 60)) }
  for day in each([Day.monday, :tuesday], [Day.tuesday, :monday]) {
    filler.fill(edit plan, plan.week.span_of(day), 1)
  }

  expect plan.schedule().bookings().size == 3
}

test "pinned trailers count toward the break that they're in" {
  var plan = Plan { week: plain_week() }
  plan.add_program(Program { ..trailer("Appeal", 120), showings_left: 1 })
  for title in ["A", "B"] { plan.add_program(trailer(title, 60)) }
  plan.bookings = [Booking { program: 1, start: each(0, 120), is_pinned: true }]
  filler.fill(edit plan, Span { start: 0, end: 240 }, 1)
  expect plan.schedule().gap_seconds(Span { start: 0, end: 240 }) == 60
}

test "the gaps on both sides of a pinned trailer make one break" {
  var plan = Plan { week: plain_week() }
  plan.add_program(Program { ..trailer("Appeal", 20), showings_left: 1 })
  plan.add_program(trailer("A", 90))
  plan.bookings = [Booking { program: 1, start: 90, is_pinned: true }]
  filler.fill(edit plan, Span { start: 0, end: 200 }, 1)
  expect plan.schedule().bookings().map(booking => booking.start) == [0, 90]
}

test "a standby doesn't repeat an episode that's waiting to return" {
  var plan = saturday_game()
  plan.add_event(event("Night", :feed, [:saturday], starts: (0, 0), minutes: 6 * 60))
  plan.add_program(episode("Routa", 1, 30))
  plan.add_program(Program { ..episode("Routa", 2, 30), showings_left: 2 })
  plan.add_program(Program { ..show("Hour", 60), is_shown_before: true })
  plan.add_program(Program { ..show("Film", 90), is_shown_before: true })
  plan.bookings = [(3, 20, 0), (4, 20, 30), (5, 21, 0), (6, 22, 0), (4, 23, 30)].map(
    ((program, hours, minutes)) => Booking {
      program,
      start: at(:saturday, hours, minutes: minutes),
    }
  )
  expect plan.settle().is_empty()

  late = late_by(plan, 60)
  expect early_repeats(plan, late) == []

  // Nothing else fills the three hours to the second.
  shown = late.entries().filter(entry => entry.booking() is not none)
  expect shown.map(it => "{wording.short_day_and_time(plan.week, it.span().start)} {it.name}")
    == ["Sat 21:00 Routa, ep. 1", "Sat 21:30 Hour", "Sat 22:30 Film"]
}

fn check_weekend(seed: Int) {
  weekend = Weekend(seed)
  check_limits(Plan { ..weekend.plan, bookings: [] }, weekend.plan)
  check_limits(weekend.plan, weekend.standby().plan)

  var refilled = copy weekend.plan
  filler.refill(edit refilled, refilled.week.span_of(Day.all[5 + seed.floor_mod(2)]), seed)
  check_limits(weekend.plan, refilled)
}

test "busy weekends and their standbys keep the limits" {
  set_time_limit(120s)
  check_weekend(each(0..1000))
}

test "weeks with regular slots keep the limits on repeats and breaks" {
  set_time_limit(120s)
  weekend = with_regular_slots(each(0..400), :tuesday)
  check_limits(Plan { ..weekend.plan, bookings: [] }, weekend.plan)
  check_limits(weekend.plan, weekend.standby().plan)
}

test "a weekend from any seed keeps the limits on repeats and breaks" (seed: Int) {
  check_weekend(seed)
}

test "a drawn week keeps the limits, through a refill of each day" (drawn: DrawnPlan, seed: u8) {
  set_time_limit(120s)
  _ = check_fills(drawn.plan(), seed)
}

test "the sample's week and its standbys keep the limits" {
  set_time_limit(120s)
  week = week_of(each("2027-01-11", "2027-03-22", "2027-10-25"))
  plan = check_fills(sample.plan_for(week), 1)
  for entry in plan.entries().filter(entry => entry.kind == :live) {
    occurrence = entry.occurrence() else panic("a game is an event")
    for minutes in [5, 30, 90] {
      check_limits(plan, Weekend { plan, overrun: Overrun { occurrence, minutes } }.standby().plan)
    }
  }
}
