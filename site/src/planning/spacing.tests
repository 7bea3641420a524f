// The filler's limits, asked of whole weeks and of standbys. The scheduler may go past them by
// hand, so only what a change has added is held to them. The numbers are README.md's.
import ../fixtures { at, episode, event, plain_week, show }
import ../rules/program { Program }
import ../rules/slots { Booking }
import ../rules/timetable { Occurrence, Overrun }
import ./plan { Plan }
import ./weekends { Weekend }
import ./wording

fn is_trailer(plan: Plan, booking: Booking) -> Bool {
  plan.library.get(booking.program)?.genre == :trailer
}

fn added(before: Plan, after: Plan) -> List<Booking> {
  known = Set.of(before.schedule().bookings().map(it => (it.program, it.start)))
  after.schedule().bookings().filter(it => not known.has((it.program, it.start)))
}

// The added showings that start within 3 hours of another of the same program.
fn early_repeats(before: Plan, after: Plan) -> List<Booking> {
  all = after.schedule().bookings()
  added(before, after).filter(it => {
    not is_trailer(after, it)
      and all.any(
        other => other.program == it.program and 0 < (other.start - it.start).abs() < 10_800
      )
  })
}

test "a standby doesn't repeat an episode that's waiting to return" {
  var plan = Plan { week: plain_week() }
  plan.add_event(event("Game", :live, [:saturday], starts: (18, 0), minutes: 120))
  plan.add_event(event("Night", :feed, [:saturday], starts: (0, 0), minutes: 6 * 60))
  plan.add_program(episode("Routa", 1, 30))
  plan.add_program(Program { ..episode("Routa", 2, 30), showings_left: 2 })
  plan.add_program(Program { ..show("Hour", 60), is_shown_before: true })
  plan.add_program(Program { ..show("Film", 90), is_shown_before: true })
  plan.bookings = [(3, 20, 0), (4, 20, 30), (5, 21, 0), (6, 22, 0), (4, 23, 30)].map(
    ((program, hours, minutes)) => Booking {
      program,
      start: at(:saturday, hours, minutes: minutes),
    }
  )
  expect plan.settle().is_empty()

  overrun = Overrun { occurrence: Occurrence { event: 1, day: :saturday }, minutes: 60 }
  late = Weekend { plan, overrun }.standby().plan
  expect early_repeats(plan, late) == []

  // Nothing else fills the three hours to the second.
  shown = late.entries().filter(entry => entry.booking() is not none)
  expect shown.map(it => "{wording.day_and_time(plan.week, it.span().start)} {it.name}")
    == ["Sat 21:00 Routa, ep. 1", "Sat 21:30 Hour", "Sat 22:30 Film"]
}

fn check_weekend(seed: Int) {
  weekend = Weekend(seed)
  expect early_repeats(Plan { ..weekend.plan, bookings: [] }, weekend.plan) == []
  expect early_repeats(weekend.plan, weekend.standby().plan) == []
}

test "busy weekends and their standbys keep the limits" {
  set_time_limit(120s)
  check_weekend(each(0..1000))
}

test "so does any other weekend" (seed: Int) { check_weekend(seed) }
