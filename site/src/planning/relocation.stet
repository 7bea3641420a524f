// Moves a whole plan to another week, without using up any showings.
import ../rules/schedule { Refused, times_refused }
import ../rules/slots { Booking }
import ../rules/week { Week }
import ./plan { Plan }

// The two look the same in their weeks' grids.
spec fn reads_the_same(was: Booking, from: Week, now: Booking, to: Week) -> Bool {
  now.program == was.program
    and now.is_pinned == was.is_pinned
    and to.day_at(now.start) == from.day_at(was.start)
    and to.time_at(now.start) == from.time_at(was.start)
}

// Each booking keeps its day and its time by the clock, as the fixed events do. It returns those
// whose time the week doesn't have.
pub fn move_to(edit plan: Plan, week: Week) -> List<Refused> {
  spec from = old plan.week
  claim identical(plan, Plan { ..old plan, week, bookings: plan.bookings })
  claim every now in plan.bookings {
    any was in old plan.bookings { reads_the_same(was, from, now, week) }
  }

  claim every was in old plan.bookings {
    times_refused(result, was) > 0
      or any now in plan.bookings { reads_the_same(was, from, now, week) }
  }

  claim every lost in result {
    week.skips(from.clock_at(lost.booking.start)) or lost.booking.start > from.length()
  }

  losses = plan.bookings
    .filter(booking => moved(booking, plan.week, week) is none)
    .map(booking => Refused { booking, reason: :no_room })
  plan.bookings = plan.bookings.filter_map(booking => moved(booking, plan.week, week))
  plan.week = week
  losses
}

fn moved(booking: Booking, from: Week, to: Week) -> Booking? {
  clock = from.clock_at(booking.start)

  // Between two weeks that repeat an hour, it stays in the same one of the two.
  if to.clock_at(booking.start) == clock { return booking }
  start = to.second_at(clock)
  if to.clock_at(start) == clock { Booking { ..booking, start } } else { none }
}
