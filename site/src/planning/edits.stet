// The changes that the scheduler makes by hand. None of them ever costs her another pin.
import ../rules/ledger { Refusal }
import ../rules/program { Library }
import ../rules/schedule { Refused, Schedule, times_granted, times_refused }
import ../rules/slots { Booking, Slot, run_without_a_break }
import ../rules/week { Second, Span, Week }
import ./plan { Plan }

// An Int is the id of the event or the program that's in the way.
pub type Obstacle = rule(Refusal) | event(Int) | pin(Int) | needed_by_pin(Int)

spec fn is_shown(booking: Booking, plan: Plan) -> Bool {
  times_granted(plan.schedule().slots, booking) > 0
}

// Each pin that was on the schedule still is, apart from one that starts at `except`.
spec fn keeps_pins(before: Plan, after: Plan, except: Second?) -> Bool {
  every slot in before.schedule().slots {
    if slot.booking() is some(booking) and booking.is_pinned and booking.start != except {
      is_shown(booking, after)
    }
  }
}

pub fn set_pinned(edit plan: Plan, start: Second, is_pinned: Bool) {
  for edit booking in plan.bookings {
    if booking.start == start { booking.is_pinned = is_pinned }
  }
}

// If that was an episode's first showing, the later episodes go too when the plan is settled.
pub fn remove(edit plan: Plan, start: Second) {
  claim if fails {
    identical(plan, old plan)
  } else {
    every booking in old plan.bookings {
      if booking.is_pinned and booking.start != start { is_shown(booking, plan) }
    }
  }

  claim if succeeds {
    every booking in plan.bookings { booking.start != start }
  }

  bookings = plan.bookings.filter(booking => booking.start != start)
  rebook(edit plan, bookings)
}

// Pins a program at a time, in place of whatever unpinned things are there. `replacing` is the
// start of a booking to take away first, even if it's pinned, as when a showing is moved. It
// returns any other booking that it takes off.
pub fn place(edit plan: Plan, id: Int, start: Second, replacing: Second? = none) -> List<Refused> {
  claim if fails { identical(plan, old plan) } else { keeps_pins(old plan, plan, replacing) }
  claim if succeeds {
    is_shown(Booking { program: id, start, is_pinned: true }, plan)
  }

  // Nothing goes without a word, apart from what she has asked to put this in place of.
  spec end = start + (old plan.library.get(id)?.length else 0)
  claim if succeeds {
    every slot in (old plan).schedule().slots {
      if slot.booking() is some(booking) and not plan.bookings.has(booking) {
        booking.start == replacing
          or (slot.span.start < end and start < slot.span.end)
          or times_refused(result, booking) > 0
      }
    }
  }

  if Spot(plan, start, replacing).obstacle_to(id) is some(obstacle) { fail obstacle }
  program = plan.library.get(id) else panic("a missing program is an obstacle")
  span = Span { start, end: start + program.length }
  var bookings = slots_without(plan, replacing)
    .filter(slot => not slot.span.overlaps(span))
    .filter_map(slot => slot.booking())

  // If the filler has used up the showings, it gives back the last of them.
  var losses = List<Refused>()
  if bookings.count(booking => booking.program == id) >= program.showings_left {
    spare = bookings.find_last_where(booking => booking.program == id and not booking.is_pinned)
    booking = bookings.remove(spare else panic("having only pinned showings is an obstacle"))
    losses.push(Refused { booking, reason: :no_showings_left })
  }

  bookings.push(Booking { program: id, start, is_pinned: true })
  rebook(edit plan, bookings)
  losses
}

fn slots_without(plan: Plan, replacing: Second?) -> List<Slot> {
  claim is_in_order(result)
  claim every slot in plan.schedule().slots { slot.span.start == replacing or result.has(slot) }

  proof slots_are_in_order(plan.schedule().slots, plan.week.length())
  plan.schedule().slots.filter(slot => slot.booking() is none or slot.span.start != replacing)
}

spec fn is_in_order(slots: [Slot]) -> Bool {
  every i in 0..slots.size {
    every j in 0..i { slots[j].span.start <= slots[i].span.start }
  }
}

proof fn slots_are_in_order(slots: [Slot], end: Int) {
  require run_without_a_break(slots, end)
  claim is_in_order(slots) and every slot in slots { slot.span.start <= end }

  if slots.last() is some(last) { slots_are_in_order(slots[..slots.size - 1], last.span.start) }
}

// No pin is on the air from `start` up to `limit`.
spec fn is_clear_of_pins(slots: [Slot], start: Int, limit: Int) -> Bool {
  every slot in slots {
    if slot.content is :program(_, true) and slot.span.end > start {
      limit <= max(start, slot.span.start)
    }
  }
}

// Gives the plan these bookings, unless that would lose a pin.
fn rebook(edit plan: Plan, take bookings: List<Booking>) {
  claim if fails {
    identical(plan, old plan)
  } else {
    identical(plan, Plan { ..old plan, bookings })
  }

  claim if succeeds {
    every booking in bookings {
      if booking.is_pinned { is_shown(booking, plan) }
    }
  }

  refused = Schedule(plan.timetable(), plan.library, bookings).refused
  if refused.first_where(it => it.booking.is_pinned) is some(lost) {
    fail Obstacle.needed_by_pin(lost.booking.program)
  }

  plan.bookings = bookings
}

// A time at which a program might be placed, which can quickly say what's against each one.
pub type Spot {
  week: Week,
  library: Library,
  start: Second,
  // How often each program has been shown in full by then.
  times_shown: Map<Int, Int>,
  times_pinned: Map<Int, Int>,
  // There's room up to the next event or pin, or else to the week's end.
  pub readonly limit: Second,
  at_limit: Obstacle,
}

pub fn Spot.new(plan: Plan, start: Second, replacing: Second?) -> Spot {
  claim result.start == start and identical(result.library, plan.library)
  claim is_clear_of_pins(slots_without(plan, replacing), start, result.limit)

  slots = slots_without(plan, replacing)
  var times_shown = Map<Int, Int>(), times_pinned = Map<Int, Int>()
  for slot in slots {
    :program(id, is_pinned) = slot.content else continue
    if slot.span.end <= start { times_shown.get_or_insert(id, 0) += 1 }
    if is_pinned { times_pinned.get_or_insert(id, 0) += 1 }
  }

  (limit, at_limit) = next_fixture(slots, start) else (plan.week.length(), Obstacle.rule(:no_room))
  Spot { week: plan.week, library: plan.library, start, times_shown, times_pinned, limit, at_limit }
}

fn next_fixture(slots: [Slot], start: Second) -> (Second, Obstacle)? {
  proved require is_in_order(slots)
  claim is_clear_of_pins(slots, start, result?.0 else Int.max_value())

  for slot in slots {
    if slot.span.end <= start { continue }
    limit = max(start, slot.span.start)
    if slot.content is :event(occurrence) { return (limit, :event(occurrence.event)) }
    if slot.content is :program(id, true) { return (limit, :pin(id)) }
  }

  none
}

pub fn Spot.obstacle_to(self, id: Int) -> Obstacle? {
  program = @library.get(id) else return :rule(:not_in_library)
  if @start + program.length > @limit { return @at_limit }

  // Only its pinned showings count against it, since the others can be taken back.
  var counts = copy @times_shown
  counts[id] = @times_pinned.get(id) else 0
  span = Span { start: @start, end: @start + program.length }
  refusal = try ledger.objection(program, id, span, @week, @library, counts)
  :rule(refusal)
}
