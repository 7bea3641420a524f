// One attempt at a standby. It clears the window and fills it again, and then mends what that has
// done to the rest of the week.
import ../rules/slots { Booking }
import ../rules/week { Span }
import ./delays
import ./disruption { Disruption, Evening }
import ./favorites { Standing }
import ./filler
import ./held_up
import ./listing
import ./plan { Plan }
import ./premieres
import ./scope { Scope }
import ./standby_pins
import ./strays
import ./wishes { Wishes }

// The same week always gets the same standby, so that one can be kept by its overrun alone.
const seed = 1

pub data Tactic {
  evening: Evening,
  // The anchors keep their episodes, and the other pins are rescued before the filler runs.
  are_pins_first: Bool,
  // The regular slots' episodes keep their own times wherever those are still free.
  is_punctual: Bool,
}

pub data Attempt {
  plan: Plan,
  // The waiting pins that it has had to put back.
  put_back: List<Booking>,
}

pub fn Attempt.new(disruption: Disruption, tactic: Tactic) -> Attempt {
  claim strays.keeps_new_episodes_to_slots(disruption.planned, result.plan)

  window = tactic.evening.window
  var plan = copy disruption.late
  held = clear_window(edit plan, disruption, tactic)
  wishes = fill_window(edit plan, held, disruption, tactic)
  put_back = mend_what_follows(edit plan, held, disruption, window, wishes)

  // A pinned program may have moved in either of those steps, so only now can its pin follow it.
  standby_pins.pin_again(edit plan, disruption.late.bookings, window)

  // A pin may be outside its series' slots, so the strays aren't known until the pins are.
  _ = strays.remove(edit plan, disruption.planned)
  Attempt { plan, put_back }
}

// Later episodes drop out too, if the first showing that they follow was in the window. It returns
// those after the window, which are held so that they can return once that has found a new time.
fn clear_window(edit plan: Plan, disruption: Disruption, tactic: Tactic) -> List<Booking> {
  window = tactic.evening.window
  plan.bookings.retain(it => {
    it.is_pinned
      or not window.has(it.start)
      or (tactic.are_pins_first and disruption.anchors.has(it))
  })

  // A rerun that's now a stray first showing goes before the plan is settled, or it would keep the
  // later episodes in order.
  strayed = strays.remove(edit plan, disruption.planned)
  refused = plan.settle().map(it => it.booking)
  (strayed + refused).filter(booking => booking.start >= window.end)
}

// As far as the tactic says, the pins get their times first and then the regular slots, and the
// filler has what's left. It returns the wishes that go on applying after the window.
fn fill_window(edit plan: Plan, held: [Booking], disruption: Disruption, tactic: Tactic) -> Wishes {
  (planned, served, window) = (disruption.planned, disruption.served, tactic.evening.window)
  displaced = planned.filter(it => window.has(it.span().start) and not plan.books(it))
  var wishes = Wishes {
    premieres: premieres.among(planned),
    favorites: favorites.among(displaced, served, plan),
    held,
    permits: delays.permits_for(displaced, served, plan, window),
  }

  if tactic.are_pins_first {
    standby_pins.rescue(edit plan, displaced.filter_map(entry => entry.booking()), wishes, window)
  }

  if tactic.is_punctual { delays.keep_on_time(edit plan, edit wishes, window) }
  filler.fill_as_wished(edit plan, Scope.of_standby(plan, window), seed, wishes)

  // Clearing the window forgot the delays of the episodes in it, and some of those are back.
  plan.delays = disruption.late.delays + delays.made_by(wishes.permits, plan)
  Wishes { ..wishes, held: [], permits: [] }
}

// Returns the waiting pins that it has put back.
fn mend_what_follows(
  edit plan: Plan,
  held: [Booking],
  disruption: Disruption,
  window: Span,
  wishes: Wishes,
) -> List<Booking> {
  // The held bookings all return, and settling refuses those that are still out of order. A series
  // that's held up is served afresh in between, since that may bring some of them into order.
  plan.bookings.extend(held)
  taken_off = held_up.serve_afresh(edit plan, disruption.planned, disruption.served, window, wishes)
  refused = plan.settle().map(it => it.booking)
  make_up_for(refused + left_open_by(taken_off, plan), edit plan, disruption, window, wishes)
}

// The waiting pins get their times back before the lost time is filled. That may bring more of them
// into order, so it goes on until no other comes back, and returns all that have.
fn make_up_for(
  take lost: List<Booking>,
  edit plan: Plan,
  disruption: Disruption,
  window: Span,
  wishes: Wishes,
) -> List<Booking> {
  var put_back = List<Booking>()
  loop {
    waiting = disruption.waiting_pins.filter(pin => not put_back.has(pin))
    comeback = standby_pins.put_back(edit plan, waiting, disruption.late.bookings, wishes, window)
    if not comeback.pins.is_empty() {
      put_back.extend(comeback.pins)

      // The episodes that follow those pins may be in order again too.
      followers =
        disruption.planned.filter(it => it.booking() is some(booking) and lost.has(booking))
      delays.restore(edit plan, followers, [])
      lost = left_open_by(lost + comeback.rivals, plan)
    }

    if lost.is_empty() { return put_back }
    fill_in_for(lost.sorted_by(it => it.start), edit plan, wishes)
    lost = []
  }
}

// Where a later episode has had to go, the one that it waited for can often take its place.
fn fill_in_for(lost: [Booking], edit plan: Plan, take wishes: Wishes) {
  for booking in lost {
    gap = plan.schedule().gaps().first_where(gap => gap.has(booking.start)) else continue
    opening = listing.opening_around(plan.entries(), gap)
    filler.fill_as_wished(edit plan, Scope.of_standby(plan, opening), seed, wishes)
    wishes.favorites[booking.program] = Standing.first_showing.points
  }
}

// Those whose time hasn't all been taken over, each starting from the part that's still open.
fn left_open_by(taken_off: [Booking], plan: Plan) -> List<Booking> {
  if taken_off.is_empty() { return [] }
  gaps = plan.schedule().gaps()
  taken_off.flat_map(booking => {
    open = gaps.filter(gap => gap.overlaps(plan.span_of(booking)))
    open.map(gap => Booking { ..booking, start: max(booking.start, gap.start) })
  })
}
