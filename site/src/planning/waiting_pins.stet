// A pin that a long game doesn't reach still drops out, if an episode that it follows is pushed
// out. It waits for that episode, and gets its own time back once the episode is ahead of it again.
import ../rules/slots { Booking }
import ../rules/week { Span }
import ./filler
import ./plan { Plan }
import ./rescue
import ./spacing
import ./standby { is_premiere_among }
import ./wishes { Wishes }

// The pins that are clear of every event, but aren't among the anchors.
pub fn of(late: Plan, anchors: [Booking]) -> List<Booking> {
  airings = late.timetable().airings
  late.bookings.filter(pin => {
    pin.is_pinned
      and not anchors.has(pin)
      and not airings.any(it => it.span.overlaps(late.span_of(pin)))
  })
}

// Puts back each pin whose episodes are ahead of it, or have room there since the window began,
// and takes it out of `pins`. It returns the bookings that have had to give way.
pub fn put_back(
  edit plan: Plan,
  edit pins: List<Booking>,
  planned: [Booking],
  wishes: Wishes,
  window: Span,
) -> List<Booking> {
  var taken_off = List<Booking>()
  for pin in copy pins {
    if plan.bookings.has(pin) { continue }
    ahead = Span { ..window, end: pin.start }
    episodes = rescue.missing_before(pin, planned, plan, ahead)
    ready = rescue.with_placed(copy plan, episodes, wishes, ahead) else continue
    if not is_in_order(pin, ready) { continue }

    rivals = ready.bookings.filter(it => is_rival(it, pin, ready, planned))
    plan = Plan { ..ready, bookings: ready.bookings.filter(it => not rivals.has(it)) + [pin] }
    taken_off.extend(rivals + plan.settle().map(it => it.booking))
    pins.retain(it => it != pin)
  }

  // A pin that the game pushed out may have been saved at one of those times, and needs another.
  for moved in taken_off.filter(it => it.is_pinned and window.has(it.start)) {
    if pins_of(moved.program, plan.bookings) < pins_of(moved.program, planned) {
      rescue.save_pins(edit plan, [moved], wishes, window)
    }
  }

  taken_off
}

// Whether the episodes that it follows are over by its time.
fn is_in_order(pin: Booking, plan: Plan) -> Bool {
  var missing = filler.episodes_leading_to([pin], plan.library)
  for booking in plan.bookings {
    if plan.span_of(booking).end <= pin.start { _ = missing.swap_remove(booking.program) }
  }

  missing.is_empty()
}

fn pins_of(program: Int, bookings: [Booking]) -> Int {
  bookings.count(it => it.program == program and it.is_pinned)
}

// It has the pin's time, or is a showing of its program that was added while it was away. But a
// pinned rerun leaves its first showing, if that has moved to well ahead of it.
fn is_rival(booking: Booking, pin: Booking, plan: Plan, planned: [Booking]) -> Bool {
  if plan.span_of(booking).overlaps(plan.span_of(pin)) { return true }
  if booking.program != pin.program or planned.has(booking) { return false }
  is_premiere_among(pin, planned, plan.library)
    or not is_premiere_among(booking, plan.bookings, plan.library)
    or booking.start > pin.start
    or spacing.are_too_near(booking.start, pin.start)
}
