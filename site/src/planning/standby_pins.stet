// All that a standby does with pins. A long game leaves each pin in one of three states.
//
// - An anchor is clear of the game and still in order, so it stays where it is.
// - A waiting pin is clear of the game too, but follows an episode that's been pushed out. It drops
//   out, and `put_back` gives it its own time once that episode is ahead of it again.
// - Any other is pushed out. The filler favors its program, and `pin_again` pins that wherever it
//   lands. The filler would give it up for an exact fit, so where pins have fared badly, the
//   standby is tried again with `rescue` placing them before anything else.
//
// A waiting pin that can't have its own time is left to the filler and `pin_again` too.
import ../rules/program { Library }
import ../rules/slots { Booking }
import ../rules/week { Second, Span, minute }
import ./edits
import ./filler
import ./listing { Entry }
import ./plan { Plan }
import ./spacing { longest_break }
import ./stock { Pick, Stock }
import ./strays
import ./wishes { Wishes }

// A pin that has to move starts at a gap's start, or at a multiple of this.
const step = 5 * minute

// The anchors, and the first showings that they follow. `late` has the game at its new length.
pub fn anchors_of(late: Plan, planned: [Entry]) -> List<Booking> {
  var plan = copy late
  _ = strays.remove(edit plan, planned)
  filler.pins_and_their_episodes(plan)
}

// The pins that are clear of every event, but aren't among the anchors.
pub fn waiting_in(late: Plan, anchors: [Booking]) -> List<Booking> {
  airings = late.timetable().airings
  late.bookings.filter(pin => {
    pin.is_pinned
      and not anchors.has(pin)
      and not airings.any(it => it.span.overlaps(late.span_of(pin)))
  })
}

// Finds times in the window for the pins that are off the plan, earliest first. A pin comes with
// the first showings that it follows, or not at all. `displaced` has the window's planned bookings
// that are off the plan, in order, and `wishes` holds the later ones that wait for them.
pub fn rescue(edit plan: Plan, displaced: [Booking], wishes: Wishes, window: Span) {
  for pin in (displaced + wishes.held).filter(booking => booking.is_pinned) {
    var wanted = missing_before(pin, displaced, plan, window)
    if window.has(pin.start) { wanted.push(pin) }
    if with_placed(copy plan, wanted, wishes, window) is some(saved) { plan = saved }
  }
}

// The waiting pins that have come back, and the bookings that have had to give way to them.
pub data Comeback { pins: List<Booking> = [], rivals: List<Booking> = [] }

// Puts back each waiting pin whose episodes are ahead of it, or have room there since the window
// began.
pub fn put_back(
  edit plan: Plan,
  waiting: [Booking],
  planned: [Booking],
  wishes: Wishes,
  window: Span,
) -> Comeback {
  var comeback = Comeback {}
  for pin in waiting {
    if plan.bookings.has(pin) { continue }
    ahead = Span { ..window, end: pin.start }
    episodes = missing_before(pin, planned, plan, ahead)
    ready = with_placed(copy plan, episodes, wishes, ahead) else continue
    if not is_in_order(pin, ready) { continue }

    rivals = ready.bookings.filter(it => is_rival(it, pin, ready, planned))
    plan = Plan { ..ready, bookings: ready.bookings.filter(it => not rivals.has(it)) + [pin] }
    comeback.rivals.extend(rivals + plan.settle().map(it => it.booking))
    comeback.pins.push(pin)
  }

  // A pin that the game pushed out may have been rescued to one of those times, and needs another.
  for moved in comeback.rivals.filter(it => it.is_pinned and window.has(it.start)) {
    if pins_of(moved.program, plan.bookings) < pins_of(moved.program, planned) {
      rescue(edit plan, [moved], wishes, window)
    }
  }

  comeback
}

// A pinned program that has had to move is pinned at its new time, or the nearest of them. A first
// showing's pin goes to the first showing, and a rerun's to a rerun if there is one.
pub fn pin_again(edit plan: Plan, planned: [Booking], window: Span) {
  pins = planned.filter(booking => booking.is_pinned)
  for pin in pins {
    missing = pins_of(pin.program, pins) - pins_of(pin.program, plan.bookings)
    if missing == 0 or plan.bookings.has(pin) { continue }
    moved = plan.bookings.filter(it => {
      it.program == pin.program
        and not it.is_pinned
        and (window.has(it.start) or not planned.has(it))
    })

    was_first = is_premiere_among(pin, planned, plan.library)
    nearest = moved.min_by(it => {
      is_first = is_premiere_among(it, plan.bookings, plan.library)
      (is_first != was_first, (it.start - pin.start).abs())
    }) else continue

    edits.set_pinned(edit plan, nearest.start, true)
  }
}

// The displaced first showings that a pin has to follow.
fn missing_before(pin: Booking, displaced: [Booking], plan: Plan, window: Span) -> List<Booking> {
  var needed = filler.episodes_leading_to([pin], plan.library)
  for booking in plan.bookings {
    if booking.start < max(pin.start, window.end) { _ = needed.swap_remove(booking.program) }
  }

  displaced
    .filter(booking => needed.swap_remove(booking.program))
    .map(it => Booking { ..it, is_pinned: false })
}

// Returns none unless the window has room for them all.
fn with_placed(take plan: Plan, bookings: [Booking], wishes: Wishes, window: Span) -> Plan? {
  for booking in bookings {
    plan.bookings.push(Booking { ..booking, start: try start_for(booking, plan, wishes, window) })
  }

  plan
}

// Its own time if that's free, or else the first gap's start or five-minute mark that will do.
fn start_for(booking: Booking, plan: Plan, wishes: Wishes, window: Span) -> Second? {
  schedule = plan.schedule()
  stock = Stock(schedule, plan.regulars, wishes)
  item = try stock.items.find_where(it => it.id == booking.program)
  length = stock.items[item].program.length
  var starts = List<Second>()
  for gap in schedule.gaps().map(gap => gap.within(window)) {
    latest = gap.end - length
    if latest < gap.start { continue }
    if gap.start <= booking.start <= latest { starts.insert(0, booking.start) }
    starts.push(gap.start)
    for mark in gap.start.ceil_div(step) * step..=latest by step { starts.push(mark) }
  }

  starts.first_where(start => {
    span = Span { start, end: start + length }
    stock.allows(item, span, is_pinned: booking.is_pinned)
      and if stock.items[item].program.is_trailer() {
        stock.break_around(span).length() <= longest_break
      } else {
        not stock.repeats_too_soon(Pick { item, start })
      }
  })
}

// Whether the episodes that it follows are over by its time.
fn is_in_order(pin: Booking, plan: Plan) -> Bool {
  var missing = filler.episodes_leading_to([pin], plan.library)
  for booking in plan.bookings {
    if plan.span_of(booking).end <= pin.start { _ = missing.swap_remove(booking.program) }
  }

  missing.is_empty()
}

// It has the pin's time, or is a showing of its program that was added while it was away. But a
// pinned rerun leaves its first showing, if that has moved to well ahead of it.
fn is_rival(booking: Booking, pin: Booking, plan: Plan, planned: [Booking]) -> Bool {
  if plan.span_of(booking).overlaps(plan.span_of(pin)) { return true }
  if booking.program != pin.program or planned.has(booking) { return false }
  is_premiere_among(pin, planned, plan.library)
    or not is_premiere_among(booking, plan.bookings, plan.library)
    or booking.start > pin.start
    or spacing.are_too_near(booking.start, pin.start)
}

fn pins_of(program: Int, bookings: [Booking]) -> Int {
  bookings.count(it => it.program == program and it.is_pinned)
}

// Whether a showing is its program's first, if these are the week's bookings.
fn is_premiere_among(showing: Booking, bookings: [Booking], library: Library) -> Bool {
  program = library[showing.program]
  not (program.is_shown_before or program.is_trailer())
    and not bookings.any(it => it.is_ahead_of(showing))
}
