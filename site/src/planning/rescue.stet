// Finds new times for the pins that a long game has pushed out. The filler would give one up for an
// exact fit, so when it has, the standby is tried again with these placed before anything else.
import ../rules/slots { Booking }
import ../rules/week { Second, Span, minute }
import ./filler
import ./plan { Plan }
import ./spacing { longest_break }
import ./stock { Pick, Stock }
import ./wishes { Wishes }

const step = 5 * minute

// `displaced` has the window's planned bookings that are off the plan, in order, and `wishes` holds
// the later ones that wait for them. A pin comes with the first showings that it follows, or not at
// all.
pub fn save_pins(edit plan: Plan, displaced: [Booking], wishes: Wishes, window: Span) {
  for pin in (displaced + wishes.held).filter(booking => booking.is_pinned) {
    var wanted = missing_before(pin, displaced, plan, window)
    if window.has(pin.start) { wanted.push(pin) }
    if with_placed(copy plan, wanted, wishes, window) is some(saved) { plan = saved }
  }
}

// The displaced first showings that a pin has to follow.
pub fn missing_before(
  pin: Booking,
  displaced: [Booking],
  plan: Plan,
  window: Span,
) -> List<Booking> {
  var needed = filler.episodes_leading_to([pin], plan.library)
  for booking in plan.bookings {
    if booking.start < max(pin.start, window.end) { _ = needed.swap_remove(booking.program) }
  }

  displaced
    .filter(booking => needed.swap_remove(booking.program))
    .map(it => Booking { ..it, is_pinned: false })
}

// Returns none unless the window has room for them all.
pub fn with_placed(take plan: Plan, bookings: [Booking], wishes: Wishes, window: Span) -> Plan? {
  for booking in bookings {
    plan.bookings.push(Booking { ..booking, start: try start_for(booking, plan, wishes, window) })
  }

  plan
}

// Its own time if that's free, or else the first gap's start or five-minute mark that will do.
fn start_for(booking: Booking, plan: Plan, wishes: Wishes, window: Span) -> Second? {
  schedule = plan.schedule()
  stock = Stock(schedule, plan.regulars, wishes)
  item = try stock.items.find_where(it => it.id == booking.program)
  length = stock.items[item].program.length
  var starts = List<Second>()
  for gap in schedule.gaps().map(gap => gap.within(window)) {
    latest = gap.end - length
    if latest < gap.start { continue }
    if gap.start <= booking.start <= latest { starts.insert(0, booking.start) }
    starts.push(gap.start)
    for mark in gap.start.ceil_div(step) * step..=latest by step { starts.push(mark) }
  }

  starts.first_where(start => {
    span = Span { start, end: start + length }
    stock.allows(item, span, is_pinned: booking.is_pinned)
      and if stock.items[item].program.is_trailer() {
        stock.break_around(span).length() <= longest_break
      } else {
        not stock.repeats_too_soon(Pick { item, start })
      }
  })
}
