// What a standby may do with the showings that it has displaced, where their series keep to regular
// slots.
import ../rules/slots { Booking }
import ../rules/week { Span }
import ./listing { Entry }
import ./plan { Plan }
import ./regulars { Delay }
import ./serving
import ./spacing
import ./turns { Turn }
import ./wishes { Permit, Wishes }

// A pin may go anywhere, and a slot's episode later that day. Anything else has only its own time.
pub fn permits_for(displaced: [Entry], served: [Turn], plan: Plan, window: Span) -> List<Permit> {
  displaced.filter_map(planned => {
    booking = try planned.booking()
    reserved = regulars.kinds_for(plan.library[booking.program], plan.regulars)
    if not reserved.has(planned.kind) { return none }
    turn = copy served.first_where(it => it.showing == booking)
    starts = if booking.is_pinned {
      window
    } else if turn is some(due) {
      Span { ..plan.week.span_of(due.day), start: due.start }
    } else {
      Span { start: booking.start, end: booking.start + 1 }
    }

    some(Permit { planned, starts: starts.within(window), turn })
  })
}

// Puts back the showings whose times are still free, and serves the other turns that can be. The
// permits that are left are for those that will have to be late.
pub fn keep_on_time(edit plan: Plan, edit wishes: Wishes, window: Span) {
  restore(
    edit plan,
    wishes.permits.map(it => it.planned).filter(it => not it.is_pinned()),
    wishes.held,
  )
  episodes = serving.episodes_for(plan, window, Wishes { ..wishes, permits: [] })
  plan.bookings.extend(episodes)
  wishes.permits.retain(permit => {
    is_back = plan.books(permit.planned)
    is_seen_to =
      episodes.any(it => it.start == permit.turn?.start or permit.planned.slot.shows(it.program))
    permit.planned.is_pinned() or not (is_back or is_seen_to)
  })
}

// Books each of these again, if it can be just as it was and at no other showing's cost.
pub fn restore(edit plan: Plan, planned: [Entry], held: [Booking]) {
  for entry in planned {
    booking = entry.booking() else continue
    schedule = plan.schedule()
    others = (schedule.bookings() + held).filter(it => it.program == booking.program)
    if schedule.gap_seconds(entry.span()) < entry.span().length()
        or others.size >= plan.library[booking.program].showings_left
        or others.any(it => spacing.are_too_near(it.start, booking.start)) {
      continue
    }

    plan.bookings.push(booking)
    if not plan.entries().has(entry) { _ = plan.bookings.pop() }
  }
}

// The delays that have come of these permits.
pub fn made_by(permits: [Permit], plan: Plan) -> List<Delay> {
  permits.filter_map(permit => {
    (turn, program) = (try permit.turn, try permit.planned.booking()?.program)
    late = try plan.entries()
      .first_where(it => {
        it.slot.shows(program)
          and it.kind == permit.planned.kind
          and permit.starts.has(it.span().start)
      })
      ?.booking()

    if late.start <= turn.start or plan.week.day_at(late.start) != turn.day { return none }
    some(Delay { program, due: turn.clock(), starts: plan.week.clock_at(late.start) })
  })
}
