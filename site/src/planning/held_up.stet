// When a standby drops a new episode, its series is held up, and its later slots are served afresh.
import ../rules/slots { Booking }
import ../rules/week { Second, Span }
import ./delays
import ./listing { Entry }
import ./plan { Plan }
import ./regulars
import ./serving { Roster }
import ./standby_pins
import ./turns { Turn }
import ./wishes { Wishes }

// `served` has the turns that were served as planned. It returns the bookings that it takes off.
pub fn serve_afresh(
  edit plan: Plan,
  planned: [Entry],
  served: [Turn],
  window: Span,
  wishes: Wishes,
) -> List<Booking> {
  since = first_drops(plan, planned, window)
  if since.is_empty() { return [] }

  anchors = standby_pins.anchors_of(plan, planned)
  lifted = planned.filter(entry => {
    booking = entry.booking() else return false
    follows_drop(entry, since, served, plan)
      and plan.bookings.has(booking)
      and not booking.is_pinned
      and not anchors.has(booking)
  })

  var taken_off = lifted.filter_map(entry => entry.booking())
  plan.bookings.retain(booking => not taken_off.has(booking))
  for at, turn in turns.of(plan, plan.entries()) {
    if since.get(turn.regular.series) is some(drop) and drop < turn.start {
      taken_off.extend(serve(edit plan, at, anchors, window, wishes))
    }
  }

  // The other reruns return, where they still are reruns.
  others = lifted.filter(entry => not served.any(turn => turn.showing == entry.booking()))
  delays.restore(edit plan, others, [])
  taken_off.filter(booking => not plan.bookings.has(booking))
}

// For each series that has a slot, the planned start of the first new episode that's been dropped.
fn first_drops(plan: Plan, planned: [Entry], window: Span) -> Map<Text, Second> {
  var since = Map<Text, Second>()
  for entry in planned {
    booking = entry.booking() else continue
    program = plan.library[booking.program]
    if entry.kind == :premiere
        and window.has(booking.start)
        and regulars.has_slot(program, plan.regulars)
        and not plan.bookings.any(it => it.program == booking.program and it.start < window.end) {
      _ = since.get_or_insert(program.title, booking.start)
    }
  }

  since
}

// Whether it serves one of those later slots, or is a rerun that may have lost its first showing.
fn follows_drop(entry: Entry, since: Map<Text, Second>, served: [Turn], plan: Plan) -> Bool {
  booking = entry.booking() else return false
  program = plan.library[booking.program]
  drop = since.get(program.title) else return false
  if booking.start <= drop or not regulars.has_slot(program, plan.regulars) { return false }

  is_out = program.is_shown_before
    or plan.bookings.any(it => it.program == booking.program and it.start < drop)
  served.any(turn => turn.showing == booking) or (entry.kind == :rerun and not is_out)
}

// Serves the turn at a position, and returns what has given way. Its episode may be longer than the
// one that it replaces, so it can't be kept to that one's time.
fn serve(
  edit plan: Plan,
  at: Size,
  anchors: [Booking],
  window: Span,
  wishes: Wishes,
) -> List<Booking> {
  loose = loose_bookings(plan, anchors)
  roster = Roster(plan, wishes, window.start, yielding: Set.of(loose.map(it => Int(it.start))))
  turn = roster.turns[at]
  if turn.showing is not none { return [] }
  episode = roster.episode_for(turn) catch _ { return [] }

  overlapped = loose.filter(it => plan.span_of(it).overlaps(plan.span_of(episode)))
  plan.bookings.retain(booking => not overlapped.has(booking))
  plan.bookings.push(episode)
  overlapped
}

// Those that no pin and no regular slot depends on.
fn loose_bookings(plan: Plan, anchors: [Booking]) -> List<Booking> {
  entries = plan.entries()
  firm = Set.of(turns.of(plan, entries).filter_map(turn => turn.showing) + anchors)
  entries.filter_map(entry => {
    booking = try entry.booking()
    is_new_episode =
      entry.kind == :premiere and regulars.has_slot(plan.library[booking.program], plan.regulars)
    if booking.is_pinned or is_new_episode or firm.has(booking) { none } else { some(booking) }
  })
}
