// What an attempt at a standby costs, so that the least bad can be chosen.
import ./attempt { Attempt }
import ./disruption { Disruption, Evening }
import ./listing
import ./turns

// The worst comes first. The pins that are moved and the slots that are spared are those that the
// game left alone, and a pin that has moved outside the window counts as lost.
pub type Cost {
  pins_moved: Int = 0,
  pins_lost: Int = 0,
  // It's better to keep the episodes that those follow inside the window.
  later_pins_put_back: Int = 0,
  spared_slots_missed: Int = 0,
  seconds_unfilled: Int = 0,
  later_changes: Int = 0,
  first_showings_lost: Int = 0,
  slot_episodes_lost: Int = 0,
  spared_slots_changed: Int = 0,
}

pub Cost is Ordered

pub fn Cost.is_nothing(self) -> Bool { self == Cost {} }

pub fn Cost.spares_the_pins(self) -> Bool { @pins_moved + @pins_lost + @later_pins_put_back == 0 }

pub fn Cost.of(attempt: Attempt, evening: Evening, disruption: Disruption) -> Cost {
  (plan, planned) = (attempt.plan, disruption.planned)
  (window, spared) = (evening.window, evening.spared)
  pins = disruption.late.bookings.filter(booking => booking.is_pinned)
  saved = plan.bookings.count(it => it.is_pinned and (window.has(it.start) or pins.has(it)))
  later = planned.filter(entry => entry.span().start >= window.end and entry.booking() is not none)
  tonight = plan.bookings.filter(it => window.has(it.start)).map(it => it.program)
  premieres = planned.filter(entry => entry.kind == :premiere and window.has(entry.span().start))
  now_served = turns.of(plan, plan.entries()).filter(turn => turn.showing is not none)
  episodes = Set.of(now_served.map(turn => turn.showing))

  // Gaps that were planned are no reason to drop a slot's episode, and return before them.
  gaps = planned.filter(entry => entry.kind == :gap)
  excused = if evening.is_slot_hit { listing.seconds_in(gaps, window) } else { 0 }
  Cost {
    pins_moved: disruption.anchors.count(it => it.is_pinned and not plan.bookings.has(it)),
    pins_lost: pins.size - saved,
    later_pins_put_back: attempt.put_back.count(pin => pin.start >= window.end),
    spared_slots_missed: spared.count(turn => not now_served.any(it => it.start == turn.start)),
    seconds_unfilled: max(0, plan.schedule().gap_seconds(window) - excused),
    later_changes: later.count(entry => not plan.books(entry)),
    first_showings_lost: premieres.count(
      entry => entry.booking() is some(booking) and not tonight.has(booking.program)
    ),
    slot_episodes_lost: max(0, disruption.served.size - episodes.size),
    spared_slots_changed: spared.count(turn => not episodes.has(turn.showing)),
  }
}
