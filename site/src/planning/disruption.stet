// What a long game does to the week before anything is done about it. Every attempt at a standby
// starts from this, and is judged against it.
import ../rules/slots { Booking }
import ../rules/timetable { Airing, Overrun }
import ../rules/week { Second, Span }
import ./listing { Entry }
import ./plan { Plan }
import ./standby_pins
import ./turns { Turn }

const most_early_returns = 8

pub data Disruption {
  // The week as it was planned, and the turns that were served in it.
  planned: List<Entry>,
  served: List<Turn>,
  // It has the game at its new length, and all the planned bookings, even those that now clash.
  late: Plan,
  // standby_pins.stet says what these two are.
  anchors: List<Booking>,
  waiting_pins: List<Booking>,
  // The shortest comes first.
  evenings: List<Evening>,
}

// One choice of how much to rearrange.
pub data Evening {
  // From the game's planned end to a time at which the planned schedule could take over again.
  window: Span,
  // The turns whose episodes are in the window, but clear of every event.
  spared: List<Turn>,
  // Whether the window has another turn's episode, which an event now runs into.
  is_slot_hit: Bool,
}

// Returns none if the game isn't on the air.
pub fn Disruption.of(plan: Plan, overrun: Overrun) -> Disruption? {
  game = try plan.timetable().span_of(overrun.occurrence)
  late = Plan {
    ..plan,
    bookings: plan.schedule().bookings(),
    overruns: plan.overruns + [overrun],
    standbys: plan.standbys.filter(other => other.occurrence != overrun.occurrence),
  }

  planned = plan.entries()
  served = turns.of(plan, planned).filter(turn => turn.showing is not none)
  anchors = standby_pins.anchors_of(late, planned)
  waiting_pins = standby_pins.waiting_in(late, anchors)
  airings = late.timetable().airings
  evenings = returns_after(game, plan, airings)
    .map(end => evening_in(Span { start: game.end, end }, served, late, airings))

  Disruption { planned, served, late, anchors, waiting_pins, evenings }
}

// The times at which the planned schedule could take over again, once the events have these
// airings. The last is the day's end, or the end of a program that runs over it.
fn returns_after(game: Span, planned: Plan, airings: [Airing]) -> List<Second> {
  on_time = planned.timetable().airings
  calm = airings.last_where(airing => not on_time.has(airing))?.span.end else game.end
  morning = planned.week.span_of(planned.week.day_at(calm - 1)).end
  starts = planned.entries()
    .filter(entry => entry.kind is not (:trailer | :gap))
    .map(entry => entry.span().start)

  early = starts.filter(start => calm <= start < morning)
  closing = planned.schedule().slot_at(morning - 1) else panic("every second has a slot")
  last = if closing.booking() is none { morning } else { closing.span.end }
  early[..min(early.size, most_early_returns)] + [last]
}

fn evening_in(window: Span, served: [Turn], late: Plan, airings: [Airing]) -> Evening {
  inside = served.filter(turn => turn.showing is some(showing) and window.has(showing.start))
  spared = inside.filter(turn => {
    turn.showing is some(showing) and not airings.any(it => it.span.overlaps(late.span_of(showing)))
  })

  Evening { window, spared, is_slot_hit: spared.size < inside.size }
}
