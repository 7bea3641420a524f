// Works out what to do if a game runs long. The answer is a whole plan, so the rest of the week has
// to keep the rules with it, and it returns to the planned schedule as soon as it can.
import ../rules/slots { Booking }
import ../rules/timetable { Overrun }
import ../rules/week { Second, Span }
import ./delays
import ./favorites { Standing }
import ./filler
import ./held_up
import ./listing { Entry }
import ./plan { Plan }
import ./premieres
import ./scope { Scope }
import ./standby_pins
import ./strays
import ./turns { Turn }
import ./wishes { Wishes }

// The same week always gets the same standby, so that one can be kept by its overrun alone.
const seed = 1
const most_early_returns = 8

pub data Standby {
  plan: Plan,
  // What it rearranges, from the game's planned end to the return that it aims for.
  window: Span,
}

// From the game's planned end until it really is back on the plan. That's after the window if a
// series that's held up has cost the slots that come next.
pub fn Standby.time_off(self, planned: Plan) -> Span {
  (ours, theirs) = (@plan.schedule(), planned.schedule())
  starts = (ours.slots + theirs.slots).map(slot => slot.span.start).filter(it => it > @window.end)
  for end in [@window.end] + starts.sorted() {
    (some(a), some(b)) = (ours.slot_at(end), theirs.slot_at(end)) else break
    if a == b or (a.is_gap() and b.is_gap()) { return Span { ..@window, end } }
  }

  Span { ..@window, end: planned.week.length() }
}

// Returns none if the game isn't on the air.
pub fn prepare(planned: Plan, overrun: Overrun) -> Standby? {
  claim if result is some(standby) {
    strays.keeps_new_episodes_to_slots(planned.entries(), standby.plan)
  }

  game = try planned.timetable().span_of(overrun.occurrence)
  late = Plan {
    ..planned,
    bookings: planned.schedule().bookings(),
    overruns: planned.overruns + [overrun],
    standbys: planned.standbys.filter(other => other.occurrence != overrun.occurrence),
  }

  entries = planned.entries()
  anchors = standby_pins.anchors_of(late, entries)
  waiting_pins = standby_pins.waiting_in(late, anchors)
  served = turns.of(planned, entries).filter(turn => turn.showing is not none)
  returns = returns_after(game, planned, late)
  var attempts = List<(Cost, Standby)>()

  // The filler gets a free hand, and the pins are seen to first only if that goes badly for them.
  for are_pins_first in [false, true] {
    for end in returns {
      window = Span { start: game.end, end }
      var plan = copy late
      plan.bookings.retain(it => {
        it.is_pinned or not window.has(it.start) or (are_pins_first and anchors.has(it))
      })

      // The slots that the game leaves alone stay on time, unless a delay makes room for another.
      spared = spared_among(served, late, window)
      for is_punctual in [true, false] {
        if not is_punctual and (spared.is_empty() or not hits_a_slot(served, spared, window)) {
          continue
        }

        tactic = Tactic { are_pins_first, is_punctual }
        (tried, put_back) = rearranged(copy plan, entries, served, waiting_pins, window, tactic)
        standby = Standby { plan: tried, window }
        cost = Cost {
          ..cost_of(standby, entries, anchors, served, spared),
          later_pins_put_back: put_back.count(it => it.start >= end),
        }

        if cost == Cost {} { return standby }
        attempts.push((cost, standby))
      }
    }

    if attempts.any(((cost, _)) => cost.spares_the_pins()) { break }
  }

  attempts.min_by(((cost, _)) => cost)?.1
}

// The turns whose episodes are in the window, but clear of every event.
fn spared_among(served: [Turn], late: Plan, window: Span) -> List<Turn> {
  airings = late.timetable().airings
  served.filter(turn => {
    showing = turn.showing else return false
    window.has(showing.start) and not airings.any(it => it.span.overlaps(late.span_of(showing)))
  })
}

fn hits_a_slot(served: [Turn], spared: [Turn], window: Span) -> Bool {
  served.count(turn => turn.showing is some(showing) and window.has(showing.start)) > spared.size
}

// The times at which the planned schedule could take over again. The last is the day's end, or
// the end of a program that runs over it.
fn returns_after(game: Span, planned: Plan, late: Plan) -> List<Second> {
  on_time = planned.timetable().airings
  moved = late.timetable().airings.filter(airing => not on_time.has(airing))
  calm = moved.last()?.span.end else game.end
  morning = planned.week.span_of(planned.week.day_at(calm - 1)).end
  starts = planned.entries()
    .filter(entry => entry.kind is not (:trailer | :gap))
    .map(entry => entry.span().start)

  early = starts.filter(start => calm <= start < morning)
  closing = planned.schedule().slot_at(morning - 1) else panic("every second has a slot")
  last = if closing.booking() is none { morning } else { closing.span.end }
  early[..min(early.size, most_early_returns)] + [last]
}

data Tactic { are_pins_first: Bool, is_punctual: Bool }

// It also returns the waiting pins that it has put back.
fn rearranged(
  take plan: Plan,
  planned: [Entry],
  served: [Turn],
  waiting_pins: [Booking],
  window: Span,
  tactic: Tactic,
) -> (Plan, List<Booking>) {
  claim strays.keeps_new_episodes_to_slots(planned, result.0)

  earlier_delays = copy plan.delays

  // Later episodes drop out for now, if the first showing that they follow was in the window. They
  // are held, so that they can return once that has found a new time.
  strayed = strays.remove(edit plan, planned)
  held =
    (strayed + plan.settle().map(it => it.booking)).filter(booking => booking.start >= window.end)

  displaced = planned.filter(it => window.has(it.span().start) and not is_kept(it, plan))
  permits = delays.permits_for(displaced, served, plan, window)
  var wishes = Wishes {
    premieres: premieres.among(planned),
    favorites: favorites.among(displaced, served, plan),
    held,
    permits,
  }

  if tactic.are_pins_first {
    standby_pins.rescue(edit plan, displaced.filter_map(entry => entry.booking()), wishes, window)
  }

  if tactic.is_punctual { delays.keep_on_time(edit plan, edit wishes, window) }
  filler.fill_as_wished(edit plan, Scope.of_standby(plan, window), seed, wishes)
  plan.delays = earlier_delays + delays.made_by(wishes.permits, plan)

  plan.bookings.extend(held)
  later = Wishes { ..wishes, held: [], permits: [] }
  taken_off = held_up.serve_afresh(edit plan, planned, served, window, later)
  refused = plan.settle().map(it => it.booking)
  lost = refused + left_open_by(taken_off, plan)
  put_back = make_up_for(lost, edit plan, waiting_pins, planned, later, window)
  standby_pins.pin_again(edit plan, planned.filter_map(entry => entry.booking()), window)
  _ = strays.remove(edit plan, planned)
  (plan, put_back)
}

fn is_kept(entry: Entry, plan: Plan) -> Bool {
  entry.booking() is some(booking) and plan.bookings.has(booking)
}

// Those whose time hasn't all been taken over, each starting from the part that's still open.
fn left_open_by(taken_off: [Booking], plan: Plan) -> List<Booking> {
  if taken_off.is_empty() { return [] }
  gaps = plan.schedule().gaps()
  taken_off.flat_map(booking => {
    open = gaps.filter(gap => gap.overlaps(plan.span_of(booking)))
    open.map(gap => Booking { ..booking, start: max(booking.start, gap.start) })
  })
}

// The waiting pins get their times back before the lost time is filled. That may bring more of them
// into order, so it goes on until no other comes back.
fn make_up_for(
  take lost: List<Booking>,
  edit plan: Plan,
  waiting_pins: [Booking],
  planned: [Entry],
  wishes: Wishes,
  window: Span,
) -> List<Booking> {
  bookings = planned.filter_map(entry => entry.booking())
  var put_back = List<Booking>()
  loop {
    still_waiting = waiting_pins.filter(pin => not put_back.has(pin))
    comeback = standby_pins.put_back(edit plan, still_waiting, bookings, wishes, window)
    if not comeback.pins.is_empty() {
      put_back.extend(comeback.pins)
      followers = planned.filter(entry => entry.booking() is some(booking) and lost.has(booking))
      delays.restore(edit plan, followers, [])
      lost = left_open_by(lost + comeback.rivals, plan)
    }

    if lost.is_empty() { return put_back }
    fill_in_for(lost.sorted_by(it => it.start), edit plan, wishes)
    lost = []
  }
}

// Where a later episode has had to go, the one that it waited for can often take its place.
fn fill_in_for(lost: [Booking], edit plan: Plan, take wishes: Wishes) {
  for booking in lost {
    gap = plan.schedule().gaps().first_where(gap => gap.has(booking.start)) else continue
    opening = listing.opening_around(plan.entries(), gap)
    filler.fill_as_wished(edit plan, Scope.of_standby(plan, opening), seed, wishes)
    wishes.favorites[booking.program] = Standing.first_showing.points
  }
}

// The worst comes first. The pins that are moved and the slots that are spared are those that the
// game left alone, and a pin that has moved outside the window counts as lost.
data Cost {
  pins_moved: Int = 0,
  pins_lost: Int = 0,
  // It's better to keep the episodes that those follow inside the window.
  later_pins_put_back: Int = 0,
  spared_slots_missed: Int = 0,
  seconds_unfilled: Int = 0,
  later_changes: Int = 0,
  first_showings_lost: Int = 0,
  slot_episodes_lost: Int = 0,
  spared_slots_changed: Int = 0,
}

Cost is Ordered

fn Cost.spares_the_pins(self) -> Bool { @pins_moved + @pins_lost + @later_pins_put_back == 0 }

fn cost_of(
  standby: Standby,
  planned: [Entry],
  anchors: [Booking],
  served: [Turn],
  spared: [Turn],
) -> Cost {
  (plan, window) = (standby.plan, standby.window)
  pins = planned.filter_map(entry => entry.booking()).filter(booking => booking.is_pinned)
  saved = plan.bookings.count(it => it.is_pinned and (window.has(it.start) or pins.has(it)))
  later = planned.filter(entry => entry.span().start >= window.end and entry.booking() is not none)
  tonight = plan.bookings.filter(it => window.has(it.start)).map(it => it.program)
  premieres = planned.filter(entry => entry.kind == :premiere and window.has(entry.span().start))
  now_served = turns.of(plan, plan.entries()).filter(turn => turn.showing is not none)
  episodes = Set.of(now_served.map(turn => turn.showing))

  // Gaps that were planned are no reason to drop a slot's episode, and return before them.
  gaps = planned.filter(entry => entry.kind == :gap)
  excused = if hits_a_slot(served, spared, window) { listing.seconds_in(gaps, window) } else { 0 }
  Cost {
    pins_moved: anchors.count(it => it.is_pinned and not plan.bookings.has(it)),
    pins_lost: pins.size - saved,
    spared_slots_missed: spared.count(turn => not now_served.any(it => it.start == turn.start)),
    seconds_unfilled: max(0, plan.schedule().gap_seconds(window) - excused),
    later_changes: later.count(entry => not is_kept(entry, plan)),
    first_showings_lost: premieres.count(
      entry => entry.booking() is some(booking) and not tonight.has(booking.program)
    ),
    slot_episodes_lost: max(0, served.size - episodes.size),
    spared_slots_changed: spared.count(turn => not episodes.has(turn.showing)),
  }
}
