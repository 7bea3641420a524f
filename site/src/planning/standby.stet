// Works out what to do if a game runs long. The answer is a whole plan, so the rest of the week has
// to keep the rules with it, and it returns to the planned schedule as soon as it can.
import ../rules/program { Library }
import ../rules/schedule { Refused }
import ../rules/slots { Booking }
import ../rules/timetable { Overrun }
import ../rules/week { Second, Span }
import ./edits
import ./filler { Wishes }
import ./listing { Entry }
import ./plan { Plan }
import ./premieres
import ./rescue

// The same week always gets the same standby, so that one can be kept by its overrun alone.
const seed = 1
const most_early_returns = 8

pub data Standby {
  plan: Plan,
  // What it rearranges, from the game's planned end to the return that it aims for.
  window: Span,
}

// From the game's planned end until it really is back on the plan. That's after the window if a
// series that's held up has cost the slots that come next.
pub fn Standby.time_off(self, planned: Plan) -> Span {
  (ours, theirs) = (@plan.schedule(), planned.schedule())
  starts = (ours.slots + theirs.slots).map(slot => slot.span.start).filter(it => it > @window.end)
  for end in [@window.end] + starts.sorted() {
    (some(a), some(b)) = (ours.slot_at(end), theirs.slot_at(end)) else break
    if a == b or (a.is_gap() and b.is_gap()) { return Span { ..@window, end } }
  }

  Span { ..@window, end: planned.week.length() }
}

// Returns none if the game isn't on the air.
pub fn prepare(planned: Plan, overrun: Overrun) -> Standby? {
  game = try planned.timetable().span_of(overrun.occurrence)
  late = Plan {
    ..planned,
    bookings: planned.schedule().bookings(),
    overruns: planned.overruns + [overrun],
    standbys: planned.standbys.filter(other => other.occurrence != overrun.occurrence),
  }

  anchors = anchors_of(late)
  entries = planned.entries()
  returns = returns_after(game, planned, late)
  var attempts = List<(Cost, Standby)>()

  // The filler gets a free hand, and the pins are seen to first only if that goes badly for them.
  for are_pins_first in [false, true] {
    for end in returns {
      window = Span { start: game.end, end }
      var plan = copy late
      plan.bookings.retain(it => {
        it.is_pinned or not window.has(it.start) or (are_pins_first and anchors.has(it))
      })

      standby = Standby { plan: rearranged(plan, entries, window, are_pins_first), window }
      cost = cost_of(standby, entries, anchors)
      if cost == (0, 0, 0, 0, 0) { return standby }
      attempts.push((cost, standby))
    }

    if attempts.any(((cost, _)) => cost is (0, 0, _, _, _)) { break }
  }

  attempts.min_by(((cost, _)) => cost)?.1
}

// The pins that the game leaves alone, and the first showings that they follow.
fn anchors_of(late: Plan) -> List<Booking> {
  var plan = copy late
  filler.clear(edit plan, plan.week.span())
  plan.bookings
}

// The times at which the planned schedule could take over again. The last is the day's end, or
// the end of a program that runs over it.
fn returns_after(game: Span, planned: Plan, late: Plan) -> List<Second> {
  on_time = planned.timetable().airings
  moved = late.timetable().airings.filter(airing => not on_time.has(airing))
  calm = moved.last()?.span.end else game.end
  morning = planned.week.span_of(planned.week.day_at(calm - 1)).end
  starts = planned.entries()
    .filter(entry => entry.kind is not (:trailer | :gap))
    .map(entry => entry.span().start)

  early = starts.filter(start => calm <= start < morning)
  closing = planned.schedule().slot_at(morning - 1) else panic("every second has a slot")
  last = if closing.booking() is none { morning } else { closing.span.end }
  early[..min(early.size, most_early_returns)] + [last]
}

fn rearranged(take plan: Plan, planned: [Entry], window: Span, are_pins_first: Bool) -> Plan {
  // Later episodes drop out for now, if the first showing that they follow was in the window. They
  // are held, so that they can return once that has found a new time.
  waiting = plan.settle().map(it => it.booking).filter(booking => booking.start >= window.end)

  displaced = planned.filter(it => window.has(it.span().start) and not is_kept(it, plan))
  wishes = Wishes {
    premieres: premieres.among(planned),
    favorites: favorites_among(displaced, plan),
    held: waiting,
  }

  if are_pins_first {
    rescue.save_pins(edit plan, displaced.filter_map(entry => entry.booking()), wishes, window)
  }

  filler.fill_as_wished(edit plan, window, seed, wishes)
  plan.bookings.extend(waiting)
  fill_in_for(plan.settle(), edit plan, Wishes { ..wishes, held: [] })
  pin_again(edit plan, planned.filter_map(entry => entry.booking()), window)
  plan
}

fn is_kept(entry: Entry, plan: Plan) -> Bool {
  entry.booking() is some(booking) and plan.bookings.has(booking)
}

// What was planned comes first, in its order as far as can be, and no other first showing is spent.
fn favorites_among(displaced: [Entry], plan: Plan) -> Map<Int, Int> {
  var points = Map<Int, Int>()
  for id, program in plan.library {
    if not program.is_shown_before { points[id] = -150 }
  }

  for i, entry in displaced.filter(entry => entry.kind is :premiere | :rerun) {
    booking = entry.booking() else continue
    importance = if booking.is_pinned { 3000 } else if entry.kind == :premiere { 2000 } else { 600 }
    points[booking.program] = max(points.get(booking.program) else 0, importance - 40 * min(i, 10))
  }

  points
}

// A pinned program that has had to move is pinned at its new time, or the nearest of them. A first
// showing's pin goes to the first showing, and a rerun's to a rerun if there is one.
fn pin_again(edit plan: Plan, planned: [Booking], window: Span) {
  pins = planned.filter(booking => booking.is_pinned)
  for pin in pins {
    missing = pins.count(it => it.program == pin.program)
      - plan.bookings.count(it => it.program == pin.program and it.is_pinned)
    if missing == 0 or plan.bookings.has(pin) { continue }
    moved = plan.bookings.filter(it => {
      it.program == pin.program
        and not it.is_pinned
        and (window.has(it.start) or not planned.has(it))
    })

    was_first = is_first_showing(pin, planned, plan.library)
    nearest = moved.min_by(it => {
      (is_first_showing(it, plan.bookings, plan.library) != was_first, (it.start - pin.start).abs())
    }) else continue

    edits.set_pinned(edit plan, nearest.start, true)
  }
}

fn is_first_showing(showing: Booking, bookings: [Booking], library: Library) -> Bool {
  program = library[showing.program]
  not (program.is_shown_before or program.is_trailer())
    and not bookings.any(it => it.is_ahead_of(showing))
}

// Where a later episode has had to go, the one that it waited for can often take its place.
fn fill_in_for(lost: [Refused], edit plan: Plan, take wishes: Wishes) {
  for refused in lost {
    gap = plan.schedule().gaps().first_where(gap => gap.has(refused.booking.start)) else continue
    filler.fill_as_wished(edit plan, listing.opening_around(plan.entries(), gap), seed, wishes)
    wishes.favorites[refused.booking.program] = 2000
  }
}

// The worst comes first: pins moved that the game left alone, pins lost, seconds unfilled, later
// slots changed and first showings lost. A pin that has moved outside the window counts as lost.
type Cost = (Int, Int, Int, Int, Int)

fn cost_of(standby: Standby, planned: [Entry], anchors: [Booking]) -> Cost {
  (plan, window) = (standby.plan, standby.window)
  pins = planned.filter_map(entry => entry.booking()).filter(booking => booking.is_pinned)
  saved = plan.bookings.count(it => it.is_pinned and (window.has(it.start) or pins.has(it)))
  later = planned.filter(entry => entry.span().start >= window.end and entry.booking() is not none)
  tonight = plan.bookings.filter(it => window.has(it.start)).map(it => it.program)
  premieres = planned.filter(entry => entry.kind == :premiere and window.has(entry.span().start))
  (
    anchors.count(it => it.is_pinned and not plan.bookings.has(it)),
    pins.size - saved,
    plan.schedule().gap_seconds(window),
    later.count(entry => not is_kept(entry, plan)),
    premieres.count(entry => entry.booking() is some(booking) and not tonight.has(booking.program)),
  )
}
