// Everything that the scheduler has entered or decided.
import json { Json }
import ../rules/program { Library, Program }
import ../rules/punctuality { EnteredEvents, times_aired }
import ../rules/schedule { Refused, Schedule, times_granted, times_refused }
import ../rules/slots { Booking, Slot }
import ../rules/timetable { Event, Events, Occurrence, Overrun, Timetable }
import ../rules/week { Second, Span, Week }
import ./listing { Entry }
import ./regulars { Delay, Regular, Regulars }
import ./targets { Targets }

pub data Plan {
  week: Week,
  events: Events = Map(),
  library: Library = Map(),
  regulars: Regulars = Map(),
  targets: Targets = Targets {},
  bookings: List<Booking> = [],
  // The events that really did run long.
  overruns: List<Overrun> = [],
  // The overruns that she has kept a standby for.
  standbys: List<Overrun> = [],
  // The regular slots' episodes that a standby has delayed.
  delays: List<Delay> = [],
  last_id: Int = 0,
}

pub Plan is Json

pub fn Plan.timetable(self) -> Timetable {
  spec entered = EnteredEvents { week: @week, events: @events, overruns: @overruns }
  claim result.week == @week and entered.is_kept_by(result.airings)
  claim every it: Occurrence {
    times_aired(it, result.airings) <= entered.times_listed(it)
      and (entered.times_listed(it) == 0
        or times_aired(it, result.airings) > 0
        or entered.is_crowded_out(it, result.airings))
  }

  Timetable(@week, @events, @overruns)
}

pub fn Plan.schedule(self) -> Schedule {
  claim result.week == @week and identical(result.library, @library)
  claim every airing in @timetable().airings {
    result.slots.has(Slot { span: airing.span, content: :event(airing.occurrence) })
  }

  claim every booking: Booking {
    times_granted(result.slots, booking) + times_refused(result.refused, booking)
      == @bookings.count_of(booking)
  }

  Schedule(@timetable(), @library, @bookings)
}

pub fn Plan.entries(self) -> List<Entry> { listing.entries_of(@schedule(), @events) }

// Whether an entry is a showing that's still booked just as it was.
pub fn Plan.books(self, entry: Entry) -> Bool {
  entry.booking() is some(booking) and @bookings.has(booking)
}

// It has to be a booking that the week has room for.
pub fn Plan.span_of(self, booking: Booking) -> Span {
  Span { start: booking.start, end: booking.start + @library[booking.program].length }
}

// The week has aired up to the new end of the latest game whose standby is on air.
pub fn Plan.aired_until(self) -> Second {
  spec entered = EnteredEvents { week: @week, events: @events, overruns: @overruns }
  claim every it in @overruns {
    if is_live(@events, it.occurrence) { entered.due_end(it.occurrence) <= result }
  }

  claim result == 0 or any it in @overruns { entered.due_end(it.occurrence) == result }

  @overruns.map(it => @new_end_of(it.occurrence)).max() else 0
}

// The part of a span that's still to air, which may be empty.
pub fn Plan.unaired(self, span: Span) -> Span {
  span.within(Span { start: @aired_until(), end: @week.length() })
}

// The timetable doesn't have a game that an earlier one has crowded out, so this goes by the event.
fn Plan.new_end_of(self, game: Occurrence) -> Second {
  if not is_live(@events, game) { return 0 }
  @events[game.event].span_with_overruns(@week, game, @overruns).end
}

pub fn is_live(events: Events, occurrence: Occurrence) -> Bool {
  events.get(occurrence.event) is some(event)
    and event.kind == :live
    and event.days.has(occurrence.day)
}

// Forgets the games and delays that have gone, and drops the bookings that the rules don't allow.
// It returns those bookings.
pub fn Plan.settle(edit self) -> List<Refused> {
  // No booking goes without being returned, and none is made up.
  claim every booking in old @bookings {
    @bookings.has(booking) or times_refused(result, booking) > 0
  }

  claim every booking in @bookings { (old @bookings).has(booking) }
  claim identical(@library, old @library) and identical(@events, old @events) and @week == old @week

  @overruns.retain(overrun => is_live(@events, overrun.occurrence))
  @standbys.retain(overrun => is_live(@events, overrun.occurrence))
  var losses = List<Refused>()
  for refused in @schedule().refused.filter(it => it.booking.is_pinned) {
    invariant every booking in old @bookings {
      @bookings.has(booking) or times_refused(losses, booking) > 0
    }

    invariant every booking in @bookings { (old @bookings).has(booking) }

    losses.extend(@make_way_for(refused))
  }

  schedule = @schedule()
  @bookings = schedule.bookings()
  @delays.retain(delay => @bookings.any(booking => delay.is_of(booking, @week)))
  prove every booking in old @bookings {
    @bookings.has(booking) or times_refused(losses + schedule.refused, booking) > 0
  }

  (losses + schedule.refused).sorted_by(loss => loss.booking.start)
}

// A schedule serves the earlier booking first. So when a program has grown longer or lost showings,
// this drops the unpinned ones that would get a pin's place, if that saves the pin.
fn Plan.make_way_for(edit self, pin: Refused) -> List<Refused> {
  claim every booking in old @bookings {
    @bookings.has(booking) or (not booking.is_pinned and times_refused(result, booking) > 0)
  }

  claim every booking in @bookings { (old @bookings).has(booking) }
  claim identical(self, Plan { ..old self, bookings: @bookings })

  rivals = @rivals_of(pin)
  if rivals.is_empty() { return [] }
  rest = @bookings.filter(booking => not rivals.has(booking))
  if pins_in(Schedule(@timetable(), @library, rest)) <= pins_in(@schedule()) { return [] }
  @bookings = rest
  rivals.map(booking => Refused { booking, reason: pin.reason })
}

fn Plan.rivals_of(self, pin: Refused) -> List<Booking> {
  claim every booking in result { not booking.is_pinned }

  (id, start) = (pin.booking.program, pin.booking.start)
  unpinned = @bookings.filter(booking => not booking.is_pinned).sorted_by(booking => booking.start)
  match pin.reason {
    :no_room => unpinned.filter(
      it => it.start <= start < it.start + (@library.get(it.program)?.length else 0)
    )
    :no_showings_left => {
      pinned = @bookings.count(booking => booking.program == id and booking.is_pinned)
      others = unpinned.filter(booking => booking.program == id)
      others[((@library.get(id)?.showings_left else 0) - pinned).clamp(0, others.size)..]
    }
    else => []
  }
}

fn pins_in(schedule: Schedule) -> Int { schedule.bookings().count(booking => booking.is_pinned) }

pub fn Plan.add_program(edit self, take program: Program) {
  @last_id += 1
  @library[@last_id] = program
}

pub fn Plan.add_event(edit self, take event: Event) {
  @last_id += 1
  @events[@last_id] = event
}

pub fn Plan.add_regular(edit self, take regular: Regular) {
  @last_id += 1
  @regulars[@last_id] = regular
}
