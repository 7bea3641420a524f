// A whole week that keeps the rules. It's all that the page draws or exports, and `Schedule.new` is
// the only way to get one, so the filler, the editor and saved data can only propose bookings.
import ./grounds { is_taken, is_true_reason }
import ./ledger { Ledger, Refusal }
import ./program { Library }
import ./slots {
  Booking, Slot, keep_dates_and_ratings, keep_episode_order, keep_within_showings,
  run_without_a_break,
}
import ./timetable { Airing, Timetable }
import ./week { Second, Span, Week }

part schedule_proof

pub data Refused { booking: Booking, reason: Refusal }

pub type Schedule {
  pub readonly week: Week,
  pub readonly library: Library,
  pub readonly slots: List<Slot>,
  pub readonly refused: List<Refused>,
}
  claim run_without_a_break(@slots, @week.length())
  claim keep_dates_and_ratings(@slots, @library, @week)
  claim keep_within_showings(@slots, @library)
  claim keep_episode_order(@slots, @library)

// Where bookings compete for a time or for a last showing, the earlier one gets it.
pub fn Schedule.new(timetable: Timetable, library: Library, bookings: [Booking]) -> Schedule {
  claim result.week == timetable.week and identical(result.library, library)
  claim every airing in timetable.airings {
    result.slots.has(Slot { span: airing.span, content: :event(airing.occurrence) })
  }

  claim has_only_events_from(result.slots, timetable.airings)

  // Each booking is either shown, with its time and its pin, or refused. Nothing else is shown.
  claim every booking: Booking {
    times_granted(result.slots, booking) + times_refused(result.refused, booking)
      == bookings.count_of(booking)
  }

  // No booking is refused without a reason, and the one that's given is true.
  claim every it in result.refused {
    is_true_reason(it.reason, it.booking, result.slots, timetable, library)
  }

  week = timetable.week
  var ledger = Ledger(week, library), refused = List<Refused>()
  var waiting = bookings.sorted_by(booking => -booking.start)
  for at, airing in timetable.airings {
    invariant ledger.week == week and identical(ledger.library, library)
    invariant ledger.end == (if at == 0 { 0 } else { timetable.airings[at - 1].span.end })
    invariant every done in timetable.airings[..at] {
      ledger.slots.has(Slot { span: done.span, content: :event(done.occurrence) })
    }

    invariant has_only_events_from(ledger.slots, timetable.airings)
    invariant every booking: Booking {
      tally(booking, ledger.slots, refused, waiting) == bookings.count_of(booking)
    }

    invariant is_lined_up(waiting, ledger)
    invariant are_fair(refused, waiting, ledger, timetable)

    book_until(airing.span.start, edit ledger, edit waiting, edit refused, proof_only(timetable))
    spec before = ledger.slots
    ledger.add_airing(airing)
    proof reasons_last(refused, before, ledger.slots, timetable, library)
  }

  book_until(week.length(), edit ledger, edit waiting, edit refused, proof_only(timetable))
  spec before = ledger.slots
  ledger.mark_gap_until(week.length())
  proof reasons_last(refused, before, ledger.slots, timetable, library)
  for i, booking in waiting {
    invariant every it: Booking {
      tally(it, ledger.slots, refused, waiting[i..]) == bookings.count_of(it)
    }

    refused.push(Refused { booking, reason: :no_room })
  }

  Schedule { week, library, slots: ledger.slots, refused }
}

spec fn has_only_events_from(slots: [Slot], airings: [Airing]) -> Bool {
  every slot in slots {
    if slot.content is :event(occurrence) { airings.has(Airing { occurrence, span: slot.span }) }
  }
}

pub spec fn times_granted(slots: [Slot], booking: Booking) -> Int {
  slots.count(slot => slot.booking() == booking)
}

pub spec fn times_refused(refused: [Refused], booking: Booking) -> Int {
  refused.count(it => it.booking == booking)
}

// `waiting` has the earliest booking last.
fn book_until(
  limit: Second,
  edit ledger: Ledger,
  edit waiting: List<Booking>,
  edit refused: List<Refused>,
  timetable: ProofOnly<Timetable>,
) {
  proved require ledger.week == timetable.week and ledger.end <= limit
  proved require limit == ledger.week.length()
    or any airing in timetable.airings { airing.span.start == limit }
  proved require is_lined_up(waiting, ledger) and are_fair(refused, waiting, ledger, timetable)
  claim is_lined_up(waiting, ledger) and are_fair(refused, waiting, ledger, timetable)
  claim ledger.end <= limit and every it in waiting { it.start >= limit }
  claim ledger.week == old ledger.week and identical(ledger.library, old ledger.library)
  claim adds_no_event(old ledger.slots, ledger.slots)
  claim every booking: Booking {
    tally(booking, ledger.slots, refused, waiting)
      == tally(booking, old ledger.slots, old refused, old waiting)
  }

  while waiting.last() is some(next) and next.start < limit {
    invariant is_lined_up(waiting, ledger)
    invariant are_fair(refused, waiting, ledger, timetable)
    invariant ledger.end <= limit
    invariant ledger.week == old ledger.week and identical(ledger.library, old ledger.library)
    invariant adds_no_event(old ledger.slots, ledger.slots)
    invariant every it: Booking {
      tally(it, ledger.slots, refused, waiting)
        == tally(it, old ledger.slots, old refused, old waiting)
    }

    booking = waiting.remove(waiting.size - 1)
    spec (before, earlier) = (ledger.slots, refused)
    ledger.book(booking, limit) catch reason { refused.push(Refused { booking, reason }) }
    proof reasons_last(earlier, before, ledger.slots, timetable, ledger.library)
  }
}

pub fn Schedule.bookings(self) -> List<Booking> {
  claim every booking: Booking { result.count_of(booking) == times_granted(@slots, booking) }

  @slots.filter_map(slot => slot.booking())
}

pub fn Schedule.gaps(self) -> List<Span> {
  @slots.filter(slot => slot.is_gap()).map(slot => slot.span)
}

pub fn Schedule.gap_seconds(self, span: Span) -> Int {
  @gaps().sum(gap => gap.within(span).length())
}

pub fn Schedule.slot_at(self, second: Int) -> Slot? {
  @slots.first_where(slot => slot.span.has(second))
}

// Counted second by second, nothing is left out and nothing is on the air twice.
pub proof fn each_second_has_one_slot(schedule: Schedule, second: Int) {
  require 0 <= second < schedule.week.length()
  claim schedule.slots.count(slot => slot.span.has(second)) == 1

  count_slots_at(schedule.slots, schedule.week.length(), second)
}
