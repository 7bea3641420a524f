// A whole week that keeps the rules. It's all that the page draws or exports, and `Schedule.new` is
// the only way to get one, so the filler, the editor and saved data can only propose bookings.
import ./ledger { Ledger, Refusal }
import ./program { Library }
import ./slots {
  Booking, Slot, keep_dates_and_ratings, keep_episode_order, keep_within_showings,
  run_without_a_break,
}
import ./timetable { Timetable }
import ./week { Second, Span, Week }

pub data Refused { booking: Booking, reason: Refusal }

pub type Schedule {
  pub readonly week: Week,
  pub readonly library: Library,
  pub readonly slots: List<Slot>,
  pub readonly refused: List<Refused>,
}
  claim run_without_a_break(@slots, @week.length())
  claim keep_dates_and_ratings(@slots, @library, @week)
  claim keep_within_showings(@slots, @library)
  claim keep_episode_order(@slots, @library)

// Where bookings compete for a time or for a last showing, the earlier one gets it.
pub fn Schedule.new(timetable: Timetable, library: Library, bookings: [Booking]) -> Schedule {
  claim result.week == timetable.week and identical(result.library, library)
  claim every airing in timetable.airings {
    result.slots.has(Slot { span: airing.span, content: :event(airing.occurrence) })
  }

  week = timetable.week
  var ledger = Ledger(week, library), refused = List<Refused>()
  var waiting = bookings.sorted_by(booking => -booking.start)
  for airing in timetable.airings {
    book_until(airing.span.start, edit ledger, edit waiting, edit refused)
    ledger.add_airing(airing)
  }

  book_until(week.length(), edit ledger, edit waiting, edit refused)
  ledger.mark_gap_until(week.length())
  refused.extend(waiting.map(booking => Refused { booking, reason: :no_room }))
  Schedule { week, library, slots: ledger.slots, refused }
}

// `waiting` has the earliest booking last.
fn book_until(
  limit: Second,
  edit ledger: Ledger,
  edit waiting: List<Booking>,
  edit refused: List<Refused>,
) {
  while waiting.last() is some(next) and next.start < limit {
    booking = waiting.remove(waiting.size - 1)
    ledger.book(booking, limit) catch reason { refused.push(Refused { booking, reason }) }
  }
}

pub fn Schedule.bookings(self) -> List<Booking> { @slots.filter_map(slot => slot.booking()) }

pub fn Schedule.gaps(self) -> List<Span> {
  @slots.filter(slot => slot.is_gap()).map(slot => slot.span)
}

pub fn Schedule.gap_seconds(self, span: Span) -> Int {
  @gaps().sum(gap => gap.within(span).length())
}

pub fn Schedule.slot_at(self, second: Int) -> Slot? {
  @slots.first_where(slot => slot.span.has(second))
}

// Counted second by second, nothing is left out and nothing is on the air twice.
pub proof fn each_second_has_one_slot(schedule: Schedule, second: Int) {
  require 0 <= second < schedule.week.length()
  claim schedule.slots.count(slot => slot.span.has(second)) == 1

  count_slots_at(schedule.slots, schedule.week.length(), second)
}

proof fn count_slots_at(slots: [Slot], end: Int, second: Int) {
  require run_without_a_break(slots, end)
  claim slots.count(slot => slot.span.has(second)) == Int(0 <= second < end)

  if slots.last() is some(last) {
    count_slots_at(slots[..slots.size - 1], last.span.start, second)
  }
}
