// A week that's being written down from its start. Every showing has to get past `book`.
import ./grounds { breaks_rule }
import ./program { Library, Program }
import ./slots {
  Booking, Slot, is_in_turn, keep_dates_and_ratings, keep_episode_order, keep_within_showings,
  may_air, run_without_a_break,
}
import ./timetable { Airing }
import ./week { Second, Span, Week }

// Why a booking can't be granted. An Int is the id of another episode.
pub type Refusal =
  | not_in_library
  | no_room
  | not_licensed
  | too_early
  | no_showings_left
  | waits_for(Int)
  | overtaken_by(Int)

pub type Ledger {
  pub readonly week: Week,
  pub readonly library: Library,
  pub readonly slots: List<Slot> = [],
  pub readonly end: Second = 0,
  times_shown: Map<Int, Int> = Map(),
}
  claim run_without_a_break(@slots, @end)
  claim keep_dates_and_ratings(@slots, @library, @week)
  claim keep_within_showings(@slots, @library)
  claim keep_episode_order(@slots, @library)
  claim every id: Int {
    (@times_shown.get(id) else 0) == @slots.count(slot => slot.shows(id))
  }

pub fn Ledger.new(week: Week, library: Library) -> Ledger { Ledger { week, library } }

pub fn Ledger.mark_gap_until(edit self, end: Second) {
  if end <= @end { return }
  @slots.push(Slot { span: Span { start: @end, end }, content: :gap })
  @end = end
}

pub fn Ledger.add_airing(edit self, airing: Airing) {
  proved require @end <= airing.span.start < airing.span.end

  @mark_gap_until(airing.span.start)
  @slots.push(Slot { span: airing.span, content: :event(airing.occurrence) })
  @end = airing.span.end
}

spec fn Ledger.has_place_for(self, booking: Booking, limit: Second) -> Bool {
  program = @library.get(booking.program) else return false
  end = booking.start + program.length
  @end <= booking.start
    and end <= limit
    and may_air(program, @week, Span { start: booking.start, end })
    and @slots.count(slot => slot.shows(booking.program)) < program.showings_left
    and is_in_turn(program, @slots, @library)
}

pub spec fn gap_between(start: Second, end: Second) -> [Slot] {
  if start < end { [Slot { span: Span { start, end }, content: :gap }] } else { [] }
}

// Grants the booking just when it keeps every rule, and is over by `limit`.
pub fn Ledger.book(edit self, booking: Booking, limit: Second) {
  require limit <= @week.length()
  claim succeeds == old @has_place_for(booking, limit)
  claim if fails { identical(self, old self) } else { @slots.last()?.booking() == booking }
  claim @week == old @week and identical(@library, old @library)
  claim if succeeds {
    booking.start < @end <= limit
      and @slots
        == old @slots + gap_between(old @end, booking.start) + [
          Slot {
            span: Span { start: booking.start, end: @end },
            content: :program(booking.program, booking.is_pinned),
          },
        ]
  }

  claim if fails reason {
    if reason == :no_room {
      @library.get(booking.program) is some(program)
        and (booking.start < @end or booking.start + program.length > limit)
    } else {
      breaks_rule(reason, booking, @slots, @library, @week)
    }
  }

  id = booking.program
  program = copy (@library.get(id) else fail Refusal.not_in_library)
  if booking.start < @end or booking.start + program.length > limit { fail Refusal.no_room }
  span = Span { start: booking.start, end: booking.start + program.length }
  if objection(program, id, span, @week, @library, @times_shown) is some(refusal) { fail refusal }

  @mark_gap_until(span.start)
  @slots.push(Slot { span, content: :program(id, booking.is_pinned) })
  @end = span.end
  @times_shown[id] = (@times_shown.get(id) else 0) + 1
}

// What the rules have against a showing, given how often each program has been shown by then.
pub fn objection(
  program: Program,
  id: Int,
  span: Span,
  week: Week,
  library: Library,
  times_shown: Map<Int, Int>,
) -> Refusal? {
  require span.end - span.start == program.length and span.end <= week.length()
  claim (result is some(:not_licensed | :too_early)) == not may_air(program, week, span)

  if not program.is_licensed_for(week, span) { return :not_licensed }
  if not program.is_late_enough_for(week, span) { return :too_early }
  if (times_shown.get(id) else 0) >= program.showings_left { return :no_showings_left }
  if program.is_shown_before or not program.is_episode() { return none }

  for other_id, other in library {
    if other.is_shown_before {
      if program.precedes(other) { return :overtaken_by(other_id) }
    } else if other.precedes(program) and (times_shown.get(other_id) else 0) == 0 {
      return :waits_for(other_id)
    }
  }

  none
}
