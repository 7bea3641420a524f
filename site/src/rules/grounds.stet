// When each reason for refusing a booking is true. Like the rules in slots.stet, these are written
// to be read, and never run.
import ./ledger { Refusal }
import ./program { Library, Program, is_licensed_at, suits_children_at }
import ./slots { Booking, Slot }
import ./timetable { Timetable }
import ./week { Week }

pub spec fn is_true_reason(
  reason: Refusal,
  booking: Booking,
  slots: [Slot],
  timetable: Timetable,
  library: Library,
) -> Bool {
  if reason == :no_room {
    end = booking.start + (library.get(booking.program)?.length else 1)
    end > timetable.week.length()
      or (any airing in timetable.airings {
        airing.span.start < end and booking.start < airing.span.end
      })
      or is_taken(booking.start, slots)
  } else {
    breaks_rule(reason, booking, slots, library, timetable.week)
  }
}

pub spec fn is_taken(second: Int, slots: [Slot]) -> Bool {
  any slot in slots {
    not slot.is_gap() and slot.span.start <= second < slot.span.end
  }
}

pub spec fn breaks_rule(
  reason: Refusal,
  booking: Booking,
  slots: [Slot],
  library: Library,
  week: Week,
) -> Bool {
  program = library.get(booking.program) else return reason == :not_in_library
  (start, end) = (booking.start, booking.start + program.length)
  end <= week.length() and match reason {
    :not_in_library | :no_room => false
    :not_licensed => not every second in start..end { is_licensed_at(program, week, second) }
    :too_early => not every second in start..end { suits_children_at(program, week, second) }
    :no_showings_left => showings_before(start, booking.program, slots) >= program.showings_left
    :waits_for(id) => library.get(id) is some(other)
      and not program.is_shown_before
      and not other.is_shown_before
      and is_earlier_episode(other, program)
      and showings_before(start, id, slots) == 0
    :overtaken_by(id) => library.get(id) is some(other)
      and not program.is_shown_before
      and other.is_shown_before
      and is_earlier_episode(program, other)
  }
}

pub spec fn showings_before(second: Int, program: Int, slots: [Slot]) -> Int {
  slots.count(slot => slot.shows(program) and slot.span.start < second)
}

spec fn is_earlier_episode(a: Program, b: Program) -> Bool {
  a.title == b.title
    and a.genre != :trailer
    and b.genre != :trailer
    and a.episode is some(first)
    and b.episode is some(second)
    and first < second
}
