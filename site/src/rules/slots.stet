// The slots that a week is made of, and the brief's rules about them. The rules are written to be
// read, and never run. schedule.stet proves that it keeps them.
import ./program { Library, Program, is_licensed_at, suits_children_at }
import ./timetable { Occurrence }
import ./week { Second, Span, Week }

// A wish to show a program, which a schedule grants only if the rules allow it.
pub data Booking { program: Int, start: Second, is_pinned: Bool = false }

pub fn Booking.is_ahead_of(self, other: Booking) -> Bool {
  @program == other.program and @start < other.start
}

pub type Content = event(Occurrence) | program(id: Int, is_pinned: Bool) | gap

pub data Slot { span: Span, content: Content }

pub fn Slot.is_gap(self) -> Bool { @content is :gap }

pub fn Slot.shows(self, program: Int) -> Bool { @content is :program(id, _) and id == program }

pub fn Slot.booking(self) -> Booking? {
  :program(id, is_pinned) = @content else return none
  Booking { program: id, start: @span.start, is_pinned }
}

// The slots run from the week's first second up to `end`, each starting as the one before it ends.
pub spec fn run_without_a_break(slots: [Slot], end: Int) -> Bool {
  end == (slots.last()?.span.end else 0) and every i, slot in slots {
    slot.span.start < slot.span.end
      and slot.span.start == (if i == 0 { 0 } else { slots[i - 1].span.end })
  }
}

pub proof fn no_two_start_together(slots: [Slot], end: Int) {
  require run_without_a_break(slots, end)
  claim every a in slots {
    a.span.start < a.span.end <= end and every b in slots { a.span.start != b.span.start or a == b }
  }

  if slots.last() is some(last) {
    no_two_start_together(slots[..slots.size - 1], last.span.start)
  }
}

// The program runs in full, and its license and its rating allow every second of it.
pub spec fn may_air(program: Program, week: Week, span: Span) -> Bool {
  span.end - span.start == program.length and every second in span.start..span.end {
    is_licensed_at(program, week, second) and suits_children_at(program, week, second)
  }
}

pub spec fn keep_dates_and_ratings(slots: [Slot], library: Library, week: Week) -> Bool {
  every slot in slots {
    if slot.content is :program(id, _) {
      library.get(id) is some(program) and may_air(program, week, slot.span)
    }
  }
}

pub spec fn keep_within_showings(slots: [Slot], library: Library) -> Bool {
  every id, program in library { slots.count(slot => slot.shows(id)) <= program.showings_left }
}

// The slot has a program that's never been on before. A trailer has no first showing.
pub spec fn is_first_showing(slot: Slot, earlier: [Slot], library: Library) -> Bool {
  slot.content is :program(id, _)
    and library.get(id) is some(program)
    and program.genre != :trailer
    and not program.is_shown_before
    and earlier.count(it => it.shows(id)) == 0
}

// After these slots, a program may be shown if it's a rerun. Otherwise all the earlier episodes
// must be out, and no later one can have gone out in an earlier week. A trailer isn't an episode,
// even if it has a number.
pub spec fn is_in_turn(program: Program, earlier: [Slot], library: Library) -> Bool {
  program.is_shown_before or program.genre == :trailer or every id, other in library {
    if other.title == program.title
        and other.genre != :trailer
        and other.episode is some(theirs)
        and program.episode is some(ours) {
      if other.is_shown_before {
        theirs <= ours
      } else {
        theirs >= ours or earlier.count(slot => slot.shows(id)) > 0
      }
    }
  }
}

pub spec fn keep_episode_order(slots: [Slot], library: Library) -> Bool {
  every i, slot in slots {
    if slot.content is :program(id, _) and library.get(id) is some(program) {
      is_in_turn(program, slots[..i], library)
    }
  }
}
