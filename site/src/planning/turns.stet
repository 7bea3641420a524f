// A turn is a regular slot on one of its days.
import ../rules/slots { Booking }
import ../rules/week { Day, Second, clock_on }
import ./listing { Entry }
import ./plan { Plan }
import ./regulars { Regular }

pub data Turn {
  id: Int,
  regular: Regular,
  day: Day,
  start: Second,
  // The showing that serves it.
  showing: Booking?,
}

pub fn Turn.clock(self) -> Int { clock_on(@day, @regular.starts) }

// The earliest comes first. `entries` has the plan's own.
pub fn of(plan: Plan, entries: [Entry]) -> List<Turn> {
  var turns = List<Turn>()
  for id, regular in plan.regulars {
    showings = entries.filter(entry => is_for(regular, entry, plan)).filter_map(it => it.booking())
    for day in regular.days {
      clock = clock_on(day, regular.starts)

      // If its own episode is late, the one before may have been delayed to its time.
      showing = showings.last_where(it => stands_at(clock, it, plan))
      turns.push(Turn { id, regular, day, start: plan.week.second_at(clock), showing })
    }
  }

  turns.sorted_by(turn => turn.clock())
}

// Whether its series has slots for this kind of showing, and it serves none of them.
pub fn is_outside_slots(entry: Entry, plan: Plan) -> Bool {
  plan.regulars.any((_, it) => is_for(it, entry, plan)) and not plan.regulars.any((_, it) => {
    is_for(it, entry, plan)
      and entry.booking() is some(showing)
      and it.days.any(day => stands_at(clock_on(day, it.starts), showing, plan))
  })
}

// Whether an entry is a showing of the slot's series and kind.
fn is_for(regular: Regular, entry: Entry, plan: Plan) -> Bool {
  entry.kind == regular.kind.showing
    and entry.slot.content is :program(id, _)
    and plan.library.get(id) is some(program)
    and regular.is_for(program)
}

// Whether a showing starts at a clock reading, or has been delayed from it.
fn stands_at(clock: Int, showing: Booking, plan: Plan) -> Bool {
  (showing.start == plan.week.second_at(clock) and plan.week.clock_at(showing.start) == clock)
    or plan.delays.any(delay => delay.due == clock and delay.is_of(showing, plan.week))
}
