// A stray is a showing that a fill, a refill or a standby would leave outside its series' regular
// slots. That may be one that it has placed, or a rerun whose first showing it has taken away.
import ../rules/slots { Booking }
import ../rules/week { clock_on, whole_day }
import ./listing { Entry }
import ./plan { Plan }
import ./regulars { Regular }
import ./turns

// Where a series has a slot for new episodes, each first showing is in one, unless it's pinned or
// was a first showing at that time already.
pub spec fn keeps_new_episodes_to_slots(before: [Entry], after: Plan) -> Bool {
  every entry in after.entries() {
    if entry.kind == :premiere
        and not before.has(entry)
        and entry.booking() is some(showing)
        and not showing.is_pinned
        and (any _, regular in after.regulars { is_for_new_episode(regular, showing, after) }) {
      any _, regular in after.regulars {
        is_for_new_episode(regular, showing, after) and any day in regular.days {
          is_in_regular_slot(showing, clock_on(day, regular.starts), after)
        }
      }
    }
  }
}

spec fn is_for_new_episode(regular: Regular, showing: Booking, plan: Plan) -> Bool {
  regular.kind == :new_episodes
    and plan.library.get(showing.program) is some(program)
    and program.title == regular.series
    and program.episode is not none
    and program.genre != :trailer
}

// It's on time, or a standby has delayed it within that broadcast day.
spec fn is_in_regular_slot(showing: Booking, clock: Int, plan: Plan) -> Bool {
  starts = plan.week.clock_at(showing.start)
  starts == clock or any delay in plan.delays {
    delay.program == showing.program
      and delay.due == clock
      and delay.starts == starts
      and plan.week.second_at(clock) < showing.start
      and starts / whole_day == clock / whole_day
  }
}

// Takes them off, and returns them. `before` has the entries from before the change.
pub fn remove(edit plan: Plan, before: [Entry]) -> List<Booking> {
  claim keeps_new_episodes_to_slots(before, plan)
  claim every booking in plan.bookings { (old plan.bookings).has(booking) }

  var removed = List<Booking>()
  loop {
    found = find(plan, before)
    if found.is_empty() { return removed }
    plan.bookings.retain(booking => not found.has(booking))
    removed.extend(found)
  }
}

fn find(plan: Plan, before: [Entry]) -> List<Booking> {
  claim if result.is_empty() { keeps_new_episodes_to_slots(before, plan) }

  if plan.regulars.is_empty() { return [] }
  plan.entries()
    .filter(
      entry => not entry.is_pinned()
        and turns.is_outside_slots(entry, plan)
        and not before.has(entry)
    )
    .filter_map(entry => entry.booking())
}
