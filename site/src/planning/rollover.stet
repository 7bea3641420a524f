// Closes a week that has aired, so that the next one starts from the rights that are left.
import ../rules/program { Library, Program }
import ../rules/schedule { Schedule }
import ./plan { Plan }

// News and feeds come back every week, but a live event happens once.
pub fn next_week(plan: Plan) -> Plan? {
  var events = copy plan.events
  events.retain((_, event) => event.kind != :live)
  Plan {
    week: try plan.week.next(),
    events,
    library: library_after(plan.schedule()),
    targets: plan.targets,
    last_id: plan.last_id,
  }
}

fn library_after(schedule: Schedule) -> Library {
  claim every id, program in schedule.library {
    used = schedule.slots.count(slot => slot.shows(id))
    result.get(id) is some(after)
      and after.showings_left + used == program.showings_left
      and after.is_shown_before == (program.is_shown_before or used > 0)
  }

  var library = Library()
  for id, program in schedule.library {
    used = schedule.slots.count(slot => slot.shows(id))
    library[id] = Program {
      ..program,
      showings_left: program.showings_left - used,
      is_shown_before: program.is_shown_before or used > 0,
    }
  }

  library
}
