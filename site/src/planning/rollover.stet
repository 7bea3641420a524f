// Closes a week that has aired, so that the next one starts from the rights that are left.
import ../rules/program { Library, Program }
import ../rules/schedule { Schedule }
import ../rules/slots { may_air }
import ./plan { Plan }
import ./regulars { Regular, Regulars }
import ./turns

// News, feeds and regular slots come back every week, but a live event happens once.
pub fn next_week(plan: Plan) -> Plan? {
  claim (result is none) == (plan.week.next() is none)
  claim if result is some(next) {
    next.week.monday.day_number() == plan.week.monday.day_number() + 7
      and has_rights_left_by(next.library, plan.schedule())
      and next.bookings.is_empty()
      and next.overruns.is_empty()
      and next.delays.is_empty()
      and next.standbys.is_empty()
      and has_the_slots_of(next.regulars, plan.regulars)
      and next.targets == plan.targets
      and next.last_id == plan.last_id
  }

  claim if result is some(next) {
    every id: Int {
      next.events.get(id)
        == (if plan.events.get(id)?.kind == :live { none } else { plan.events.get(id) })
    }
  }

  var events = copy plan.events
  events.retain((_, event) => event.kind != :live)
  Plan {
    week: try plan.week.next(),
    events,
    library: library_after(plan.schedule()),
    regulars: regulars_after(plan),
    targets: plan.targets,
    last_id: plan.last_id,
  }
}

// They differ only in where their reruns start.
spec fn has_the_slots_of(after: Regulars, before: Regulars) -> Bool {
  (every id, _ in after { before.has(id) }) and every id, regular in before {
    after.get(id) is some(kept) and Regular { ..kept, first_rerun: regular.first_rerun } == regular
  }
}

// Reruns go on from the last episode that served their slot.
fn regulars_after(plan: Plan) -> Regulars {
  claim has_the_slots_of(result, plan.regulars)

  var after = copy plan.regulars
  for turn in turns.of(plan, plan.entries()) {
    showing = turn.showing else continue
    if turn.regular.kind == :reruns and plan.library[showing.program].episode is some(number) {
      after[turn.id].first_rerun = number + 1
    }
  }

  after
}

// It has the same programs, and only their showings and whether they've been shown are different.
pub spec fn has_rights_left_by(library: Library, schedule: Schedule) -> Bool {
  (every id, _ in library { schedule.library.has(id) }) and every id, program in schedule.library {
    used = schedule.slots.count(slot => slot.shows(id))
    library.get(id) is some(after)
      and after.showings_left + used == program.showings_left
      and after.is_shown_before == (program.is_shown_before or used > 0)
      and Program {
        ..after,
        showings_left: program.showings_left,
        is_shown_before: program.is_shown_before,
      } == program
  }
}

fn library_after(schedule: Schedule) -> Library {
  claim has_rights_left_by(result, schedule)

  var library = Library()
  for id, program in schedule.library {
    used = schedule.slots.count(slot => slot.shows(id))
    library[id] = Program {
      ..program,
      showings_left: program.showings_left - used,
      is_shown_before: program.is_shown_before or used > 0,
    }
  }

  library
}

// Whatever is scheduled in the week after, the two together keep to the rights that the first began
// with, and no episode has its first showing after a later one has gone out.
pub proof fn two_weeks_keep_the_rights(first: Schedule, second: Schedule, id: Int) {
  require has_rights_left_by(second.library, first)

  spec (this_week, week_after) =
    (first.slots.count(it => it.shows(id)), second.slots.count(it => it.shows(id)))
  claim this_week + week_after <= (first.library.get(id)?.showings_left else 0)
  claim if first.library.get(id) is some(program) {
    (every slot in second.slots {
      if slot.shows(id) { may_air(program, second.week, slot.span) }
    })
  }

  claim if first.library.get(id) is some(program)
      and not program.is_shown_before
      and this_week == 0
      and week_after > 0 {
    every later_id, later in first.library {
      if program.precedes(later) {
        not later.is_shown_before and first.slots.count(it => it.shows(later_id)) == 0
      }
    }
  }
}
