// Checks that a plan from a file has only what the scheduler could have entered. Each entry goes
// through its own form, so the two can't come to differ.
import unicode
import ../rules/program { Library }
import ./agenda { EventForm }
import ./catalog { ProgramForm }
import ./plan { Plan, is_live }
import ./reading { Mistake }
import ./regular_form { RegularForm }
import ./regulars { Regulars }
import ./revisions { has_no_twins }
import ./titles { Index, key_of }

// Nobody has entered this many things, and it leaves room to go on counting.
const highest_id = 1 << 50

// No program is there twice, no two regular slots share a day and time, and the next thing that she
// adds takes nothing's place.
pub spec fn has_no_collisions(plan: Plan) -> Bool {
  has_no_twins(plan.library) and are_apart(plan.regulars) and every id: Int {
    if plan.library.has(id) or plan.events.has(id) or plan.regulars.has(id) { id <= plan.last_id }
  }
}

spec fn are_apart(regulars: Regulars) -> Bool {
  every id, slot in regulars {
    every other_id, other in regulars {
      id == other_id
        or slot.starts != other.starts
        or every day in slot.days { not other.days.has(day) }
    }
  }
}

pub fn check(plan: Plan) {
  claim if succeeds { has_no_collisions(plan) }

  check_programs(plan.library)
  check_events(plan)
  check_regulars(plan)
  check_ids(plan)
  check_references(plan)
}

// Where `catalog.save` would respell a title, a file is refused.
fn check_programs(library: Library) {
  claim if succeeds { has_no_twins(library) }

  var index = Index()
  for program_id, program in library {
    invariant every id, done in library { _rest.has(id) or index.ids.has(key_of(done)) }
    invariant every id, done in library {
      every other_id, other in library {
        _rest.has(id) or _rest.has(other_id) or id == other_id or key_of(done) != key_of(other)
      }
    }

    {
      _ = ProgramForm.of(program).program()
      check_title(program.title)
      found = index.look_up(program)
      if found.title != program.title { fail Mistake("Its title is also spelled “{found.title}”.") }
      if found.id is not none { fail Mistake("It's in the file twice.") }
      index.add(program_id, program)
    } catch mistake {
      fail Mistake("The program “{program.name()}”: {mistake.message}")
    }
  }
}

fn check_events(plan: Plan) {
  var entered = Plan { week: plan.week }
  for id, event in plan.events {
    {
      from_form = EventForm.of(event).event()
      check_title(event.title)
      agenda.save(edit entered, id, event)
      if from_form.days != event.days { fail jumbled_days() }
    } catch mistake {
      fail Mistake("The event “{event.title}”: {mistake.message}")
    }
  }
}

// A slot's series needn't be in the library, since the slot stays when its episodes are deleted.
fn check_regulars(plan: Plan) {
  claim if succeeds { are_apart(plan.regulars) }

  var entered = Plan { week: plan.week }
  for id, regular in plan.regulars {
    invariant are_apart(entered.regulars)
    invariant every it: Int {
      entered.regulars.get(it) == (if _rest.has(it) { none } else { plan.regulars.get(it) })
    }

    {
      from_form = RegularForm.of(regular).regular()
      check_title(regular.series)
      regular_form.save(edit entered, id, regular)
      if from_form.days != regular.days { fail jumbled_days() }

      // Closing a week moves it one past the episode that was rerun.
      if regular.first_rerun > catalog.highest_episode + 1 {
        fail Mistake("Its reruns start from a number that no episode can have.")
      }
    } catch mistake {
      fail Mistake("The regular slot for “{regular.series}”: {mistake.message}")
    }
  }
}

fn check_title(title: Str) {
  if unicode.trim(title) != title { fail Mistake("Its title starts or ends with a space.") }
}

fn jumbled_days() -> Mistake {
  Mistake("Its days have to be in order, with none of them twice.")
}

// Otherwise the next thing that she added could take another's place.
fn check_ids(plan: Plan) {
  ids = plan.library.keys() + plan.events.keys() + plan.regulars.keys()
  if not (0 <= plan.last_id <= highest_id and ids.all(id => 1 <= id <= plan.last_id)) {
    fail Mistake(
      "Its programs, events and regular slots aren't numbered from 1 up to its “last_id”."
    )
  }
}

fn check_references(plan: Plan) {
  if plan.bookings.any(booking => not plan.library.has(booking.program)) {
    fail Mistake("It books a program that isn't in its library.")
  }

  if (plan.overruns + plan.standbys).any(it => not is_live(plan.events, it.occurrence)) {
    fail Mistake("It has a standby for a live event that isn't in it.")
  }

  if Set.of(plan.standbys).size < plan.standbys.size { fail Mistake("It keeps a standby twice.") }
}
