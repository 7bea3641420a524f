// A trailer's number only tells it apart.
import random
import ../fixtures { at, date, show, trailer }
import ../plan_fixtures { evenings, filled, late_by, showings, with_game }
import ../regular_fixtures { routa }
import ../rules/program { Program }
import ../rules/slots { Booking }
import ./catalog
import ./filler
import ./listing
import ./plan { Plan }
import ./serving
import ./weekends { Weekend, of_each_kind }

fn promo(number: Int, showings_left: Int) -> Program {
  Program { ..trailer("Promo", 30), episode: number, showings_left }
}

test "a standby leaves a later day's pinned promo alone" {
  var plan = with_game(evenings([promo(1, 1), promo(2, 1), show("Film", 120)]), :saturday, 120)
  plan.bookings = [
    Booking { program: 1, start: at(:saturday, 20) },
    Booking { program: 2, start: at(:sunday, 18), is_pinned: true },
  ]

  sunday = plan.week.span_of(:sunday)
  planned = listing.during(plan.entries(), sunday)
  expect listing.during(late_by(plan, 120).entries(), sunday) == planned
  expect planned.any(it => it.is_pinned() and it.name == "Promo, ep. 2")
}

test "a promo airs though the one before it never did" {
  unused = Program { ..promo(1, 100), licensed_until: date("2027-01-05") }
  film = Program { ..show("Film", 240), length: 4 * 3600 - 30, showings_left: 7 }
  expect filled(evenings([unused, promo(2, 100), film])).schedule().gaps() == []
}

// The trailer's id is the plan's last.
fn routa_with_its_trailer() -> Plan {
  var plan = routa()
  plan.add_program(Program { ..promo(7, 1), title: "Routa", is_shown_before: true })
  plan
}

test "a trailer that has a series' title doesn't keep it off the air" {
  plan = routa_with_its_trailer()
  expect showings(filled(plan)) == ["Mon 20:00 new 1", "Wed 20:00 new 2", "Fri 20:00 new 3"]
  expect catalog.why_off_air(plan, plan.library[1]) is none
}

test "a change to a whole series leaves a trailer that has its title as it is" {
  var plan = routa_with_its_trailer()
  was = copy plan.library[plan.last_id]
  expect catalog.other_episodes(plan.library, plan.last_id) == []
  catalog.save_for_series(edit plan, 1, Program { ..plan.library[1], title: "Halla" })
  expect plan.library[plan.last_id] == was and plan.library[6].title == "Halla"
}

// The trailers take the series' titles, and numbers before, between and after their episodes'.
fn with_numbered_trailers(take plan: Plan, seed: Int) -> Plan {
  var rng = random.new(seed)
  for id, edit program in plan.library {
    program.episode = program.episode.map(number => 100 * number)
    if not program.is_trailer() { continue }
    program.title = ["Routa", "Kaamos"][rng.below(2)]
    program.episode = 100 * rng.below(5) + id
    program.is_shown_before = rng.chance(0.3)
  }

  plan
}

fn check_numbers_decide_nothing(weekend: Weekend, seed: Int) {
  var numbered = with_numbered_trailers(copy weekend.plan, seed), plain = copy numbered
  for _, edit program in plain.library {
    if program.is_trailer() { program.episode = none }
  }

  expect numbered.schedule().slots == plain.schedule().slots
  expect serving.outlook(numbered) == serving.outlook(plain)
  expect Weekend { ..weekend, plan: numbered }.standby().plan.bookings
    == Weekend { ..weekend, plan: plain }.standby().plan.bookings
  for id, program in numbered.library {
    expect catalog.why_off_air(numbered, program) == catalog.why_off_air(plain, plain.library[id])
  }

  filler.refill(edit numbered, numbered.week.span(), seed)
  filler.refill(edit plain, plain.week.span(), seed)
  expect numbered.bookings == plain.bookings
}

test "a drawn week goes just as it would if its trailers had no numbers" {
  set_time_limit(120s)
  seed = each(0..100)
  for weekend in of_each_kind(seed) { check_numbers_decide_nothing(weekend, seed) }
}

test "trailers' numbers decide nothing, in a week from any seed" (seed: Int) {
  set_time_limit(120s)
  for weekend in of_each_kind(seed) { check_numbers_decide_nothing(weekend, seed) }
}
