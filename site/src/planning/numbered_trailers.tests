// A trailer's number only tells it apart.
import ../fixtures { at, date, show, trailer }
import ../regular_fixtures { evenings, filled, late_by, routa, showings, with_game }
import ../rules/program { Program }
import ../rules/slots { Booking }
import ./catalog
import ./listing
import ./plan { Plan }

fn promo(number: Int, showings_left: Int) -> Program {
  Program { ..trailer("Promo", 30), episode: number, showings_left }
}

test "a standby leaves a later day's pinned promo alone" {
  var plan = with_game(evenings([promo(1, 1), promo(2, 1), show("Film", 120)]), :saturday, 120)
  plan.bookings = [
    Booking { program: 1, start: at(:saturday, 20) },
    Booking { program: 2, start: at(:sunday, 18), is_pinned: true },
  ]

  sunday = plan.week.span_of(:sunday)
  planned = listing.during(plan.entries(), sunday)
  expect listing.during(late_by(plan, 120).entries(), sunday) == planned
  expect planned.any(it => it.is_pinned() and it.name == "Promo, ep. 2")
}

test "a promo airs though the one before it never did" {
  unused = Program { ..promo(1, 100), licensed_until: date("2027-01-05") }
  film = Program { ..show("Film", 240), length: 4 * 3600 - 30, showings_left: 7 }
  expect filled(evenings([unused, promo(2, 100), film])).schedule().gaps() == []
}

// The trailer's id is the plan's last.
fn routa_with_its_trailer() -> Plan {
  var plan = routa()
  plan.add_program(Program { ..promo(7, 1), title: "Routa", is_shown_before: true })
  plan
}

test "a trailer that has a series' title doesn't keep it off the air" {
  plan = routa_with_its_trailer()
  expect showings(filled(plan)) == ["Mon 20:00 new 1", "Wed 20:00 new 2", "Fri 20:00 new 3"]
  expect catalog.hindrance(plan, plan.library[1]) is none
}

test "a change to a whole series leaves such a trailer as it is" {
  var plan = routa_with_its_trailer()
  was = copy plan.library[plan.last_id]
  expect catalog.other_episodes(plan.library, plan.last_id) == []
  catalog.save_for_series(edit plan, 1, Program { ..plan.library[1], title: "Halla" })
  expect plan.library[plan.last_id] == was and plan.library[6].title == "Halla"
}
