// A pin that the overrun doesn't reach keeps its time, though it has to wait for an episode that
// the overrun does push out.
import ../fixtures { at, episode, show }
import ../regular_fixtures { evenings, late_by, showings, with_game }
import ../rules/program { Program }
import ../rules/slots { Booking }
import ./plan { Plan }

// Routa 1 follows Saturday's game, and Routa 2 is pinned on Sunday at 21:00.
fn routa_weekend() -> Plan {
  series = [episode("Routa", 1, 60), episode("Routa", 2, 60)]
  var plan = with_game(evenings(series), :saturday, 120)
  plan.bookings = [
    Booking { program: 1, start: at(:saturday, 20) },
    Booking { program: 2, start: at(:sunday, 21), is_pinned: true },
  ]

  plan
}

test "a later day's pin stays at its time, once the episode that it follows has moved ahead of it" {
  expect showings(late_by(routa_weekend(), 90)) == ["Sun 18:00 new 1", "Sun 21:00 new 2, pinned"]
}

test "and isn't given up for a film that would fit exactly" {
  var plan = routa_weekend()
  plan.add_program(Program { ..show("Film", each(180, 240)), is_shown_before: true })
  expect showings(late_by(plan, 90)) == ["Sun 18:00 new 1", "Sun 21:00 new 2, pinned"]
}
