// Where a pin that's pushed out is rescued to. waiting_pins.tests has the pins that wait for an
// episode, and drawn_pins.tests checks whole standbys against a plain model.
import ../fixtures { at, lasting, library_of, plain_week, show }
import ../rules/program { Program }

// Monday is open from 19:00 to 23:00, and the program was pinned at `was`.
fn new_times(program: Program, was: Second, held: [Booking] = []) -> List<Second> {
  var plan = Plan { week: plain_week(), library: library_of([program]) }
  pin = Booking { program: 1, start: was, is_pinned: true }
  rescue(edit plan, [pin], Wishes { premieres: [], held }, lasting(at(:monday, 19), 4 * 60))
  plan.schedule().bookings().map(booking => booking.start)
}

test "a pin goes back to its own time if that's free" {
  expect new_times(show("Film", 60), at(:monday, 20) + 7) == [at(:monday, 20) + 7]
}

test "a pin waits for its age limit's hour" {
  film = Program { ..show("Film", 60), rating: :sixteen }
  expect new_times(film, at(:monday, 22, minutes: 30)) == [at(:monday, 21)]
}

test "a pin neither takes a held showing nor comes within 3 hours of one" {
  (twice, was) = (Program { ..show("Film", 60), showings_left: 2 }, at(:monday, 21))
  held = [Booking { program: 1, start: at(:monday, 23) }]
  expect new_times(twice, was, held: held) == [at(:monday, 19)]
  expect new_times(show("Film", 60), was, held: held) == []
}
