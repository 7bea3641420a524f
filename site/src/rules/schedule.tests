import ../fixtures { at, date, episode, event, lasting, library_of, plain_week, show, week_of }
import ./program { Program }
import ./timetable { Events }
import ./week { hour }

// The week has one bulletin, at noon on Monday.
fn schedule_of(programs: List<Program>, wishes: List<(Int, Second)>) -> Schedule {
  var events = Events()
  events[1] = event("News", :news, [:monday], starts: (12, 0), minutes: 10)
  bookings = wishes.map(((program, start)) => Booking { program, start })
  Schedule(Timetable(plain_week(), events, []), library_of(programs), bookings)
}

fn reasons(programs: List<Program>, wishes: List<(Int, Second)>) -> List<Refusal> {
  schedule_of(programs, wishes).refused.map(refused => refused.reason)
}

test "an empty week is one marked gap, however long the week is" {
  schedule = Schedule(Timetable(week_of("2027-10-25"), Events(), []), Library(), [])
  expect schedule.slots == [Slot { span: Span { start: 0, end: 169 * hour }, content: :gap }]
}

test "bookings in any order are set around the news, with gaps for the rest" {
  schedule =
    schedule_of([show("A", 60), show("B", 30)], [(2, at(:monday, 13)), (1, at(:monday, 11))])
  expect schedule.bookings().map(booking => booking.program) == [1, 2]
  expect schedule.gaps() == [
    lasting(0, 5 * 60),
    lasting(at(:monday, 12, minutes: 10), 50),
    Span { start: at(:monday, 13, minutes: 30), end: 168 * hour },
  ]
}

test "one second of overlap is refused" {
  two = [show("A", 60), show("B", 60)]
  expect reasons(two, [(1, at(:monday, 11) + 1)]) == [:no_room]
  expect reasons(two, [(1, at(:monday, 12, minutes: 10) - 1)]) == [:no_room]
  expect reasons(two, [(1, 0), (2, hour - 1)]) == [:no_room]
  expect reasons(two, [(1, 167 * hour + 1), (2, 168 * hour)]) == [:no_room, :no_room]
  expect reasons(two, [(1, 166 * hour), (2, 167 * hour)]).is_empty()
}

test "each of a program's rights has its own refusal" {
  film = show("Film", 60)
  expect reasons([film], [(2, 0)]) == [:not_in_library]
  expect reasons([Program { ..film, licensed_until: date("2027-01-10") }], [(1, 0)])
    == [:not_licensed]
  expect reasons([Program { ..film, rating: :twelve }], [(1, 0)]) == [:too_early]
  expect reasons([Program { ..film, showings_left: 2 }], [(1, 0), (1, hour), (1, 2 * hour)])
    == [:no_showings_left]
}

test "first showings keep their order, but reruns needn't" {
  series = [1, 2, 3].map(n => Program { ..episode("Routa", n, 30), showings_left: 2 })
  expect reasons(series, [(1, 0), (3, hour), (2, 2 * hour)]) == [:waits_for(2)]
  expect reasons(series, [(1, 0), (2, hour), (1, 2 * hour), (3, 3 * hour)]).is_empty()

  reruns = series.map(it => Program { ..it, is_shown_before: true })
  expect reasons(reruns, [(3, 0), (1, hour)]).is_empty()
  expect reasons([series[0], reruns[1]], [(1, 0)]) == [:overtaken_by(2)]
}
