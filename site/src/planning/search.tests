import ../fixtures { at, lasting, library_of, plain_week, show, trailer }
import ../rules/program { Program }
import ./plan { Plan }
import ./wishes { Wishes }

// Gives each title with the seconds from the gap's start to its own.
fn filled(programs: List<Program>, gap: Span) -> List<(Text, Int)> {
  plan = Plan { week: plain_week(), library: library_of(programs) }
  stock = Stock(plan.schedule(), plan.regulars, Wishes { premieres: [] })
  var search = Search(stock, Pace([0, 0, 0, 0], gap.length(), 0), Map(), 1)
  search.fill(gap)
  search.bookings().map(it => (programs[it.program - 1].title, it.start - gap.start))
}

fn titles(programs: List<Program>, gap: Span) -> List<Text> {
  filled(programs, gap).map(((title, _)) => title).sorted()
}

test "the search gives up the best program when only others fit exactly" {
  expect titles([show("Long", 50), show("A", 17), show("B", 19), show("C", 24)], lasting(0, 60))
    == ["A", "B", "C"]
}

test "trailers take the last seconds" {
  film = Program { ..show("Film", 59), length: 59 * minute + 23 }
  programs = [film, trailer("T30", 30), trailer("T20", 20), trailer("T17", 17)]
  expect filled(programs, lasting(0, 60)) == [("Film", 0), ("T20", 3563), ("T17", 3583)]
}

test "a break brings the next program to a round time" {
  programs = [show("A", 29), show("B", 29), trailer("T", 60)]
  expect filled(programs, lasting(0, 60)).map(((_, start)) => start) == [0, 1740, 1800, 3540]
}

test "a round time is given up for an exact fit" {
  programs = [show("A", 29), show("B", 29), trailer("T", 60)]
  expect filled(programs, lasting(0, 58)).map(((_, start)) => start) == [0, 1740]
}

test "a trailer that has run out is no longer counted on for a round time" {
  programs = ["A", "B", "C"].map(title => show(title, 14))
    + [Program { ..trailer("T", 60), showings_left: 1 }]
  expect filled(programs, lasting(0, 43)).map(((_, start)) => start) == [0, 840, 900, 1740]
}

test "seconds that nothing fits are left" {
  expect filled([show("A", 59), trailer("T", 45)], lasting(0, 60)) == [("A", 0), ("T", 3540)]
  expect filled([trailer("T", 45)], lasting(0, 60)).is_empty()
}

test "the search skips ahead to an age limit's hour" {
  film = Program { ..show("Film", 90), rating: :sixteen }
  expect filled([film], lasting(at(:monday, 12, minutes: 10), 12 * 60)) == [("Film", 530 * minute)]
}

test "a program isn't repeated within three hours, however many showings it has" {
  loop_of_fish = Program { ..show("Fish", 1), showings_left: 1_000_000 }
  expect filled([loop_of_fish], lasting(0, 5 * 60)) == [("Fish", 0), ("Fish", 3 * hour)]
}
