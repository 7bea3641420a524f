import ../fixtures { at, event, lasting, plain_week, week_of }
import ./week { hour }

fn hockey_night() -> Events {
  var events = Events()
  events[1] = event("Night", :feed, [:friday], starts: (21, 0), minutes: 9 * 60)
  events[2] = event("News", :news, [:friday, :monday], starts: (20, 30), minutes: 25)
  events[3] = event("Hockey", :live, [:friday], starts: (18, 0), minutes: 140)
  events
}

fn spans(timetable: Timetable) -> List<(Int, Span)> {
  timetable.airings.map(airing => (airing.occurrence.event, airing.span))
}

fn hockey_runs_over(minutes: ExtraMinutes) -> Overrun {
  Overrun { occurrence: Occurrence { event: 3, day: :friday }, minutes }
}

test "each event airs at its time on each of its days" {
  expect spans(Timetable(plain_week(), hockey_night(), [])) == [
    (2, lasting(at(:monday, 20, minutes: 30), 25)),
    (3, lasting(at(:friday, 18), 140)),
    (2, lasting(at(:friday, 20, minutes: 30), 25)),
    (1, lasting(at(:friday, 21), 9 * 60)),
  ]
}

test "an overrun delays the news, and the feed is joined late" {
  expect spans(Timetable(plain_week(), hockey_night(), [hockey_runs_over(30)])) == [
    (2, lasting(at(:monday, 20, minutes: 30), 25)),
    (3, lasting(at(:friday, 18), 170)),
    (2, lasting(at(:friday, 20, minutes: 50), 25)),
    (1, lasting(at(:friday, 21, minutes: 15), 9 * 60 - 15)),
  ]
}

test "two overruns of one game add up" {
  timetable = Timetable(plain_week(), hockey_night(), [hockey_runs_over(4), hockey_runs_over(5)])
  expect timetable.span_of(Occurrence { event: 3, day: :friday }) == lasting(at(:friday, 18), 149)
}

test "a night feed takes up the hour that the clocks add or skip" {
  night = event("Night", :feed, [:saturday], starts: (1, 0), minutes: 5 * 60)
  expect night.span_on(week_of("2027-03-22"), :saturday).length() == 4 * hour
  expect night.span_on(week_of("2027-10-25"), :saturday).length() == 6 * hour
}

test "a bulletin is shortened by the hour that's skipped, but not lengthened by the one that's added" {
  news = event("News", :news, [:saturday], starts: (2, 30), minutes: 120)
  start = at(:saturday, 2, minutes: 30)
  expect news.span_on(week_of("2027-03-22"), :saturday) == lasting(start, 60)
  expect news.span_on(week_of("2027-10-25"), :saturday) == lasting(start, 120)
}

test "events clash when they share a second, even across the morning" {
  game = event("Game", :live, [:monday, :tuesday], starts: (4, 0), minutes: 180)
  expect game.clash_with(event("News", :news, [:wednesday], starts: (6, 59), minutes: 5))
    == :tuesday
  expect game.clash_with(event("News", :news, [:wednesday], starts: (7, 0), minutes: 5)) is none
  expect game.clash_with(event("News", :news, [:monday], starts: (3, 55), minutes: 5)) is none
  expect not game.runs_past_the_week()
  expect Event { ..game, days: [:sunday] }.runs_past_the_week()
}

test "a feed that a game outlasts is missed, and a bulletin waits until the week is over" {
  var events = hockey_night()
  expect spans(Timetable(plain_week(), events, [hockey_runs_over(600)]))[1..]
    == [(3, lasting(at(:friday, 18), 740)), (2, lasting(at(:saturday, 6, minutes: 20), 25))]

  events.clear()
  events[1] = event("Game", :live, [:sunday], starts: (3, 0), minutes: 120)
  events[2] = event("News", :news, [:sunday], starts: (5, 0), minutes: 30)
  game = Occurrence { event: 1, day: :sunday }
  expect spans(Timetable(plain_week(), events, [Overrun { occurrence: game, minutes: 50 }]))[1..]
    == [(2, lasting(at(:sunday, 5, minutes: 50), 10))]
  expect spans(Timetable(plain_week(), events, [Overrun { occurrence: game, minutes: 90 }]))
    == [(1, lasting(at(:sunday, 3), 180))]
}

test "an event that's wholly in the hour that the clocks skip isn't on that night" {
  var events = Events()
  events[1] = event("News", :news, [:friday, :saturday], starts: (3, 30), minutes: 10)
  expect Timetable(week_of("2027-03-22"), events, []).airings.map(it => it.occurrence.day)
    == [:friday]
}
