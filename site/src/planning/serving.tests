import ../fixtures { at, date, episode, week_of }
import ../plan_fixtures { closed, filled, showings, with_film, with_game }
import ../regular_fixtures { arkisto, regular, routa, routa_with_reruns }
import ../rules/week { Day }
import ./catalog
import ./filler
import ./relocation
import ./running_order
import ./targets { Targets }

fn refilled(take plan: Plan, window: Span) -> Plan {
  filler.refill(edit plan, window, 2)
  plan
}

const usual: List<Text> = ["Mon 20:00 new 1", "Wed 20:00 new 2", "Fri 20:00 new 3"]

test "new episodes run in their slots and nowhere else, whatever the target" {
  plan = filled(Plan { ..routa(), targets: Targets { finnish: each(0, 168) } })
  expect showings(plan) == usual
  expect showings(refilled(plan, each(plan.week.span(), plan.week.span_of(:wednesday)))) == usual
}

test "an episode that can't go in its slot waits for the next" {
  expect showings(filled(with_game(routa(), :wednesday, 150)))
    == ["Mon 20:00 new 1", "Fri 20:00 new 2"]
  expect showings(filled(with_film(routa(), at(:wednesday, 20, minutes: 30), true)))
    == ["Mon 20:00 new 1", "Wed 20:30 Film, pinned", "Fri 20:00 new 2"]

  var plan = routa()
  plan.library[2].licensed_from = date("2027-01-14")
  expect showings(filled(plan)) == ["Mon 20:00 new 1", "Fri 20:00 new 2"]
  plan.library[1].rating = :sixteen
  expect showings(filled(plan)) == []
}

test "a slot doesn't go ahead of a first showing that she has placed" {
  bookings = [Booking { program: 1, start: at(:tuesday, 18), is_pinned: true }]
  expect showings(filled(Plan { ..routa(showings: each(1, 2)), bookings }))
      .filter(it => it.contains("new"))
    == ["Tue 18:00 new 1, pinned", "Wed 20:00 new 2", "Fri 20:00 new 3"]
}

test "a fill keeps an unpinned program that's in the way, and a refill doesn't" {
  plan = filled(with_film(routa(), at(:monday, 19, minutes: 30), false))
  expect showings(plan) == ["Mon 19:30 Film", "Wed 20:00 new 1", "Fri 20:00 new 2"]
  expect showings(refilled(plan, plan.week.span())).filter(it => it.contains("new")) == usual
}

test "reruns go round from her choice, past an episode with no showings" {
  plan = filled(arkisto())
  expect showings(plan) == [
    "Mon 19:00 rerun 2", "Tue 19:00 rerun 4", "Wed 19:00 rerun 1", "Thu 19:00 rerun 2",
    "Fri 19:00 rerun 4",
  ]
  expect showings(refilled(plan, plan.week.span_of(:wednesday))) == showings(plan)
}

test "reruns go on from one that she has placed, and past one that isn't licensed" {
  var plan = arkisto()
  plan.bookings = [Booking { program: 1, start: at(:tuesday, 19), is_pinned: true }]
  plan.library[2].licensed_until = date("2027-01-12")
  expect showings(filled(plan)) == [
    "Mon 19:00 rerun 2",
    "Tue 19:00 rerun 1, pinned",
    "Wed 19:00 rerun 4",
    "Thu 19:00 rerun 1",
    "Fri 19:00 rerun 4",
  ]
}

test "reruns follow the week's own new episodes" {
  expect showings(filled(routa_with_reruns())) == [
    "Mon 20:00 new 1", "Tue 18:00 rerun 1", "Wed 20:00 new 2", "Thu 18:00 rerun 2",
    "Fri 20:00 new 3",
  ]
}

test "reruns follow the first showings that the filler places, where only reruns have a slot" {
  var plan = Plan { ..routa(showings: 2), regulars: Map() }
  plan.add_regular(regular("Routa", :reruns, [:tuesday, :thursday], 18))
  expect showings(filled(plan)).count(it => it.contains("new")) == 6
  expect showings(filled(plan)).filter(it => it.contains("rerun"))
    == ["Tue 18:00 rerun 1", "Thu 18:00 rerun 2"]
}

test "a time that comes twice means the first, and one that's skipped isn't served" {
  var plan = Plan { ..routa(), week: week_of("2027-10-25"), events: Map(), regulars: Map() }
  plan.add_regular(regular("Routa", :new_episodes, [:saturday], 3, minutes: 30))
  lines = running_order.lines(filled(plan), plan.week.span()).filter(it => it.kind != "Gap")
  expect lines.map(it => "{it.date} {it.starts}–{it.ends} {it.title}")
    == ["2027-10-31 03:30:00–03:30:00 B Routa, ep. 1"]
  expect showings(filled(Plan { ..plan, week: week_of("2027-03-22") })) == []
}

test "an episode that runs through 06:00 is placed by the week's fill, but not by a day's" {
  var plan = Plan { ..routa(), events: Map(), regulars: Map() }
  plan.add_regular(regular("Routa", :new_episodes, [:monday, :sunday], 5, minutes: 30))
  expect showings(filled(plan)) == ["Mon 05:30 new 1"]
  expect showings(refilled(plan, plan.week.span_of(:monday))) == []
}

test "the slots go on in the next week from where they had got to" {
  second = filled(closed(filled(routa())))
  expect showings(second) == ["Mon 20:00 new 4", "Wed 20:00 new 5", "Fri 20:00 new 6"]
  expect showings(filled(closed(second))) == []
  expect showings(filled(closed(filled(arkisto()))))
    == ["Mon 19:00 rerun 1", "Tue 19:00 rerun 2", "Wed 19:00 rerun 4", "Thu 19:00 rerun 1"]
  expect showings(filled(closed(filled(routa_with_reruns())))) == [
    "Mon 20:00 new 4", "Tue 18:00 rerun 3", "Wed 20:00 new 5", "Thu 18:00 rerun 4",
    "Fri 20:00 new 6",
  ]
}

test "moving the week, or closing one that never served a slot, leaves the slot as it was" {
  var plan = filled(arkisto())
  expect relocation.move_to(edit plan, week_of("2027-03-22")).is_empty()
  expect plan.regulars == arkisto().regulars and closed(arkisto()).regulars == arkisto().regulars
}

test "a slot follows its series to a new title, but not one episode of it" {
  var plan = routa()
  catalog.save(edit plan, 6, episode("Special", 1, 60))
  expect plan.regulars.values().map(it => it.series) == ["Routa"]
  catalog.save_for_series(edit plan, 1, episode("Halla", 1, 60))
  expect plan.regulars.values().map(it => it.series) == ["Halla"]
  for number in 1..=5 {
    catalog.save(edit plan, number, episode("Kuura", number, 60))
  }

  expect plan.regulars.values().map(it => it.series) == ["Kuura"]
}

test "a day's refill moves an episode to its slot, or else keeps it for another day's rerun" {
  bookings = [Day.monday, :tuesday].map(day => Booking { program: 1, start: at(day, 21) })
  plan = Plan { ..routa(showings: 2), bookings }
  monday = plan.week.span_of(:monday)
  expect showings(refilled(plan, monday)) == ["Mon 20:00 new 1", "Tue 21:00 rerun 1"]
  expect showings(refilled(with_game(plan, :monday, 150), monday)) == showings(plan)
}

test "a refill puts an episode back in its slot, ahead of its pinned rerun" {
  var plan = filled(routa_with_reruns())
  plan.bookings[1].is_pinned = true
  expect showings(refilled(plan, plan.week.span())) == showings(plan)
}

test "reruns go on from a pinned rerun, once a refill has put its first showing back" {
  var plan = routa_with_reruns()
  plan.library[1].showings_left = 3
  plan = filled(plan)
  plan.bookings[1].is_pinned = true
  expect showings(refilled(plan, plan.week.span()))[3] == "Thu 18:00 rerun 2"
}
