import ../fixtures { at, date, episode, event, plain_week, show, week_of }
import ../plan_fixtures { closed, filled, with_game }
import ../regular_fixtures { arkisto, regular, routa }
import ../rules/program { Program }
import ../rules/slots { Booking }
import ../rules/timetable { Occurrence, Overrun }
import ../rules/week { Day }
import ./regulars { Regular }
import ./sample

// What's said about Routa's channel, once it's been changed.
fn verdict(change: fn(edit Plan)) -> Text {
  var plan = with_game(routa(), :monday, 120)
  change(edit plan)
  check(plan) catch mistake { return mistake.message }
  "Fine"
}

test "a program that the library wouldn't take is refused" {
  programs = [
    show("Film", 60),
    show(" ", 60),
    show("Film ", 60),
    episode("Routa", 99_999, 60),
    episode("Routa", 100_000, 60),
    Program { ..show("Film", 60), licensed_until: date("2026-12-31") },
    episode("Routa", 2, 30),
    episode("ROUTA", 7, 60),
  ]

  expect programs.map(program => verdict(plan => plan.add_program(program))) == [
    "Fine",
    "The program “ ”: Give it a title.",
    "The program “Film ”: Its title starts or ends with a space.",
    "Fine",
    "The program “Routa, ep. 100000”: An episode's number has to be from 1 to 99999.",
    "The program “Film”: The license can't end before it begins.",
    "The program “Routa, ep. 2”: It's in the file twice.",
    "The program “ROUTA, ep. 7”: Its title is also spelled “Routa”.",
  ]
}

test "an event that its form wouldn't take is refused" {
  events = [
    event("News", :news, [:monday], starts: (20, 0)),
    event("", :news, [:monday], starts: (20, 0)),
    event(" News", :news, [:monday], starts: (20, 0)),
    event("News", :news, [], starts: (20, 0)),
    event("News", :news, [:monday, :monday], starts: (20, 0)),
    event("News", :news, [:monday], starts: (19, 59)),
    event("News", :news, [:sunday], starts: (5, 30)),
  ]

  expect events.map(it => verdict(plan => plan.add_event(it))) == [
    "Fine",
    "The event “”: Give it a title.",
    "The event “ News”: Its title starts or ends with a space.",
    "The event “News”: Choose at least one day.",
    "The event “News”: Its days have to be in order, with none of them twice.",
    "The event “News”: On Monday it overlaps Game, which starts at 18:00.",
    "The event “News”: The week ends at 06:00 on Monday, and this runs past it.",
  ]
}

test "a regular slot that its form wouldn't take is refused" {
  slots = [
    regular("Deleted", :reruns, [:tuesday], 20),
    regular("", :reruns, [:tuesday], 20),
    regular(" ", :reruns, [:tuesday], 20),
    regular("Routa", :reruns, [], 20),
    regular("Routa", :reruns, [:tuesday, :tuesday], 20),
    regular("Routa", :reruns, [:tuesday, :friday], 20),
    Regular { ..regular("Routa", :reruns, [:tuesday], 20), first_rerun: 100_001 },
  ]

  expect slots.map(slot => verdict(plan => plan.add_regular(slot))) == [
    "Fine",
    "The regular slot for “”: Choose a series.",
    "The regular slot for “ ”: Its title starts or ends with a space.",
    "The regular slot for “Routa”: Choose at least one day.",
    "The regular slot for “Routa”: Its days have to be in order, with none of them twice.",
    "The regular slot for “Routa”: Routa has the slot on Friday at 20:00 already.",
    "The regular slot for “Routa”: Its reruns start from a number that no episode can have.",
  ]
}

test "a plan is refused if there's no new id to give the next thing that she adds" {
  last_id = each(9, -1, Int.max_value())
  expect verdict(plan => plan.last_id = last_id)
    == "Its programs, events and regular slots aren't numbered from 1 up to its “last_id”."
}

test "a booking or a standby has to be for something in the plan" {
  expect verdict(plan => plan.bookings = [Booking { program: 7, start: at(:friday, 20) }])
    == "It books a program that isn't in its library."

  game = Overrun { occurrence: Occurrence { event: 10, day: :monday }, minutes: 30 }
  expect verdict(plan => (plan.overruns, plan.standbys) = ([game, game], [game])) == "Fine"
  expect verdict(plan => plan.standbys = [game, game]) == "It keeps a standby twice."

  // These are another day, a feed and nothing at all.
  (id, day) = each((10, Day.friday), (7, Day.monday), (99, Day.monday))
  stray = Overrun { ..game, occurrence: Occurrence { event: id, day } }
  expect [verdict(plan => plan.overruns = [stray]), verdict(plan => plan.standbys = [stray])].all(
    it => it == "It has a standby for a live event that isn't in it."
  )
}

test "the page's own plans pass, in the first and last weeks that it has" {
  week = each(week_of("2000-01-03"), plain_week(), week_of("2999-12-30"))
  check(Plan { week })
  check(sample.plan_for(week))
}

test "reruns may start past the highest episode that there can be" {
  var plan = arkisto()
  plan.library[4].episode = 99_999
  plan.regulars[7].days = [:monday, :tuesday]
  next = closed(filled(plan))
  expect next.regulars[7].first_rerun == 100_000
  check(next)
}
