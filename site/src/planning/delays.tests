import ../fixtures { at, episode, event, show, week_of }
import ../plan_fixtures { closed, filled, late_by, showings, with_film, with_game }
import ../regular_fixtures { arkisto, missed_days, regular, routa }
import ../rules/program { Program }
import ./filler
import ./relocation

fn game_on_monday() -> Plan { filled(with_game(routa(), :monday, 120)) }

test "a standby delays a slot's episode, which still serves it, and changes no later day" {
  plan = late_by(game_on_monday(), 60)
  expect showings(plan) == ["Mon 21:00 new 1", "Wed 20:00 new 2", "Fri 20:00 new 3"]
  expect missed_days(plan) == []
}

test "a delayed episode serves its slot through a second overrun, and a move to another week" {
  var plan = late_by(late_by(game_on_monday(), 15), 30)
  expect relocation.move_to(edit plan, week_of("2027-10-25")).is_empty()
    and plan.settle().is_empty()
  expect showings(plan)[0] == "Mon 20:45 new 1"
    and missed_days(plan) == []
    and plan.delays.size == 1
}

test "a refill of the week delays nothing" {
  var plan = late_by(game_on_monday(), 60)
  filler.refill(edit plan, plan.week.span(), 1)
  expect plan.settle().is_empty() and plan.delays.is_empty()
  expect showings(plan) == ["Wed 20:00 new 1", "Fri 20:00 new 2"] and missed_days(plan) == ["Mon"]
}

test "a pinned episode that's delayed stays pinned" {
  var plan = game_on_monday()
  plan.bookings[0].is_pinned = true
  expect showings(late_by(plan, 30))[0] == "Mon 20:30 new 1, pinned"
  expect missed_days(late_by(plan, 30)) == []
}

test "a slot's rerun is delayed, and one that's dropped changes no later day" {
  plan = filled(with_game(arkisto(), :monday, 60))
  expect showings(late_by(plan, 60)) == ["Mon 20:00 rerun 2"] + showings(plan)[1..]
  expect showings(late_by(plan, 160)) == showings(plan)[1..]
  expect [60, 160].map(it => missed_days(late_by(plan, it)).size) == [0, 1]
}

test "a slot's rerun is delayed sooner than another" {
  var plan = with_film(with_game(arkisto(), :monday, 30), at(:monday, 18, minutes: 30), false)
  plan.library[plan.last_id].length = 30 * 60
  expect showings(late_by(filled(plan), 180))[0] == "Mon 21:30 rerun 2"
}

test "the next week goes on from a rerun that was delayed" {
  plan = filled(with_game(arkisto(), :friday, 60))
  expect closed(late_by(plan, 60)).regulars == closed(plan).regulars
}

test "two episodes in a row are both delayed" {
  var plan = with_game(Plan { ..routa(), regulars: Map() }, :monday, 60)
  for hours in [19, 20] {
    plan.add_regular(regular("Routa", :new_episodes, [:monday], hours))
  }

  expect showings(late_by(filled(plan), 30)) == ["Mon 19:30 new 1", "Mon 20:30 new 2"]
  expect showings(late_by(filled(plan), 60)) == ["Mon 20:00 new 1", "Mon 21:00 new 2"]
  expect missed_days(late_by(filled(plan), each(30, 60))) == []
}

test "a slot that the game leaves alone isn't dropped or delayed for an exact fit" {
  var plan = filled(with_game(routa(), :monday, 60))
  plan.add_program(Program { ..show("Long", each(90, 150)), is_shown_before: true })
  expect showings(late_by(plan, 30)) == showings(plan)
}

test "an episode is delayed into a gap that was planned, past another series' slot" {
  var plan = with_game(arkisto(), :monday, 60)
  plan.add_program(episode("Routa", 1, 60))
  plan.add_regular(regular("Routa", :new_episodes, [:monday], 20))
  expect showings(late_by(filled(plan), 60))[..2] == ["Mon 20:00 new 1", "Mon 21:00 rerun 2"]
}

test "an episode isn't delayed into the next broadcast day" {
  var plan = Plan { ..routa(), events: Map(), regulars: Map() }
  plan.add_event(event("Game", :live, [:monday], starts: (3, 0), minutes: 120))
  plan.add_regular(regular("Routa", :new_episodes, [:monday], 5))
  expect showings(late_by(filled(plan), 90)) == []
}
