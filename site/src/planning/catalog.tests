import ../fixtures { date, episode, plain_week, show }

fn plan_with(programs: List<Program>) -> Plan {
  var plan = Plan { week: plain_week() }
  for program in programs { plan.add_program(program) }
  plan
}

fn mistake_in(form: ProgramForm) -> Text {
  _ = form.program() catch mistake { return mistake.message }
  "none"
}

test "a form gives back the program that it was made from" {
  program = Program {
    ..episode("Routa", 3, 55),
    rating: :sixteen,
    showings_left: 0,
    is_shown_before: true,
  }

  expect ProgramForm.of(program).program() == program
}

test "each field's mistake is named" {
  form = ProgramForm.of(show("Film", 90))
  expect mistake_in(ProgramForm { ..form, title: " " }) == "Give it a title."
  expect mistake_in(ProgramForm { ..form, episode: each("0", "two") }).contains("episode's number")
  expect mistake_in(ProgramForm { ..form, length: "90" }).contains("running time")
  expect mistake_in(ProgramForm { ..form, licensed_from: "" }).contains("first and last dates")
  expect mistake_in(ProgramForm { ..form, licensed_until: "31.12.2026" })
    .contains("can't end before")
  expect mistake_in(ProgramForm { ..form, showings_left: "-1" }).contains("showings left")
}

test "an episode joins its series however the title is typed, but only once" {
  var plan = plan_with([episode("Päivystys", 1, 45)])
  save(edit plan, none, episode("PÄIVYSTYS", 2, 45))
  expect plan.library.values().map(it => it.name()) == ["Päivystys, ep. 1", "Päivystys, ep. 2"]
  expect save(edit plan, none, episode("päivystys", 2, 45)) fails Mistake { .. }
  expect save(edit plan, 1, episode("Päivystys", 2, 45)) fails Mistake { .. }
}

test "a series takes a new title and license together, and each episode keeps the rest" {
  second = Program { ..episode("Routa", 2, 44), rating: :sixteen, showings_left: 5 }
  var plan = plan_with([episode("Routa", 1, 45), second, show("Film", 90)])
  until = date("2027-02-01")
  save_for_series(edit plan, 1, Program { ..episode("ROUTA", 1, 45), licensed_until: until })
  expect plan.library.get(2) == Program { ..second, title: "ROUTA", licensed_until: until }
  expect plan.library.get(3) == show("Film", 90)
}

test "what keeps a program off the air all week is named" {
  plan = plan_with([Program { ..episode("Routa", 2, 45), is_shown_before: true }])
  film = show("Film", 90)
  expect why_off_air(plan, Program { ..film, showings_left: 0 }) == "No showings left"
  expect why_off_air(plan, Program { ..film, licensed_until: date("2027-01-10") }) == "License over"
  expect why_off_air(plan, Program { ..film, licensed_until: date("2027-01-11") }) is none
  expect why_off_air(plan, Program { ..film, licensed_from: date("2027-01-18") }) is none
  expect why_off_air(plan, Program { ..film, licensed_from: date("2027-01-19") })
    == "License not begun"
  expect why_off_air(plan, episode("Routa", 1, 45)) == "A later episode is out"
}
