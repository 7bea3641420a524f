import test_tabs { css }
import ../fixtures { at, episode, event, plain_week, show }
import ../page_fixtures { blocks, downloaded_lines, feed, open_with }
import ../planning/differences
import ../planning/plan { Plan }
import ../planning/targets { Targets }
import ../planning/weekends { Weekend }
import ../rules/program { Program }
import ../rules/slots { Booking }
import ../rules/week { Day }

with test_tabs

// Monday has the game to 21:00, the news to 21:30, a new film to 22:30 and a Swedish rerun to
// 23:30.
fn hockey_night() -> Plan {
  var plan = Plan { week: plain_week(), targets: Targets { swedish: 1 } }
  plan.add_event(feed("Daytime", Day.all, starts: 6, hours: 13))
  plan.add_event(event("Hockey", :live, [:monday], starts: (19, 0), minutes: 120))
  plan.add_event(event("News", :news, [:monday], starts: (21, 0), minutes: 30))
  plan.add_event(event("Night", :feed, Day.all, starts: (23, 30), minutes: 390))
  plan.add_program(show("Film", 60))
  plan.bookings.push(Booking { program: plan.last_id, start: at(:monday, 21, minutes: 30) })
  plan.add_program(Program { ..show("Havet", 60), language: :swedish, is_shown_before: true })
  plan.bookings.push(Booking { program: plan.last_id, start: at(:monday, 22, minutes: 30) })
  plan.add_program(Program { ..show("Spare", 30), is_shown_before: true })
  plan
}

test "a standby delays the news, saves the first showing, and says what that costs" {
  tab = open_with(hockey_night())
  tab.click("Mon 19:00 Hockey")
  tab.click("Prepare a standby")
  expect tab.texts(css("[aria-label='As planned'] b"))
    == ["Hockey", "News", "Film", "Havet", "Night"]
  expect tab.texts(css("[aria-label='The standby'] b"))
    == ["Hockey", "News", "Film", "Spare", "Night"]
  expect tab.texts(css(".changes li > *")) == [
    "Longer", "Hockey", "19:00–21:00 → 19:00–21:30",
    "Moved", "News", "Mon 21:00 → Mon 21:30",
    "Moved", "Film", "Mon 21:30 → Mon 22:00",
    "Dropped", "Havet", "was Mon 22:30",
    "Added", "Spare", "Mon 23:00",
  ]
  expect tab.texts(css(".account .alert")) == [
    "It fits to the second, and is back on the plan at 23:30.",
    "Swedish would be 1 h short of its target.",
  ]

  expect tab.texts(css(".hours span")) == ["20:00", "21:00", "22:00", "23:00"]

  tab.type("Overrun in minutes", "55")
  expect tab.texts(css(".verdict"))
    == ["It leaves 5 min unfilled, and is back on the plan at 23:30."]
}

test "a kept standby outlasts a reload, and doesn't change the week" {
  tab = open_with(hockey_night())
  tab.click("Standby")
  tab.type("Overrun in minutes", "60")
  tab.click("Keep this standby")
  tab.reload()
  expect blocks(tab, :monday) == ["Hockey", "News", "Film", "Havet"]
  tab.click("Standby")
  tab.click("+60 min")
  expect tab.is_visible("19:00–21:00 → 19:00–22:00")
  tab.click("Forget this standby")
  expect tab.count("+60 min") == 0
}

test "putting a standby on air changes the week, and can be taken back" {
  tab = open_with(hockey_night())
  tab.click("Standby")
  tab.click("Keep this standby")
  tab.click("It ran long: put on air")
  expect blocks(tab, :monday) == ["Hockey", "News", "Film", "Spare"]
  expect tab.count("Mon 21:30 News") == 1

  tab.click("Standby")
  expect tab.has_text(css(".late"), "Has run 30 min long.") and tab.count("+30 min") == 0
  tab.click("Take that back")
  tab.click("Week")
  expect blocks(tab, :monday) == ["Hockey", "News", "Gap", "Film", "Spare"]
}

test "deleting a game forgets its overrun and its standbys" {
  tab = open_with(hockey_night())
  tab.click("Standby")
  tab.click("It ran long: put on air")
  tab.click("Standby")
  tab.click("Keep this standby")
  tab.click("Fixed events")
  tab.click("Hockey")
  tab.click("Delete")
  tab.click("Standby")
  expect tab.is_visible("There's no live event this week, so nothing can run long.")
  expect (tab.stored(:local, "plan") else "").contains(`"overruns":[],"standbys":[]`)
}

test "a week with no programs offers to fill itself" {
  tab = open_with(Plan { ..hockey_night(), bookings: [] })
  tab.click("Standby")
  tab.click("Fill the gaps first")
  expect tab.count("Fill the gaps first") == 0 and tab.is_visible("Dropped")
}

test "a standby's running order starts with the game" {
  tab = open_with(hockey_night())
  tab.click("Standby")
  tab.click("Download its running order")
  expect downloaded_lines(tab)[1..3] == [
    "2027-01-11,19:00:00,21:30:00,2:30:00,Live,Hockey,Finnish,",
    "2027-01-11,21:30:00,22:00:00,0:30:00,News,News,Finnish,",
  ]
}

test "an episode that's lost for the evening shows what it costs later in the week" {
  var plan = hockey_night()
  plan.library[5] = episode("Routa", 1, 60)
  plan.add_program(episode("Routa", 2, 70))
  plan.bookings.push(Booking { program: plan.last_id, start: at(:tuesday, 19) })
  plan.add_event(event("Late", :feed, [:tuesday], starts: (20, 10), minutes: 200))
  plan.library.retain((_, program) => program.episode is not none)
  tab = open_with(plan)
  tab.click("Standby")
  tab.type("Overrun in minutes", "120")
  expect tab.is_visible("Later in the week, to keep the rules")
  expect tab.is_visible("Mon 21:30 → Tue 19:00") and tab.is_visible("was Tue 19:00")
  expect tab.is_visible("It opens 10 min of gaps later in the week.")
}

// Routa 2, 3 and 4 follow the game, and the standby for 15 minutes aims to return for Routa 4 at
// 23:14:30. But Routa 2 moves to Routa 3's time, and runs on until 23:15.
const episode_on_at_the_return = 231

test "a standby isn't said to be back on the plan while a moved episode is still on" {
  tab = open_with(Weekend(episode_on_at_the_return).plan)
  tab.click("Standby")
  tab.type("Overrun in minutes", "15")
  expect tab.is_visible("Sat 20:00 → Sat 22:15") and tab.is_visible("was Sat 23:14:30")
  expect tab.has_text(css(".verdict"), "back on the plan at 00:00.")
}

// differences.tests checks the lines themselves.
test "every line of a drawn standby's changes is on the screen" {
  set_time_limit(120s)
  var weekend = Weekend(each(0..12))
  weekend.overrun.minutes = 120
  (planned, late) = (weekend.plan.entries(), weekend.standby().plan.entries())
  lines = differences.between(planned, late, weekend.plan.week)

  tab = open_with(weekend.plan)
  tab.click("Standby")
  tab.type("Overrun in minutes", "120")
  expect tab.texts(css(".changes li > *")).chunks(3).map(cells => cells.join("|"))
    == lines.map(it => "{it.verb.label}|{it.name}|{it.detail}")
}
