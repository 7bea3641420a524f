// Only the scheduler's own hand turns a first showing into a rerun. These tests press the page's
// buttons and read its notices. planning/first_showings.tests checks the planning code alone.
import test_tabs { BrowserTab, css }
import ./fixtures { at, plain_week, show }
import ./page_fixtures { blocks, feed, open_with }
import ./plan_fixtures { evenings, with_game }
import ./planning/plan { Plan }
import ./rules/program { Program }
import ./rules/slots { Booking }
import ./rules/week { Day }

with test_tabs

fn add_gala(edit plan: Plan, day: Day, is_pinned: Bool) {
  plan.add_program(Program { ..show("Gala", 60), showings_left: 2 })
  plan.bookings.push(Booking { program: plan.last_id, start: at(day, 20), is_pinned })
}

// Each day is open from 20:00 to 21:00, and Gala is the only program.
fn gala_on_saturday(is_pinned: Bool) -> Plan {
  var plan = Plan { week: plain_week() }
  plan.add_event(feed("Daytime", Day.all, starts: 6, hours: 14))
  plan.add_event(feed("Night", Day.all, starts: 21, hours: 9))
  add_gala(edit plan, :saturday, is_pinned)
  plan
}

// What the grid has on each day, apart from its feeds.
fn days(tab: BrowserTab) -> List<Text> {
  Day.all.map(day => {
    is_new = tab.count(css("[aria-label={day.label}] .premiere")) > 0
    "{blocks(tab, day).join(", ")}{if is_new { " NEW" } else { "" }}"
  })
}

test "a fill leaves gaps before a pinned first showing, and puts its rerun after it" {
  tab = open_with(gala_on_saturday(true))
  tab.click("Fill the gaps")
  expect days(tab) == ["Gap", "Gap", "Gap", "Gap", "Gap", "Gala NEW", "Gala"]
  expect tab.count("Fri 20:00 Gap") == 1 and tab.count("Sun 20:00 Gala") == 1
}

test "a day's refill leaves a gap before a later day's first showing" {
  tab = open_with(gala_on_saturday(each(false, true)))
  tab.click("Refill Tuesday")
  expect days(tab) == ["Gap", "Gap", "Gap", "Gap", "Gap", "Gala NEW", "Gap"]
}

test "a day's refill may put a program ahead of a later day's rerun" {
  var plan = gala_on_saturday(each(false, true))
  plan.library[plan.last_id].is_shown_before = true
  tab = open_with(plan)
  tab.click("Refill Tuesday")
  expect days(tab) == ["Gap", "Gala", "Gap", "Gap", "Gap", "Gala", "Gap"]
}

test "a standby leaves a gap before a later day's first showing" {
  var plan = with_game(evenings([]), :friday, 120)
  plan.add_program(Program { ..show("Film", 120), is_shown_before: true })
  plan.bookings.push(Booking { program: plan.last_id, start: at(:friday, 20) })
  add_gala(edit plan, :sunday, each(false, true))

  tab = open_with(plan)
  tab.click("Standby")
  tab.type("Overrun in minutes", "60")
  expect tab.texts(css(".changes li > *"))
    == ["Longer", "Game", "18:00–20:00 → 18:00–21:00", "Dropped", "Film", "was Fri 20:00"]
  expect tab.texts(css(".verdict")) == ["It leaves 1 h unfilled, and is back on the plan at 22:00."]

  tab.click("It ran long: put on air")
  expect days(tab)[4..] == ["Game, Gap", "Gap", "Gap, Gala, Gap NEW"]
  expect tab.count("Fri 21:00 Gap") == 1
}

fn place_gala(tab: BrowserTab, day: Day) {
  tab.click("{day.short} 20:00 Gap")
  tab.click("Choose a program…")
  tab.type("Search the library", "Gala")
  tab.press("enter")
}

fn notices(tab: BrowserTab) -> List<Text> { tab.texts(css(".losses p, .losses li")) }

const now_a_rerun = "The pinned showing of Gala on Saturday at 20:00 is now a rerun."

test "she may place a showing ahead of a pinned first showing, and is told which" {
  tab = open_with(gala_on_saturday(true))
  place_gala(tab, :tuesday)
  expect days(tab) == ["Gap", "Gala NEW", "Gap", "Gap", "Gap", "Gala", "Gap"]
  expect notices(tab) == [now_a_rerun]

  tab.click(each("Undo that", "Dismiss"))
  expect tab.count(css(".losses")) == 0
}

test "she's told when she moves a rerun ahead of a pinned first showing, and beside any loss" {
  tab = open_with(gala_on_saturday(true))
  tab.click("Fill the gaps")
  tab.click("Sun 20:00 Gala")
  tab.click("Move…")
  tab.type("Day", "Tuesday")
  tab.click("Move and pin")
  expect notices(tab) == [now_a_rerun]

  tab.click("Undo that")
  place_gala(tab, :monday)
  expect notices(tab) == [now_a_rerun, "Sun 20:00 Gala: it has no showings left."]
}

test "she's told of no new rerun if the showing was unpinned or a rerun, or stays the first" {
  (is_pinned, is_shown_before, day) =
    each((false, false, Day.tuesday), (true, true, Day.tuesday), (true, false, Day.sunday))
  var plan = gala_on_saturday(is_pinned)
  plan.library[plan.last_id].is_shown_before = is_shown_before
  tab = open_with(plan)
  place_gala(tab, day)
  expect blocks(tab, day) == ["Gala"] and notices(tab) == []
}

test "she's told of no new rerun when she moves the first showing itself earlier" {
  tab = open_with(gala_on_saturday(true))
  tab.click("Sat 20:00 Gala")
  tab.click("Move…")
  tab.type("Day", "Tuesday")
  tab.click("Move and pin")
  expect blocks(tab, :tuesday) == ["Gala"] and notices(tab) == []
}
