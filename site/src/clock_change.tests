// The nights when the clocks change, which in 2027 end on 28 March and 31 October.
import test_tabs { BrowserTab, css }
import ./fixtures { event, show, week_of }
import ./page_fixtures { open_with }
import ./planning/plan { Plan }
import ./rules/timetable { Event }
import ./rules/week { Day }

with test_tabs

const spring = "2027-03-22"
const autumn = "2027-10-25"

fn bulletin() -> Event {
  event("Bulletin", :news, Day.all, starts: (3, 55), minutes: 5)
}

fn plan_with(monday: Str, events: [Event]) -> Plan {
  var plan = Plan { week: week_of(monday) }
  for it in events { plan.add_event(it) }
  plan
}

// The cells of each row are its start, title, kind, language, age limit, length and end.
fn running_order(tab: BrowserTab, day: Day) -> List<List<Text>> {
  tab.click("Running order")
  tab.click(day.short)
  tab.texts(css("tbody td")).chunks(7).map(cells => cells.map(cell => cell))
}

test "a bulletin in the repeated hour keeps its length, and a gap follows" {
  rows = running_order(open_with(plan_with(autumn, [bulletin()])), :saturday)
  expect rows[1..].map(row => "{row[1]} {row[5]}") == ["Bulletin 0:05:00", "Gap 24:55:00"]
}

test "a fill uses the hour that this frees" {
  // Only that hour is open.
  var plan = plan_with(autumn, [
    event("Morning", :feed, Day.all, starts: (4, 0), minutes: 120),
    event("Rest", :feed, Day.all, starts: (6, 0), minutes: 21 * 60 + 55),
    bulletin(),
  ])
  plan.add_program(show("Hour", 60))
  tab = open_with(plan)
  expect tab.texts(css(".seconds h2")) == ["1 h to fill"]
  tab.click("Fill the gaps")
  expect running_order(tab, :saturday).map(row => row[1]) == ["Rest", "Bulletin", "Hour", "Morning"]
}
