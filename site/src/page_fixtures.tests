// What the tests of the page share: plans that are small enough to check by hand, and the steps
// that many of those tests take.
import json
import test_tabs { BrowserTab, TestFile, css, open_tab }
import ./fixtures { at, episode, event, plain_week, show, trailer }
import ./planning/plan { Plan }
import ./rules/program { Program }
import ./rules/slots { Booking }
import ./rules/timetable { Event }
import ./rules/week { Day, minute }

pub fn open_with(plan: Plan) -> BrowserTab {
  tab = open_tab("/")
  tab.store(:local, "plan", json.encode(plan))
  tab.reload()

  // Short blocks have no room for their names at the first zoom.
  tab.click("Closest")
  tab
}

pub fn open_and_fill(plan: Plan) -> BrowserTab {
  tab = open_with(plan)
  tab.click("Fill the gaps")
  tab
}

// Runs a command from the menu under the week's name.
pub fn choose(tab: BrowserTab, command: Str) {
  tab.click(css("#week-menu"))
  tab.click(command)
}

pub fn close_week(tab: BrowserTab) {
  choose(tab, "Close this week and start the next…")
  tab.click("Start the next week")
}

pub fn exported_plan(tab: BrowserTab) -> TestFile {
  choose(tab, "Export the plan")
  tab.downloads().last() else panic("nothing was downloaded")
}

pub fn import_plan(tab: BrowserTab, contents: [u8]) {
  tab.add_file("plan.json", "application/json", contents)
  choose(tab, "Import a plan…")
  tab.type(css("#plan-chooser input"), "plan.json")
}

pub fn start_empty(tab: BrowserTab) {
  choose(tab, "Start with an empty channel…")
  tab.click("Replace")
}

pub fn import_into_empty_channel(tab: BrowserTab, file: TestFile) {
  start_empty(tab)
  import_plan(tab, file.body)
}

// Only Monday from 19:00 to 21:00 is open, and there's just one set of things that fills it.
pub fn one_evening() -> Plan {
  var plan = Plan { week: plain_week() }
  plan.add_event(feed("Daytime", Day.all, starts: 6, hours: 13))
  plan.add_event(feed("Night", Day.all, starts: 22, hours: 8))
  plan.add_event(feed("Relay", Day.all[1..], starts: 19, hours: 3))
  plan.add_event(event("News", :news, [:monday], starts: (21, 0), minutes: 60))
  plan.add_program(Program { ..show("Lakes", 70), length: 69 * minute + 30 })
  plan.add_program(Program { ..show("Havet", 50), language: :swedish })
  plan.add_program(trailer("Ident", 30))
  plan
}

// The same evening, with two new episodes of a series at 19:00 and 20:00. Their ids are 8 and 9.
pub fn series_evening() -> Plan {
  var plan = one_evening()
  for number in [1, 2] {
    plan.add_program(Program { ..episode("Routa", number, 50), rating: :twelve, showings_left: 3 })
    plan.bookings.push(Booking { program: plan.last_id, start: at(:monday, 18 + number) })
  }

  plan
}

pub fn feed(title: Str, days: [Day], starts: Int = 0, hours: Int = 1) -> Event {
  Event { ..event(title, :feed, days, starts: (starts, 0), minutes: hours * 60), language: :other }
}

// The labels of a day's blocks, apart from its feeds.
pub fn blocks(tab: BrowserTab, day: Day) -> List<Text> {
  tab.texts(css("[aria-label={day.label}] .block:not(.feed) b"))
}

// The blocks that the grid marks as serving a regular slot.
pub fn regular_showings(tab: BrowserTab) -> List<Text> {
  Day.all.flat_map(
    day => tab.texts(css("[aria-label={day.label}] .regular")).map(it => "{day.short} {it}")
  )
}

pub fn downloaded_lines(tab: BrowserTab) -> List<Text> {
  file = tab.downloads().last() else panic("nothing was downloaded")
  file.text().replace("\u{feff}", "").lines().map(line => "{line}")
}
