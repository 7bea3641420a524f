// No import gives rights back, or changes a running time, until the scheduler has agreed.
import test_tabs { BrowserTab, css }
import ./fixtures { at, date, library_of, plain_week, show }
import ./page_fixtures { downloaded_lines, open_with }
import ./planning/library_sheet
import ./planning/plan { Plan }
import ./rules/program { Program }
import ./rules/slots { Booking }

with test_tabs

fn open_library(programs: [Program]) -> BrowserTab {
  tab = open_with(Plan {
    week: plain_week(),
    library: library_of(programs),
    last_id: programs.size,
  })

  tab.click("Library")
  tab
}

fn exported(tab: BrowserTab) -> Text {
  tab.click("Export CSV")
  downloaded_lines(tab).join("\n")
}

fn sheet_of(programs: [Program]) -> Text {
  library_sheet.write(library_of(programs)).lines().join("\n")
}

fn import_file(tab: BrowserTab, text: Str) {
  tab.add_file("library.csv", "text/csv", text.bytes)
  tab.type(css("input[type=file]"), "library.csv")
}

// The question's rows, each with a title, showings left, whether it's been shown and a running
// time.
fn listed(tab: BrowserTab) -> List<Text> {
  tab.texts(css(".import-question tbody tr > *")).chunks(4).map(cells => cells.join("|"))
}

// Gala has had its only showing, and the file that's imported is from before that.
fn import_last_weeks_export() -> BrowserTab {
  var plan = Plan { week: plain_week() }
  plan.add_program(show("Gala", 60))
  plan.bookings = [Booking { program: 1, start: at(:saturday, 20) }]
  tab = open_with(plan)
  tab.click("Library")
  file = exported(tab)
  tab.click(css("#week-menu"))
  tab.click("Close this week and start the next…")
  tab.click("Start the next week")
  import_file(tab, file)
  tab
}

test "an export from before the week was closed brings a question, and cancelling changes nothing" {
  tab = import_last_weeks_export()
  expect listed(tab) == ["Gala|0 → 1|Shown → Not shown|1:00:00"]
  if each(true, false) { tab.click("Cancel") } else { tab.press("escape") }
  expect listed(tab) == [] and exported(tab).ends_with(",0,yes")
}

test "agreeing imports it, and one Ctrl+Z takes that back" {
  tab = import_last_weeks_export()
  tab.click("Import the file")
  expect tab.is_visible("Imported 1 program.") and listed(tab) == []
  expect tab.texts(css("tbody .badge")) == ["New"]
  expect (tab.stored(:local, "plan") else "").contains(`"showings_left":1,"is_shown_before":false`)
  tab.press("ctrl+z")
  expect exported(tab).ends_with(",0,yes") and tab.is_visible("Week 3 · 18 Jan – 24 Jan 2027")
}

test "a remake's row brings the question, with both running times" {
  tab = open_library([show("Tuntematon sotilas", 169)])
  import_file(tab, sheet_of([show("Tuntematon sotilas", 180)]))
  expect listed(tab) == ["Tuntematon sotilas|1|Not shown|2:49:00 → 3:00:00"]
}

test "a file that only lowers showings, extends a license and adds a program isn't asked about" {
  film = show("Tuntematon sotilas", 169)
  tab = open_library([film])
  file = sheet_of([
    Program { ..film, showings_left: 0, licensed_until: date("2030-12-31") },
    show("Gala", 60),
  ])
  import_file(tab, file)
  expect tab.is_visible("Imported 2 programs.") and tab.count(css(".import-question")) == 0
  expect exported(tab) == file
}
