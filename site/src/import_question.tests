// No import gives rights back, or changes a running time, until the scheduler has agreed.
import test_tabs { BrowserTab, css, open_tab, wait }
import ./fixtures { at, date, library_of, plain_week, show }
import ./page_fixtures { close_week, downloaded_lines, open_with }
import ./planning/library_sheet
import ./planning/plan { Plan }
import ./rules/program { Program }
import ./rules/slots { Booking }

with test_tabs

fn open_library(programs: [Program]) -> BrowserTab {
  tab = open_with(Plan {
    week: plain_week(),
    library: library_of(programs),
    last_id: programs.size,
  })

  tab.click("Library")
  tab
}

fn exported(tab: BrowserTab) -> Text {
  tab.click("Export CSV")
  downloaded_lines(tab).join("\n")
}

fn sheet_of(programs: [Program]) -> Text {
  library_sheet.write(library_of(programs)).lines().join("\n")
}

fn import_file(tab: BrowserTab, text: Str) {
  tab.add_file("library.csv", "text/csv", text.bytes)
  tab.type(css("main input[type=file]"), "library.csv")
}

// The question's rows, each with a title, showings left, whether it's been shown and a running
// time.
fn listed(tab: BrowserTab) -> List<Text> {
  tab.texts(css(".import-question tbody tr > *")).chunks(4).map(cells => cells.join("|"))
}

// Gala has had its only showing, and the file that's imported is from before that.
fn import_last_weeks_export() -> BrowserTab {
  var plan = Plan { week: plain_week() }
  plan.add_program(show("Gala", 60))
  plan.bookings = [Booking { program: 1, start: at(:saturday, 20) }]
  tab = open_with(plan)
  tab.click("Library")
  file = exported(tab)
  close_week(tab)
  import_file(tab, file)
  tab
}

test "an export from before the week was closed brings a question, and cancelling changes nothing" {
  tab = import_last_weeks_export()
  expect listed(tab) == ["Gala|0 → 1|Shown → Not shown|1:00:00"]
  if each(true, false) { tab.click("Cancel") } else { tab.press("escape") }
  expect listed(tab) == [] and exported(tab).ends_with(",0,yes")
}

test "agreeing imports an old export, and one Ctrl+Z takes that back" {
  tab = import_last_weeks_export()
  tab.click("Import the file")
  expect tab.is_visible("Imported 1 program.") and listed(tab) == []
  expect tab.texts(css("tbody .badge")) == ["New"]
  expect (tab.stored(:local, "plan") else "").contains(`"showings_left":1,"is_shown_before":false`)
  tab.press("ctrl+z")
  expect exported(tab).ends_with(",0,yes") and tab.is_visible("Week 3 · 18 Jan – 24 Jan 2027")
}

test "a remake's row brings the question, with both running times" {
  tab = open_library([show("Tuntematon sotilas", 169)])
  import_file(tab, sheet_of([show("Tuntematon sotilas", 180)]))
  expect listed(tab) == ["Tuntematon sotilas|1|Not shown|2:49:00 → 3:00:00"]
}

test "a file that only lowers showings, extends a license and adds a program isn't asked about" {
  film = show("Tuntematon sotilas", 169)
  tab = open_library([film])
  file = sheet_of([
    Program { ..film, showings_left: 0, licensed_until: date("2030-12-31") },
    show("Gala", 60),
  ])
  import_file(tab, file)
  expect tab.is_visible("Imported 2 programs.") and tab.count(css(".import-question")) == 0
  expect exported(tab) == file
}

test "a bad file is refused before any question" {
  tab = open_library([show("Gala", 60)])
  import_file(tab, sheet_of([show("Gala", 61), show("Film", 90)]).replace("1:30:00", "long"))
  expect tab.is_visible("Nothing was imported. Row 3: Write the running time as 28:30 or 1:28:30.")
  expect tab.count(css(".import-question")) == 0 and tab.is_disabled("Undo")
}

test "none of a file is imported until she agrees, and then all of it is" {
  tab = open_library([show("Gala", 60)])
  before = tab.stored(:local, "plan")
  file = sheet_of([show("Gala", 61), show("Film", 90)])
  import_file(tab, file)
  expect tab.is_visible("Change the rights or running time of 1 program?")
  tab.click("Cancel")
  import_file(tab, file)
  expect tab.stored(:local, "plan") == before
  tab.click("Import the file")
  expect exported(tab) == file
  tab.click("Undo")
  expect tab.stored(:local, "plan") == before
}

test "another tab's change withdraws the question" {
  tab = import_last_weeks_export()
  expect listed(tab).size == 1
  other = open_tab("/")
  other.type("Sámi target in hours", "1")
  other.press("enter")
  expect listed(tab) == [] and exported(tab).ends_with(",0,yes")
}

test "Ctrl+Z changes nothing behind the question" {
  tab = import_last_weeks_export()
  before = tab.stored(:local, "plan")
  tab.press("ctrl+z")
  expect tab.stored(:local, "plan") == before and listed(tab).size == 1
}

test "a question about thousands starts with those that get rights back, and can be searched" {
  set_time_limit(120s)
  tab = open_library(List.filled_by(3000, i => show("Film {i.zero_pad(4)}", 60)))
  var rows = List.filled_by(3000, i => show("Film {i.zero_pad(4)}", 61))
  rows[2999].showings_left = 2
  import_file(tab, sheet_of(rows))
  expect tab.is_visible("Change the rights or running time of 3,000 programs?")
  expect listed(tab)[..2]
    == ["Film 2999|1 → 2|Not shown|1:00:00 → 1:01:00", "Film 0000|1|Not shown|1:00:00 → 1:01:00"]

  tab.resize(390, 700)
  button = tab.bounding_box("Import the file")
  box = tab.bounding_box(css(".import-question"))
  expect button.y + button.height <= box.y + box.height <= 700.0

  tab.type("Search these programs", "1234")
  wait(1s)
  expect listed(tab) == ["Film 1234|1|Not shown|1:00:00 → 1:01:00"]
  tab.click("Import the file")
  expect tab.is_visible("Imported 3,000 programs.")
}
