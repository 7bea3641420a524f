// Each place where a running time or a time of day comes in refuses one that could be misread.
import test_tabs { BrowserTab, css, role }
import ./fixtures { at }
import ./page_fixtures { one_evening, open_with, series_evening }
import ./rules/slots { Booking }

with test_tabs

const unclear_lengths: List<Text> = ["28.5", "28.3", "0:30.5", "12:30.0", "1:28.30"]

const clear_lengths: List<(Text, Text)> = [
  ("28:30", "28:30"), ("28.30", "28:30"), ("1:28:30", "1:28:30"), ("1.28.30", "1:28:30"),
  ("90:00", "1:30:00"),
]

fn lakes_length(tab: BrowserTab) -> Text { tab.texts(css("tbody tr:last-child > *"))[1] }

test "the form refuses a running time that could be misread, and reads the others" {
  tab = open_with(one_evening())
  tab.click("Library")
  for typed in unclear_lengths {
    tab.click("Lakes")
    tab.type("Running time", typed)
    tab.click("Save")
    expect tab.is_visible("Write the running time as 28:30 or 1:28:30.")
    tab.click("Cancel")
    expect lakes_length(tab) == "1:09:30" and tab.is_disabled("Undo")
  }

  for (typed, meant) in clear_lengths {
    tab.click("Lakes")
    tab.type("Running time", typed)
    tab.click("Save")
    expect lakes_length(tab) == meant
  }
}

fn import_with_length(length: Str) -> BrowserTab {
  tab = open_with(one_evening())
  tab.click("Library")
  sheet = """
    Title,Episode,Length,Genre,Language,Age limit,Licensed from,Licensed until,Showings left,Shown before
    Tundra,,{length},Factual,Finnish,S,1.1.2027,31.12.2027,1,no
    """
  tab.add_file("library.csv", "text/csv", sheet.bytes)
  tab.type(css("main input[type=file]"), "library.csv")
  tab
}

test "a spreadsheet is refused for a running time that could be misread" {
  tab = import_with_length(each(unclear_lengths))
  expect tab.is_visible("Nothing was imported. Row 2: Write the running time as 28:30 or 1:28:30.")
  expect tab.is_disabled("Undo")
}

test "a spreadsheet's clear running times are read, and so are its short dates" {
  (typed, meant) = each(clear_lengths)
  cells = import_with_length(typed).texts(css("tbody tr:last-child > *"))
  expect [cells[0], cells[1], cells[5]] == ["Tundra", meant, "1 Jan 2027"]
}

test "an event can't start at 20.3" {
  tab = open_with(one_evening())
  tab.click("Fixed events")
  tab.click("News")
  tab.type("Starts", "20.3")
  tab.click("Save")
  expect tab.is_visible("Write the times as 20:30 or 20:30:15.")
  tab.type("Starts", "20.30")
  tab.click("Save")
  expect tab.is_visible("20:30–22:00")
}

test "a regular slot can't start at 20.3" {
  tab = open_with(series_evening())
  tab.click("Regular slots")
  tab.click("Add a regular slot")
  tab.type(role(:field, "Series"), "Routa")
  tab.click("Sat")
  tab.type(role(:field, "Starts"), "20.3")
  tab.click("Save")
  expect tab.is_visible("Write the time as 20:30 or 20:30:15.")
  tab.type(role(:field, "Starts"), "8:05")
  tab.click("Save")
  expect tab.texts(css("tbody td, tbody th")) == ["Routa", "New episodes", "Sat", "08:05", ""]
}

test "a program can't be moved to 20.3" {
  var plan = one_evening()
  plan.library[5].length = 30 * 60
  plan.bookings = [Booking { program: 5, start: at(:monday, 19) }]
  tab = open_with(plan)
  tab.click("Mon 19:00 Lakes")
  tab.click("Move…")
  tab.type("Starts", "20.3")
  expect tab.is_visible("Write the time as 20:30 or 20:30:15.") and tab.is_disabled("Move and pin")
  tab.type("Starts", "20.30")
  tab.click("Move and pin")
  expect tab.count("Mon 20:30 Lakes") == 1
}
