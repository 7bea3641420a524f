import test_tabs { BrowserTab, css, role, wait }
import ../fixtures { at, show }
import ../page_fixtures { blocks, downloaded_lines, one_evening, open_with, series_evening }
import ../plan_fixtures { evenings }
import ../rules/slots { Booking }

with test_tabs

fn cells(tab: BrowserTab, title: Str) -> List<Text> {
  tab.type(css("input[type=search]"), title)
  wait(1s)
  tab.texts(css("tbody tr > *"))
}

test "a row has the program's rights, and this week's use of them" {
  tab = open_with(series_evening())
  tab.click("Library")
  expect tab.texts(css("tbody .link"))
    == ["Havet", "Ident", "Lakes", "Routa, ep. 1", "Routa, ep. 2"]
  expect cells(tab, "ep. 2") == [
    "Routa, ep. 2", "50:00", "Factual", "Finnish", "12", "1 Jan 2027", "31 Dec 2027", "3", "1",
    "New",
  ]
}

test "a series is entered one episode after another, and a mistake keeps the form" {
  tab = open_with(one_evening())
  tab.click("Library")
  tab.click("Add a program")
  tab.type(role(:field, "Title"), "Duodji")
  tab.type("Episode", "1")
  tab.type(role(:field, "Language"), "Sámi")
  tab.click("Save")
  expect tab.is_visible("Write the running time as 28:30 or 1:28:30.")

  tab.type("Running time", "19:10")
  tab.click("Save and add the next")
  expect tab.value("Episode") == "2"
  tab.type("Episode", "1")
  tab.click("Save")
  expect tab.is_visible("Duodji, ep. 1 is in the library already.")
  tab.type("Episode", "2")
  tab.click("Save")
  expect cells(tab, "Duodji, ep. 2") == [
    "Duodji, ep. 2", "19:10", "Factual", "Sámi", "S", "11 Jan 2027", "11 Jan 2028", "1", "0", "New",
  ]
}

test "a stricter age limit takes even a pinned showing off the air, and says so" {
  tab = open_with(series_evening())
  tab.click("Mon 20:00 Routa, ep. 2")
  tab.click("Pin")
  tab.click("Library")
  tab.click("Routa, ep. 2")
  tab.type(role(:field, "Age limit"), "16, 21:00–06:00")
  tab.click("Save")
  expect tab.texts(css(".losses li"))
    == ["Mon 20:00 Routa, ep. 2 (pinned): it's rated 16, for 21:00–06:00."]
  tab.click("Week")
  expect blocks(tab, :monday) == ["Routa, ep. 1", "Gap", "News"]
}

test "a pinned program that gets longer pushes out the pin after it, and the page says so" {
  var plan = evenings([show("Film", 60), show("Gala", 60)])
  plan.bookings =
    [1, 2].map(id => Booking { program: id, start: at(:monday, 17 + id), is_pinned: true })
  tab = open_with(plan)
  tab.click("Library")
  tab.click("Film")
  tab.type("Running time", "1:00:01")
  tab.click("Save")
  expect tab.texts(css(".losses li")) == ["Mon 19:00 Gala (pinned): there's no room for it."]
  tab.click("Week")
  expect blocks(tab, :monday) == ["Film", "Gap"]
}

test "a license can be ended for a whole series" {
  tab = open_with(series_evening())
  tab.click("Library")
  tab.click("Routa, ep. 2")
  tab.type("Last day of license", "2027-01-10")
  tab.click("Use this title, genre, language and license for the whole series")
  tab.click("Save")
  expect tab.is_visible("That took 2 showings off the schedule.")
  expect tab.texts(css("tbody .badge.warning")) == ["License over", "License over"]
}

test "a form that's canceled changes nothing, and a deletion can be undone" {
  tab = open_with(series_evening())
  tab.click("Library")
  tab.click("Lakes")
  tab.type("Running time", "5:00")
  tab.press("escape")
  expect tab.is_disabled("Undo")
  tab.click("Routa, ep. 2")
  tab.click("Delete")
  expect tab.texts(css(".losses li")) == ["Mon 20:00 Routa, ep. 2: it's no longer in the library."]
  tab.click("Undo")
  expect tab.count(css("tbody .link")) == 5
}

test "the library can be exported, changed in a spreadsheet and imported" {
  tab = open_with(one_evening())
  tab.click("Library")
  tab.click("Export CSV")
  lines = downloaded_lines(tab)
  expect lines[1] == "Lakes,,1:09:30,Factual,Finnish,S,2027-01-01,2027-12-31,1,no"

  tab.add_file("bad.csv", "text/csv", "{lines[0]}\n{lines[1].replace("1:09:30", "long")}".bytes)
  tab.type(css("main input[type=file]"), "bad.csv")
  expect tab.is_visible("Nothing was imported. Row 2: Write the running time as 28:30 or 1:28:30.")

  tab.add_file("good.csv", "text/csv", "{lines[0]}\n{lines[1].replace("Lakes", "Fells")}".bytes)
  tab.type(css("main input[type=file]"), "good.csv")
  expect tab.is_visible("Imported 1 program.")
  expect tab.texts(css("tbody .link")) == ["Fells", "Havet", "Ident", "Lakes"]
}
