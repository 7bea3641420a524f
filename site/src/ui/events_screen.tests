import test_tabs { BrowserTab, css, role }
import ../page_fixtures { blocks, open_with, series_evening }

with test_tabs

fn enter_times(tab: BrowserTab, starts: Str, ends: Str) {
  tab.type("Starts", starts)
  tab.type("Ends", ends)
  tab.click("Save")
}

test "events are listed as the day runs" {
  tab = open_with(series_evening())
  tab.click("Fixed events")
  expect tab.texts(css("tbody td, tbody th")) == [
    "Daytime", "Feed", "Every day", "06:00–19:00", "13 h", "Other",
    "Relay", "Feed", "Tue, Wed, Thu, Fri, Sat, Sun", "19:00–22:00", "3 h", "Other",
    "News", "News", "Mon", "21:00–22:00", "1 h", "Finnish",
    "Night", "Feed", "Every day", "22:00–06:00", "8 h", "Other",
  ]
}

test "a new event is checked, and then pushes out the program that it overlaps" {
  tab = open_with(series_evening())
  tab.click("Fixed events")
  tab.click("Add an event")
  tab.click("Save")
  expect tab.is_visible("Give it a title.")
  tab.type(role(:field, "Title"), "Extra")
  enter_times(tab, "half past", "21:00")
  expect tab.is_visible("Write the times as 20:30 or 20:30:15.")
  enter_times(tab, "21:00", "21:00")
  expect tab.is_visible("It can't end as soon as it starts.")
  enter_times(tab, "20:45", "21:00:01")
  expect tab.is_visible("Choose at least one day.")
  tab.click("Mon")
  tab.click("Save")
  expect tab.is_visible("On Monday it overlaps News, which starts at 21:00.")

  enter_times(tab, "20:45", "21:00")
  expect tab.texts(css(".losses li")) == ["Mon 20:00 Routa, ep. 2: there's no room for it."]
  tab.click("Week")
  expect blocks(tab, :monday) == ["Routa, ep. 1", "Gap", "Extra", "News"]
}

test "an event can't run past the week, and a deleted one leaves a gap" {
  tab = open_with(series_evening())
  tab.click("Fixed events")
  tab.click("Night")
  enter_times(tab, "22:00", "06:01")
  expect tab.is_visible("The week ends at 06:00 on Monday, and this runs past it.")
  tab.click("Delete")
  tab.click("Week")
  expect tab.texts(css(".seconds h2")) == ["56 h 20 min to fill"]
}
