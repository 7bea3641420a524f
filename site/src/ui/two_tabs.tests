// A dialog is left open in one tab, while the plan is changed in another.
import test_tabs { BrowserTab, css, open_tab }
import ../page_fixtures { downloaded_lines, open_with, series_evening }

with test_tabs

fn choose(tab: BrowserTab, command: Str) {
  tab.click(css("#week-menu"))
  tab.click(command)
}

fn close_week(tab: BrowserTab) {
  choose(tab, "Close this week and start the next…")
  tab.click("Start the next week")
}

fn press_if_offered(tab: BrowserTab, button: Str) {
  if tab.count(button) > 0 and not tab.is_disabled(button) { tab.click(button) }
}

test "a form from before the week was closed doesn't give an episode its showing back" {
  tab = open_with(series_evening())
  tab.click("Library")
  tab.click("Routa, ep. 1")
  tab.type("Running time", "49:00")
  other = open_tab("/")
  close_week(other)
  press_if_offered(tab, "Save")

  other.click("Library")
  other.click("Export CSV")
  expect downloaded_lines(other)[4].ends_with(",2,yes")
}

test "closing the same week in two tabs doesn't close the next one too" {
  tab = open_with(series_evening())
  choose(tab, "Close this week and start the next…")
  close_week(open_tab("/"))
  press_if_offered(tab, "Start the next week")
  expect tab.is_visible("Week 3 · 18 Jan – 24 Jan 2027")
}
