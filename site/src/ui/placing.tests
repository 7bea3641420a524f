import test_tabs { css, open_tab }
import ../fixtures { at }
import ../page_fixtures { blocks, one_evening, open_with, series_evening }

with test_tabs

test "the chooser offers what may go in a gap, and says why the rest may not" {
  var plan = series_evening()
  plan.bookings = []
  tab = open_with(plan)
  tab.click("Mon 19:00 Gap")
  tab.click("Choose a program…")
  tab.type("Starts", "20.00")
  expect tab.texts(css(".choice b")) == ["Havet", "Routa, ep. 1", "Ident", "Routa, ep. 2", "Lakes"]
  expect tab.texts(css("[aria-disabled=true] small"))
    == ["Not here: Routa, ep. 1 has to be shown first", "Not here: it would run into News"]

  tab.type("Search the library", "hav")
  tab.press("enter")
  expect blocks(tab, :monday) == ["Gap", "Havet", "Gap", "News"]
  expect tab.is_visible("20:00–20:50") and tab.is_visible("Unpin")
}

test "a time that can't be read places nothing" {
  tab = open_with(one_evening())
  tab.click("Mon 19:00 Gap")
  tab.click("Choose a program…")
  tab.type("Starts", "25:00")
  expect tab.is_visible("Write the time as 20:30 or 20:30:15.")
  tab.press_in("Search the library", "enter")
  tab.click("Cancel")
  expect blocks(tab, :monday) == ["Gap", "News"] and tab.is_disabled("Undo")
}

test "a replacement that would push out the next program is offered last" {
  tab = open_with(series_evening())
  tab.click("Mon 19:00 Routa, ep. 1")
  tab.click("Replace…")
  expect tab.texts(css("[role=option]:not([aria-disabled=true]) b"))
    == ["Havet", "Routa, ep. 1", "Ident", "Lakes"]
}

test "a pinned program can be replaced" {
  tab = open_with(series_evening())
  tab.click("Mon 20:00 Routa, ep. 2")
  tab.click("Pin")
  tab.click("Replace…")
  tab.click(css(".choice b", text: "Havet"))
  expect blocks(tab, :monday) == ["Routa, ep. 1", "Gap", "Havet", "Gap", "News"]
}

test "placing a program's last showing says which other showing that cost" {
  var plan = one_evening()
  _ = plan.events.swap_remove(3)
  plan.bookings = [Booking { program: 5, start: at(:tuesday, 19) }]
  tab = open_with(plan)
  tab.click("Sat 19:00 Gap")
  tab.click("Choose a program…")
  tab.type("Search the library", "Lakes")
  tab.press("enter")
  expect blocks(tab, :tuesday) == ["Gap"] and blocks(tab, :saturday) == ["Lakes", "Gap"]
  expect tab.texts(css(".losses li")) == ["Tue 19:00 Lakes: it has no showings left."]
}

test "a move is refused with its reason, and can then be corrected" {
  var plan = series_evening()
  _ = plan.events.swap_remove(1)
  tab = open_with(plan)
  tab.click("Mon 20:00 Routa, ep. 2")
  tab.click("Move…")
  tab.type("Day", "Friday")
  tab.type("Starts", "16:59:59")
  tab.click("Move and pin")
  expect tab.is_visible("Routa, ep. 2 can't go there: it's rated 12, for 17:00–06:00.")
  tab.type("Starts", "17:00")
  tab.click("Move and pin")
  expect tab.count("Fri 17:00 Routa, ep. 2") == 1 and tab.count("Mon 20:00 Routa, ep. 2") == 0
}

test "a choice's two lines fit inside its row, in a list that scrolls" {
  tab = open_tab("/")
  tab.click("Mon 21:30 Gap")
  tab.click("Choose a program…")
  row = "[role=option][aria-selected=true]"
  expect tab.bounding_box(css("{row} .choice")).height <= tab.bounding_box(css(row)).height
}
