import test_tabs { BrowserTab, css }
import ../fixtures { at, date, library_of, plain_week, show }
import ../page_fixtures { blocks, choose, close_week, downloaded_lines, open_with, series_evening }
import ../rules/program { Program }
import ../rules/slots { Booking }

with test_tabs

test "closing a week uses up its showings, and drops its games" {
  var plan = series_evening()
  plan.bookings[1].program = 8
  if edit plan.events.get(4) is some(event) { event.kind = :live }
  tab = open_with(plan)
  close_week(tab)
  expect tab.is_visible("Week 3 · 18 Jan – 24 Jan 2027") and blocks(tab, :monday) == ["Gap"]
  tab.click("Library")
  tab.click("Export CSV")
  expect downloaded_lines(tab)[4..] == [
    "Routa,1,0:50:00,Factual,Finnish,12,2027-01-01,2027-12-31,1,yes",
    "Routa,2,0:50:00,Factual,Finnish,12,2027-01-01,2027-12-31,3,no",
  ]
}

test "a plan that's moved past its licenses loses those showings" {
  tab = open_with(series_evening())
  choose(tab, "Move this plan to another week…")
  tab.type("Any day of that week", "0028-01-05")
  expect tab.is_disabled("Move")
  tab.type("Any day of that week", "2028-01-05")
  tab.click("Move")
  expect tab.is_visible("Week 1 · 3 Jan – 9 Jan 2028")
  expect tab.texts(css(".losses li")).first()
    == "Mon 19:00 Routa, ep. 1: its license is for 1 Jan 2027 – 31 Dec 2027."
}

fn move_to(tab: BrowserTab, day: Str) {
  choose(tab, "Move this plan to another week…")
  tab.type("Any day of that week", day)
  tab.click("Move")
}

test "Sunday keeps its times in a week in which the clocks change, and back again" {
  film = Booking { program: 1, start: at(:sunday, 20), is_pinned: true }
  tab = open_with(Plan {
    week: plain_week(),
    library: library_of([show("Film", 60)]),
    bookings: [film],
  })

  move_to(tab, each("2027-03-22", "2027-10-25"))
  expect tab.count("Sun 20:00 Film") == 1
  move_to(tab, "2027-01-11")
  expect tab.count("Sun 20:00 Film") == 1
}

test "what a move takes off is listed at the time that it had" {
  old_film = Program { ..show("Old", 60), licensed_until: date("2027-02-01") }
  bookings = [
    Booking { program: 1, start: at(:saturday, 3, minutes: 30), is_pinned: true },
    Booking { program: 2, start: at(:sunday, 20) },
  ]
  tab = open_with(Plan {
    week: plain_week(),
    library: library_of([show("Night", 20), old_film]),
    bookings,
  })

  move_to(tab, "2027-03-22")
  expect tab.texts(css(".losses li")) == [
    "Sat 03:30 Night (pinned): there's no room for it.",
    "Sun 20:00 Old: its license is for 1 Jan 2027 – 1 Feb 2027.",
  ]
}

test "starting over asks first, and every screen copes with an empty channel" {
  tab = open_with(series_evening())
  choose(tab, "Start with an empty channel…")
  tab.click("Cancel")
  expect tab.is_disabled("Undo")
  choose(tab, "Start with an empty channel…")
  tab.click("Replace")
  tab.click("Fill the gaps")
  expect tab.is_visible("168 h to fill") and blocks(tab, :sunday) == ["Gap"]
  tab.click("Running order")
  expect tab.is_visible("168:00:00")
  tab.click("Library")
  expect tab.is_visible("There's nothing to fill the week with yet.")
  tab.click("Fixed events")
  expect tab.is_visible("Nothing is fixed, so the whole week is open.")

  choose(tab, "Start with the sample…")
  tab.click("Replace")
  expect tab.is_visible("Hockey: Finland–Sweden")
}
