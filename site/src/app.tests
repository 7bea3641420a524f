import test_tabs { css, open_tab, role }
import ./page_fixtures { blocks, one_evening, open_with, series_evening }
import ./plan_fixtures { evenings, with_game }

with test_tabs

test "the first visit shows next week's fixed events, with the gaps marked" {
  tab = open_tab("/")
  expect tab.is_visible("Week 10 · 8 Mar – 14 Mar 2027")
  tab.click("Closer")
  expect tab.texts(css("[aria-label=Thursday] .block b")) == [
    "Aamun uutiset", "Gap", "Uutiset", "Gap", "Ođđasat", "Gap", "Nyheter", "Alkuillan uutiset",
    "Hockey: Finland–Czechia", "Gap", "Pääuutiset", "Gap", "Yön uutisikkuna",
  ]
  expect tab.texts(css("[aria-label=Thursday] .gap small"))
    == ["4 h 30 min", "2 h 50 min", "2 h 40 min", "10 min", "3 h 30 min"]
}

test "a block is drawn at its time, and as tall as it is long" {
  tab = open_tab("/")
  tab.click("Closer")
  morning = tab.bounding_box("Thu 06:00 Aamun uutiset")
  hockey = tab.bounding_box("Thu 18:30 Hockey: Finland–Czechia")
  expect (hockey.y - morning.y).round() == 750.0 * 1.2
  expect hockey.height.round() == 140.0 * 1.2 - 1.0
}

test "the figures account for the week before and after a fill" {
  tab = open_with(one_evening())
  expect tab.texts(css(".seconds h2")) == ["2 h to fill"]
  expect tab.texts(css(".seconds dd"))
    == ["166:00:00", "0:00:00", "0:00:00", "2:00:00", "168:00:00"]

  tab.click("Fill the gaps")
  expect tab.is_visible("Filled to the second.") and tab.is_disabled("Fill the gaps")
  expect tab.texts(css(".seconds h2")) == ["Every second is filled"]
  expect tab.texts(css(".seconds dd"))
    == ["166:00:00", "1:59:30", "0:00:30", "0:00:00", "168:00:00"]
  expect blocks(tab, :monday).sorted() == ["Havet", "Lakes", "News"]
}

test "seconds that nothing fits stay marked" {
  var plan = one_evening()
  plan.library.retain((_, program) => not program.is_trailer())
  tab = open_with(plan)
  tab.click("Fill the gaps")
  expect tab.is_visible("No fit was found for 30 s, which stays marked as a gap.")
  tab.click("30 s at Mon 20:59:30")
  expect tab.is_focused("Mon 20:59:30 Gap") and tab.is_visible("20:59:30–21:00")
}

test "a target counts the news and the programs in its language, but not the trailers" {
  tab = open_with(one_evening())
  tab.click("Fill the gaps")
  tab.type("Swedish target in hours", "1.5")
  tab.press("enter")
  expect tab.texts(css(".airtime")) == ["2 h 9 min 30 s", "50 min", "0 s"]
  expect tab.texts(css(".verdict")) == ["Met", "40 min short", "Met"]

  tab.type("Swedish target in hours", "-3")
  tab.press("enter")
  tab.reload()
  expect tab.value("Swedish target in hours") == "1.5"
}

test "a fill can be undone, redone and cleared, and outlasts a reload" {
  tab = open_with(one_evening())
  expect tab.is_disabled("Undo")
  tab.click("Fill the gaps")
  filled = blocks(tab, :monday)
  tab.press("ctrl+z")
  expect blocks(tab, :monday) == ["Gap", "News"]
  tab.click("Redo")
  tab.reload()
  expect blocks(tab, :monday) == filled
  tab.click("Clear unpinned")
  expect blocks(tab, :monday) == ["Gap", "News"]
}

test "the last 100 changes can be undone, and no more" {
  set_time_limit(120s)
  tab = open_with(evenings([]))
  for hours in 1..=101 {
    tab.type("Swedish target in hours", "{hours}")
    tab.press("enter")
  }

  for _ in 0..100 { tab.click("Undo") }
  expect tab.is_disabled("Undo") and tab.value("Swedish target in hours") == "1.0"
}

test "each spreadsheet that's downloaded is named for what it holds" {
  tab = open_with(with_game(evenings([]), :saturday, 120))
  tab.click("Running order")
  tab.click("Download the week")
  tab.click("Library")
  tab.click("Export CSV")
  tab.click("Standby")
  tab.type("Overrun in minutes", "45")
  tab.click("Download its running order")
  expect tab.downloads().map(it => it.name)
    == ["week-of-2027-01-11.csv", "library.csv", "standby-2027-01-16-plus-45.csv"]
}

test "a second tab's change shows in the first, whose Undo then can't erase it" {
  tab = open_with(one_evening())
  tab.click("Fill the gaps")
  other = open_tab("/")
  other.click("Clear unpinned")
  expect blocks(tab, :monday) == ["Gap", "News"] and tab.is_disabled("Undo")
}

test "a saved plan that's damaged is reported" {
  tab = open_tab("/")
  tab.store(:local, "plan", "[1, 2")
  expect tab.is_visible("The saved plan couldn't be read, so this is the sample week.")
}

test "every screen fits a phone" {
  tab = open_tab("/")
  tab.resize(390, 800)
  tab.click("Fill the gaps")
  for screen in Screen.all {
    tab.click(role(:tab, screen.label))
    expect not tab.overflows_horizontally(css("html"))
    expect not tab.overflows_horizontally(css("[role=tabpanel]"))
  }
}

test "random use breaks nothing" {
  set_time_limit(120s)
  tab = open_with(series_evening())
  tab.run_random_steps(120)
}
