import test_tabs { css, open_tab }

with test_tabs

test "the first visit shows next week's fixed events, with the gaps marked" {
  tab = open_tab("/")
  expect tab.is_visible("Week 10 · 8 Mar – 14 Mar 2027")
  expect tab.texts(css("[aria-label=Thursday] .block b")) == [
    "Aamun uutiset", "Gap", "Uutiset", "Gap", "Ođđasat", "Gap", "Nyheter", "Alkuillan uutiset",
    "Hockey: Finland–Czechia", "Gap", "Pääuutiset", "Gap", "Yön uutisikkuna",
  ]
  expect tab.texts(css("[aria-label=Thursday] .gap small"))
    == ["4 h 30 min", "2 h 50 min", "2 h 40 min", "10 min", "3 h 30 min"]
}

test "a block is drawn at its time, and as tall as it is long" {
  tab = open_tab("/")
  morning = tab.bounding_box("Thu 06:00 Aamun uutiset")
  hockey = tab.bounding_box("Thu 18:30 Hockey: Finland–Czechia")
  expect (hockey.y - morning.y).round() == 750.0 * 1.2
  expect hockey.height.round() == 140.0 * 1.2 - 1.0
}
