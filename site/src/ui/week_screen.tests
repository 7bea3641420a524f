import test_tabs { BrowserTab, css, open_tab }
import ../page_fixtures { one_evening, open_with }
import ../planning/plan { Plan }
import ../planning/targets { Targets }

with test_tabs

fn faces(tab: BrowserTab, day: Str) -> List<Text> { tab.texts(css("[aria-label={day}] .block")) }

fn share_of(tab: BrowserTab, part: Str, whole: Str) -> F64 {
  (100.0 * tab.bounding_box(css(part)).width / tab.bounding_box(css(whole)).width).round()
}

test "a day's refill changes just that day, and the week's changes the others too" {
  tab = open_tab("/")
  tab.click("Fill the gaps")
  (tuesday, friday) = (faces(tab, "Tuesday"), faces(tab, "Friday"))
  tab.click("Refill Friday")
  expect faces(tab, "Tuesday") == tuesday and faces(tab, "Friday") != friday
  tab.click("Refill around pins")
  expect faces(tab, "Tuesday") != tuesday and tab.is_visible("Every second is filled")
}

test "a block shows when it starts, and has its language's color" {
  tab = open_with(one_evening())
  tab.click("Fill the gaps")
  expect tab.texts(css(".news small")) == ["21:00"]
  expect tab.texts(css(".block[data-language=swedish] b")) == ["Havet"]
  expect tab.texts(css(".premiere .tag")) == ["NEW", "NEW"]
}

test "the bars are drawn to their figures" {
  var plan = Plan { ..one_evening(), targets: Targets { finnish: 2 } }
  _ = plan.events.swap_remove(1)
  tab = open_with(plan)

  // The gaps are 93 of the 168 hours, and the news is half of a target that's marked at 80%.
  expect share_of(tab, ".shares .gaps", ".shares") == 55.0
  expect share_of(tab, "[data-language=finnish] .meter i", "[data-language=finnish] .meter") == 40.0
}
