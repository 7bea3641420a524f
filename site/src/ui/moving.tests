import test_tabs { BrowserTab, css }
import ../page_fixtures { open_with, series_evening }

with test_tabs

// At the first zoom, an hour is 36 pixels. The daytime feed is left out, so the mornings are open.
fn holding_episode_two_over(lane: Str, hours_after_six: F64) -> BrowserTab {
  var plan = series_evening()
  _ = plan.events.swap_remove(1)
  tab = open_with(plan)
  tab.resize(1440, 1000)
  tab.click("Overview")
  tab.point_at("Mon 20:00 Routa, ep. 2", 30.0, 18.0)
  tab.pointer_down()
  tab.point_at(css("#lane-{lane}"), 30.0, hours_after_six * 36.0 + 18.0)
  tab
}

test "a program is dragged to another day, and is pinned there" {
  tab = holding_episode_two_over("friday", 11.5)
  expect tab.texts(css(".landing")) == ["17:30 Routa, ep. 2"]
  tab.pointer_up()
  expect tab.count("Fri 17:30 Routa, ep. 2") == 1 and tab.count(css(".pinned")) == 1
  expect tab.count("Mon 20:00 Routa, ep. 2") == 0
}

test "a time that's too early says so during the drag, and the drop changes nothing" {
  tab = holding_episode_two_over("friday", 3.0)
  expect tab.texts(css(".landing small")) == ["No: it's rated 12, for 17:00–06:00"]
  tab.pointer_up()
  expect tab.is_visible("Routa, ep. 2 can't go there: it's rated 12, for 17:00–06:00.")
  expect tab.is_disabled("Undo")
}

test "Escape, or a drop outside the grid, calls the move off" {
  tab = holding_episode_two_over("friday", 11.5)
  if each(true, false) { tab.press("escape") } else { tab.point_at(css("h1"), 5.0, 5.0) }
  expect tab.count(css(".landing")) == 0
  tab.pointer_up()
  expect tab.is_disabled("Undo")
}
