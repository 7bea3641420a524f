import test_tabs { css, open_tab }
import ../fixtures { at }
import ../page_fixtures { blocks, one_evening, open_with, series_evening }
import ../planning/plan { Plan }
import ../planning/weekends { Weekend }

with test_tabs

test "a program's facts and the break after it are shown to the second" {
  var plan = series_evening()
  plan.bookings[1].program = 8
  plan.bookings.push(Booking { program: 7, start: at(:monday, 20, minutes: 50) })
  tab = open_with(plan)
  tab.click("Mon 20:00 Routa, ep. 1")
  expect tab.is_visible("Rerun · Monday") and tab.is_visible("Then a break of 30 s")
  expect tab.texts(css(".inspector dd")) == [
    "20:00–20:50",
    "50 min",
    "Finnish",
    "12, 17:00–06:00",
    "1 Jan 2027 – 31 Dec 2027",
    "2 of 2 this week, 1 to spare",
  ]
  expect tab.texts(css(".break li > *")) == ["20:50:00", "Ident", "30 s"]

  tab.click("Mon 19:00 Routa, ep. 1")
  expect tab.is_visible("First showing · Monday") and tab.count(css(".break")) == 0
}

test "a pin outlasts refills and clearing, until it's unpinned" {
  tab = open_with(series_evening())
  tab.click("Mon 19:00 Routa, ep. 1")
  tab.click("Pin")
  tab.click("Refill Monday")
  expect blocks(tab, :monday) == ["Routa, ep. 1", "Lakes", "News"]
  tab.click("Refill around pins")
  tab.click("Clear unpinned")
  expect blocks(tab, :monday) == ["Routa, ep. 1", "Gap", "News"]
  tab.click("Unpin")
  tab.click("Clear unpinned")
  expect blocks(tab, :monday) == ["Gap", "News"]
}

test "a pinned trailer can be found again, and unpinned" {
  ident = Booking { program: 7, start: at(:monday, 20), is_pinned: true }
  tab = open_with(Plan { ..one_evening(), bookings: [ident] })
  tab.click("Mon 20:00 Ident")
  tab.click("Unpin")
  tab.click("Fill the gaps")
  expect tab.is_visible("Filled to the second.")
}

// No refill or placing takes a pin off, so one that couldn't be selected would stay for good.
test "every pin of a busy weekend has its button in the grid" {
  set_time_limit(120s)
  var plan = Weekend(each(0..3)).plan
  for i in 0..plan.bookings.size { plan.bookings[i].is_pinned = i % 3 == 0 }
  tab = open_with(plan)
  pins = plan.bookings.filter(booking => booking.is_pinned)
  expect pins.filter(pin => tab.count(css("#slot-{pin.start}")) != 1) == []
}

test "removing a first showing takes the next episode too, and says so" {
  tab = open_with(series_evening())
  tab.click("Mon 19:00 Routa, ep. 1")
  tab.click("Remove")
  expect tab.texts(css(".losses li"))
    == ["Mon 20:00 Routa, ep. 2: Routa, ep. 1 has to be shown first."]
  expect blocks(tab, :monday) == ["Gap", "News"]
  tab.click("Undo that")
  expect blocks(tab, :monday) == ["Routa, ep. 1", "Gap", "Routa, ep. 2", "Gap", "News"]
  expect tab.count(css(".losses")) == 0
}

test "a first showing can't be removed while the next episode is pinned" {
  tab = open_with(series_evening())
  tab.click("Mon 20:00 Routa, ep. 2")
  tab.click("Pin")
  tab.click("Mon 19:00 Routa, ep. 1")
  tab.click("Remove")
  expect tab.is_visible(
    "Routa, ep. 1 stays: that would put Routa, ep. 2, which is pinned, out of order."
  )
}

test "one gap can be filled by itself" {
  tab = open_tab("/")
  tab.click("Tue 18:30 Gap")
  tab.click("Fill this gap")
  expect blocks(tab, :tuesday).count(name => name == "Gap") == 4
  expect tab.count("Tue 18:30 Gap") == 0 and tab.count("Wed 18:30 Gap") == 1
}
