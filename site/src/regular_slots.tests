// What the Week screen says about regular slots.
import test_tabs { BrowserTab, css }
import ./fixtures { at, date, show, trailer, week_of }
import ./page_fixtures { close_week, open_and_fill, open_with, regular_showings }
import ./plan_fixtures { closed, filled, with_film, with_game }
import ./planning/plan { Plan }
import ./regular_fixtures { arkisto, regular, routa, routa_with_reruns }
import ./rules/slots { Booking }

with test_tabs

fn counts(tab: BrowserTab) -> Text { tab.texts(css(".regulars p")).join("") }

// Each is a day and a reason.
fn missed(tab: BrowserTab) -> List<Text> {
  tab.texts(css(".missed li > *")).chunks(2).map(it => "{it[0].first_bytes(3)} {it[1]}")
}

test "slots are counted until they're filled, then marked, and missed once the series is over" {
  tab = open_and_fill(routa())
  expect counts(tab) == "3 served · 0 awaiting a fill · 0 missed"
  close_week(tab)
  expect counts(tab) == "0 served · 3 awaiting a fill · 0 missed"
  expect regular_showings(tab) == [] and missed(tab) == []
  tab.click("Fill the gaps")
  expect regular_showings(tab)
    == ["Mon Routa, ep. 4 20:00 NEW", "Wed Routa, ep. 5 20:00 NEW", "Fri Routa, ep. 6 20:00 NEW"]
  close_week(tab)
  expect missed(tab) == ["Mon", "Wed", "Fri"].map(day => "{day} No new episode is left.")
  expect tab.texts(css(".missed b"))[0] == "Monday 20:00 · Routa · New episodes"
}

// With these, a missed slot's time is filled, which mustn't hide why it was missed.
fn with_spares(take plan: Plan, count: Int) -> Plan {
  for i in 0..count { plan.add_program(show("Spare {i}", 30)) }
  plan
}

test "a missed slot has its own reason, though its episode has gone on to the next" {
  var unlicensed = routa()
  unlicensed.library[2].licensed_from = date("2027-01-14")
  (plan, why) = each(
    (with_game(routa(), :wednesday, 150), "it would run into Game"),
    (
      with_film(routa(), at(:wednesday, 20, minutes: 30), true),
      "it would run into Film, which is pinned",
    ),
    (unlicensed, "its license is for 14 Jan 2027 – 31 Dec 2027"),
  )
  expect missed(open_and_fill(with_spares(plan, each(0, 60))))
    == ["Wed Routa, ep. 2 can't go there: {why}."]
}

test "an age limit misses every day" {
  var plan = routa()
  for _, edit program in plan.library { program.rating = :sixteen }
  expect missed(open_and_fill(with_spares(plan, each(0, 60)))) == ["Mon", "Wed", "Fri"].map(
    day => "{day} Routa, ep. 1 can't go there: it's rated 16, for 21:00–06:00."
  )
}

test "a first showing that she has placed later is why a slot is missed, and isn't marked" {
  bookings = [Booking { program: 1, start: at(:tuesday, 18), is_pinned: true }]
  tab = open_and_fill(with_spares(Plan { ..routa(), bookings }, each(0, 60)))
  expect missed(tab)
    == ["Mon Routa, ep. 1 can't go there: it has its first showing on Tuesday at 18:00."]
  expect regular_showings(tab) == ["Wed Routa, ep. 2 20:00 NEW", "Fri Routa, ep. 3 20:00 NEW"]
}

test "a program that a fill has kept is why a slot is missed, until a refill" {
  tab = open_and_fill(with_film(routa(), at(:monday, 19, minutes: 30), false))
  tab.reload()
  expect missed(tab) == ["Mon Routa, ep. 1 can't go there: the time is taken by Film."]
  tab.click("Refill around pins")
  expect counts(tab) == "3 served · 0 awaiting a fill · 0 missed" and missed(tab) == []
}

test "a stray trailer is in the way only if it's pinned" {
  var plan = routa()
  is_pinned = each(false, true)
  plan.add_program(trailer("Ident", 30))
  plan.bookings = [
    Booking { program: plan.last_id, start: at(:monday, 20, minutes: 30), is_pinned },
  ]
  tab = open_with(plan)
  expect missed(tab).size == Int(is_pinned)
  tab.click("Fill the gaps")
  expect missed(tab).size == Int(is_pinned) and regular_showings(tab).size == 3 - Int(is_pinned)
}

test "reruns are missed for want of a first showing, a showing to spare or a license" {
  expect missed(open_and_fill(closed(filled(arkisto()))))
    == ["Fri No episode that's been shown by then has a showing to spare."]
  expect missed(open_and_fill(with_game(routa_with_reruns(), :monday, 150)))[1..]
    == ["Tue No episode has been shown by then."]

  var plan = arkisto()
  for _, edit program in plan.library { program.licensed_until = date("2027-01-14") }
  expect missed(open_and_fill(plan)) == ["Fri No episode that could be rerun is licensed then."]
}

test "a rerun that waits is still the one that was due, when the next slot has its last showing" {
  var plan = with_film(arkisto(), at(:monday, 19, minutes: 30), true)
  plan.library[2].length = 45 * 60
  plan.library[2].showings_left = 1
  tab = open_and_fill(plan)
  expect missed(tab)
    == ["Mon Arkisto, ep. 2 can't go there: it would run into Film, which is pinned."]
  expect regular_showings(tab)[0] == "Tue Arkisto, ep. 2 19:00"
}

test "a slot is missed for a skipped time, a deleted series, the week's end or a near showing" {
  (slot, why) = each(
    (
      regular("Routa", :new_episodes, [:saturday], 3, minutes: 30),
      "Sat The clocks skip that time.",
    ),
    (regular("Deleted", :reruns, [:monday], 18), "Mon The library has no episodes of it."),
    (
      regular("Routa", :new_episodes, [:sunday], 5, minutes: 30),
      "Sun Routa, ep. 4 can't go there: it would run past the end of the week.",
    ),
    (
      regular("Routa", :reruns, [:monday], 21),
      "Mon Routa, ep. 1 can't go there: that's within 3 hours of its showing on Monday at 20:00.",
    ),
  )
  var plan = Plan { ..routa(showings: 2), week: week_of("2027-03-22"), events: Map() }
  plan.add_regular(slot)
  expect missed(open_and_fill(plan)) == [why]
}

fn open_standby(plan: Plan, minutes: Int) -> BrowserTab {
  tab = open_and_fill(with_game(plan, :monday, 120))
  tab.click("Standby")
  tab.type("Overrun in minutes", "{minutes}")
  tab
}

test "a delayed episode is marked once its standby is on air, and its slot isn't missed" {
  tab = open_standby(routa(), 60)
  expect tab.texts(css(".changes small"))[1..] == ["Mon 20:00 → Mon 21:00"]
  tab.click("It ran long: put on air")
  tab.reload()
  expect regular_showings(tab)[0] == "Mon Routa, ep. 1 21:00 NEW" and missed(tab) == []
}

test "What changes covers each day that a dropped episode touches" {
  tab = open_standby(routa_with_reruns(), 90)
  expect tab.texts(css(".changes li > *")).chunks(3).map(it => it.join(" "))[1..] == [
    "Moved Routa, ep. 1 Mon 20:00 → Wed 20:00",
    "Moved Routa, ep. 1 Tue 18:00 → Thu 18:00",
    "Moved Routa, ep. 2 Wed 20:00 → Fri 20:00",
    "Dropped Routa, ep. 2 was Thu 18:00",
    "Dropped Routa, ep. 3 was Fri 20:00",
  ]
  tab.click("It ran long: put on air")
  expect missed(tab) == [
    "Mon Routa, ep. 1 can't go there: it would run into Game.",
    "Tue No episode has been shown by then.",
  ]
}
