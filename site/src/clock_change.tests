// The nights when the clocks change, which in 2027 end on 28 March and 31 October.
import json
import test_tabs { BrowserTab, css, role }
import ./fixtures { at, event, show, trailer, week_of }
import ./page_fixtures { downloaded_lines, feed, open_with }
import ./planning/plan { Plan }
import ./planning/wording
import ./rules/slots { Booking }
import ./rules/timetable { Event, EventKind }
import ./rules/week { Day }

with test_tabs

const spring = "2027-03-22"
const autumn = "2027-10-25"

fn bulletin() -> Event {
  event("Bulletin", :news, Day.all, starts: (3, 55), minutes: 5)
}

fn plan_with(monday: Str, events: [Event]) -> Plan {
  var plan = Plan { week: week_of(monday) }
  for it in events { plan.add_event(it) }
  plan
}

// The cells of each row are its start, title, kind, language, age limit, length and end.
fn running_order(tab: BrowserTab, day: Day) -> List<List<Text>> {
  tab.click("Running order")
  tab.click(day.short)
  tab.texts(css("tbody td")).chunks(7).map(cells => cells.map(cell => cell))
}

test "a bulletin in the repeated hour keeps its length, and a gap follows" {
  rows = running_order(open_with(plan_with(autumn, [bulletin()])), :saturday)
  expect rows[1..].map(row => "{row[1]} {row[5]}") == ["Bulletin 0:05:00", "Gap 24:55:00"]
}

test "a fill uses the hour that this frees" {
  // Only that hour is open.
  var plan = plan_with(autumn, [
    event("Morning", :feed, Day.all, starts: (4, 0), minutes: 120),
    event("Rest", :feed, Day.all, starts: (6, 0), minutes: 21 * 60 + 55),
    bulletin(),
  ])
  plan.add_program(show("Hour", 60))
  tab = open_with(plan)
  expect tab.texts(css(".seconds h2")) == ["1 h to fill"]
  tab.click("Fill the gaps")
  expect running_order(tab, :saturday).map(row => row[1]) == ["Rest", "Bulletin", "Hour", "Morning"]
}

fn notices(tab: BrowserTab) -> List<Text> { tab.texts(css(".clock-change p, .clock-change li")) }

const forward = "The clocks go forward from 03:00 to 04:00 on 28 Mar 2027."
const back = "The clocks go back from 04:00 to 03:00 on 31 Oct 2027."

test "the Week screen names an event that the clocks remove, shorten or lengthen" {
  night = feed("Night", Day.all, starts: 1, hours: 5)
  expect notices(open_with(plan_with(spring, [bulletin()])))
    == [forward, "Bulletin (03:55–04:00) isn't on on 28 Mar 2027."]
  expect notices(open_with(plan_with(spring, [night])))
    == [forward, "Night (01:00–06:00) lasts 4 h on 28 Mar 2027."]
  expect notices(open_with(plan_with(autumn, [night])))
    == [back, "Night (01:00–06:00) lasts 6 h on 31 Oct 2027."]
  expect notices(open_with(plan_with(autumn, [bulletin()]))) == []
  expect notices(open_with(plan_with("2027-01-11", [each(night, bulletin())]))) == []
}

test "the events that a clock change affects are listed in the order of their entered times" {
  earlier = event("Weather", :news, Day.all, starts: (3, 0), minutes: 5)
  expect notices(open_with(plan_with(spring, [bulletin(), earlier])))[1..] == [
    "Weather (03:00–03:05) isn't on on 28 Mar 2027.",
    "Bulletin (03:55–04:00) isn't on on 28 Mar 2027.",
  ]
}

test "the clock change's notice names an event only while the change affects it" {
  tab = open_with(plan_with(spring, [bulletin()]))
  tab.click("Fill the gaps")
  tab.reload()
  expect notices(tab).size == 2

  tab.click("Fixed events")
  tab.click("Bulletin")
  tab.type("Starts", "04:00")
  tab.type("Ends", "04:05")
  tab.click("Save")
  tab.click(role(:tab, "Week"))
  expect notices(tab) == []
  tab.click("Undo")
  expect notices(tab).size == 2
}

test "the clock change's notice gives the length after an overrun, and ignores an overrun alone" {
  tab = open_with(plan_with(autumn, [
    event("Game", :live, [:saturday], starts: (21, 0), minutes: 120),
    feed("Night", Day.all, starts: 23, hours: 7),
  ]))
  expect notices(tab) == [back, "Night (23:00–06:00) lasts 8 h on 30 Oct 2027."]
  tab.click("Standby")
  tab.click("It ran long: put on air")
  expect notices(tab) == [back, "Night (23:00–06:00) lasts 7 h 30 min on 30 Oct 2027."]
}

test "any event around the change is named just if the schedule gives it another length" {
  set_time_limit(120s)
  (monday, kind) = (each(spring, autumn), each(EventKind.all))
  tab = open_with(plan_with(monday, []))
  for starts in [(2, 0), (2, 59), (3, 0), (3, 30), (4, 0)] {
    for minutes in [1, 30, 60, 120] {
      plan = plan_with(monday, [event("It", kind, [:saturday], starts: starts, minutes: minutes)])
      tab.store(:local, "plan", json.encode(plan))
      aired = plan.entries().filter(it => it.name == "It").sum(it => it.span().length())
      lines = tab.texts(css(".clock-change li"))
      expect lines.size == Int(aired != minutes * 60)
      length = if aired == 0 { "isn't on" } else { "lasts {wording.amount(aired)}" }
      expect lines.all(line => line.starts_with("It ") and line.contains(" {length} on "))
    }
  }
}

// Four half hours follow each other from the first 03:00 in the night after Saturday.
fn four_half_hours(monday: Str) -> Plan {
  var plan = plan_with(monday, [])
  for i, title in ["A", "B", "C", "D"] {
    plan.add_program(show(title, 30))
    plan.bookings.push(Booking { program: plan.last_id, start: at(:saturday, 3) + i * 1800 })
  }

  plan
}

fn times_on_screen(tab: BrowserTab) -> List<Text> {
  running_order(tab, :saturday).map(row => "{row[0]},{row[6]}")
}

fn downloaded_times(tab: BrowserTab) -> List<Text> {
  downloaded_lines(tab)[1..].map(line => line.split(',').list()[1..3].join(","))
}

test "a time in the second 03:00 to 03:59 has a B, on the screen and in the download" {
  tab = open_with(four_half_hours(autumn))
  times: List<Text> = [
    "06:00:00,03:00:00", "03:00:00,03:30:00", "03:30:00,03:00:00 B", "03:00:00 B,03:30:00 B",
    "03:30:00 B,04:00:00", "04:00:00,06:00:00",
  ]
  expect times_on_screen(tab) == times
  tab.click("Download the week")
  expect downloaded_times(tab) == times
}

test "the end of a bulletin that runs up to the clock change has a B" {
  expect times_on_screen(open_with(plan_with(autumn, [bulletin()])))[1..]
    == ["03:55:00,03:00:00 B", "03:00:00 B,03:55:00"]
}

test "a time in a standby's running order has its B" {
  tab = open_with(plan_with(autumn, [
    event("Game", :live, [:saturday], starts: (2, 0), minutes: 105),
  ]))
  tab.click("Standby")
  tab.click("Download its running order")
  expect downloaded_times(tab) == ["02:00:00,03:15:00 B", "03:15:00 B,06:00:00"]
}

test "what B means is said on the day that the clocks go back, and not on days that have no B" {
  monday = each(autumn, spring, "2027-01-11")
  tab = open_with(four_half_hours(monday))
  expect times_on_screen(tab).any(it => it.contains("B")) == (monday == autumn)
  legend = "B marks a time in the second 03:00 to 03:59, after the clocks have gone back."
  for day in Day.all {
    tab.click(day.short)
    expect tab.is_visible(legend) == (monday == autumn and day == :saturday)
    expect tab.count(css(".no-print p, p.no-print")) == 0
  }
}

test "any day's running order explains a B that its first or last line has" {
  late = event("Bulletin", :news, [:saturday], starts: (3, 55), minutes: 5)
  var ending = four_half_hours(autumn)
  ending.bookings = ending.bookings[3..]
  (plan, days) = each((plan_with(autumn, [late]), "Sat Sun"), (ending, "Mon Tue Wed Thu Fri Sat"))
  tab = open_with(plan)
  tab.click("Running order")
  for day in Day.all {
    tab.click(day.short)
    expect tab.has_text(css("hgroup"), "B marks a time") == days.contains(day.short)
  }
}

test "the selected slot has the B, and the grid doesn't" {
  var plan = four_half_hours(autumn)
  plan.add_program(trailer("Ident", 30))
  plan.bookings[3].program = plan.last_id
  tab = open_with(plan)
  tab.click("Sat 03:00 C")
  expect tab.texts(css(".inspector dd"))[0] == "03:00 B–03:30 B"
  expect tab.texts(css(".break time")) == ["03:30:00 B"]
  expect tab.attribute(css(".block", text: "C 03:00 NEW"), "title") == "03:00–03:30 C"
  expect not tab.texts(css(".block small")).any(it => it.contains("B"))
}

test "a standby's times have the B" {
  var plan = plan_with(autumn, [event("Game", :live, [:saturday], starts: (2, 0), minutes: 105)])
  for i, title in ["Moved", "Kept"] {
    plan.add_program(show(title, 15))
    start = at(:saturday, 3, minutes: 45) + i * 2700
    plan.bookings.push(Booking { program: plan.last_id, start })
  }

  tab = open_with(plan)
  tab.click("Standby")
  expect tab.texts(css(".changes small"))
    == ["02:00–03:45 → 02:00–03:15 B", "Sat 03:45 → Sat 03:15 B"]
  expect tab.texts(css(".verdict"))
    == ["It fits to the second, and is back on the plan at 03:30 B."]
  expect tab.texts(css(".premiere small")).count(it => it.contains(" B")) == 3
  tab.click("It ran long: put on air")
  tab.click("Standby")
  expect tab.texts(css(".games small")) == ["Saturday 02:00–03:15 B"]
}

test "Saturday's heading has room for both its length and its refill button" {
  tab = open_with(plan_with(each(spring, autumn), []))
  tab.resize(1280, 800)
  head = tab.bounding_box(css("[aria-label=Saturday] .head"))
  (badge, button) = (tab.bounding_box(css(".head .badge")), tab.bounding_box("Refill Saturday"))
  expect badge.x + badge.width <= button.x and button.x + button.width <= head.x + head.width
  expect badge.y + badge.height <= head.y + head.height
}
