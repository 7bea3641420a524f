// Once a standby is on air, the page leaves the week alone up to that game's new end. These tests
// press its buttons and read its notices. planning/aired.tests checks the planning code alone.
import test_tabs { BrowserTab, css }
import ./fixtures { at, event, plain_week, show }
import ./page_fixtures {
  blocks, close_week, downloaded_lines, exported_plan, import_into_empty_channel, open_with,
}
import ./plan_fixtures { evenings, with_game }
import ./planning/plan { Plan }
import ./planning/sample
import ./regular_fixtures { regular, routa }
import ./rules/slots { Booking }
import ./rules/week { Day }

with test_tabs

fn put_on_air(tab: BrowserTab, minutes: Int) {
  tab.click("Standby")
  tab.type("Overrun in minutes", "{minutes}")
  tab.click("It ran long: put on air")
}

fn notice(tab: BrowserTab) -> List<Text> { tab.texts(css(".aired-until b")) }

// The running order up to the end of Saturday's hockey, and from then on.
fn order_around_hockey(tab: BrowserTab) -> (List<Text>, List<Text>) {
  tab.click("Running order")
  tab.click("Download the week")
  tab.click("Week")
  lines = downloaded_lines(tab)
  game = lines.find_where(it => it.starts_with("2027-01-16,18:30:00,21:20:00"))
    else panic("the game runs long")
  (lines[..game + 1], lines[game + 1..])
}

test "no command changes the sample's running order up to the hockey's new end" {
  set_time_limit(120s)
  tab = open_with(sample.plan_for(plain_week()))
  tab.click("Fill the gaps")
  tab.click("Sat 18:30 Hockey: Finland–Sweden")
  tab.click("Prepare a standby")
  put_on_air(tab, 30)
  (aired, to_come) = order_around_hockey(tab)
  for is_reloaded in [false, true] {
    if is_reloaded { tab.reload() }
    for command in [
      "Refill around pins", "Refill Tuesday", "Refill Saturday", "Clear unpinned", "Fill the gaps",
    ] {
      tab.click(command)
      (before, after) = order_around_hockey(tab)
      expect before == aired and after != to_come
      expect notice(tab) == ["The week has aired up to Saturday at 21:20."]
    }
  }
}

fn film_on_tuesday() -> Plan {
  plan = with_game(evenings([show("Film", 60)]), :saturday, 120)
  Plan { ..plan, bookings: [Booking { program: 1, start: at(:tuesday, 19) }] }
}

fn films(tab: BrowserTab) -> Int {
  Day.all.sum(day => blocks(tab, day).count(it => it == "Film"))
}

test "a film that has aired stays, until the standby is taken back or undone" {
  tab = open_with(film_on_tuesday())
  put_on_air(tab, 60)
  for command in ["Refill around pins", "Clear unpinned"] {
    tab.click(command)
    expect tab.count("Tue 19:00 Film") == 1 and films(tab) == 1
  }

  expect notice(tab) == ["The week has aired up to Saturday at 21:00."]
  if each(true, false) {
    tab.click("Standby")
    tab.click("Take that back")
    tab.click("Week")
  } else {
    tab.click("Undo")
  }

  tab.click("Clear unpinned")
  expect films(tab) == 0 and notice(tab) == []
}

test "once the later game's standby is taken back, the week has aired up to the earlier one's end" {
  var plan = evenings([show("Early", 60), show("Late", 60)])
  plan = with_game(with_game(plan, :saturday, 120), :tuesday, 120)
  plan.bookings = [
    Booking { program: 1, start: at(:monday, 19) },
    Booking { program: 2, start: at(:thursday, 19) },
  ]

  tab = open_with(plan)
  for (day, minutes) in [("Sat", 60), ("Tue", 30)] {
    tab.click("{day} 18:00 Game")
    tab.click("Prepare a standby")
    put_on_air(tab, minutes)
    tab.click("Close")
  }

  expect notice(tab) == ["The week has aired up to Saturday at 21:00."]
  tab.click("Standby")
  tab.click(css(".games li:last-child button", text: "Take that back"))
  tab.click("Week")
  expect notice(tab) == ["The week has aired up to Tuesday at 20:30."]
  tab.click("Clear unpinned")
  expect blocks(tab, :monday) == ["Gap", "Early", "Gap"] and blocks(tab, :thursday) == ["Gap"]
}

test "what has aired outlasts an export and an import, but not the closing of the week" {
  tab = open_with(film_on_tuesday())
  put_on_air(tab, 60)
  import_into_empty_channel(tab, exported_plan(tab))
  expect notice(tab) == ["The week has aired up to Saturday at 21:00."]
  tab.click("Clear unpinned")
  expect tab.count("Tue 19:00 Film") == 1

  close_week(tab)
  expect notice(tab) == []
  tab.click("Library")
  tab.click("Export CSV")
  expect downloaded_lines(tab)[1..]
    == ["Film,,1:00:00,Factual,Finnish,S,2027-01-01,2027-12-31,0,yes"]
}

test "two standbys on air for one game add up, and are taken back together" {
  tab = open_with(with_game(evenings([]), :saturday, 120))
  put_on_air(tab, 30)
  put_on_air(tab, 30)
  expect notice(tab) == ["The week has aired up to Saturday at 21:00."]
  tab.click("Standby")
  expect tab.has_text(css(".late"), "Has run 60 min long.")

  tab.click("Take that back")
  expect tab.texts(css(".games small")) == ["Saturday 18:00–20:00"]
  tab.click("Week")
  expect notice(tab) == []
}

test "a game that runs to the week's end leaves nothing to fill" {
  var plan = evenings([show("Film", 60)])
  plan.events[3].days = Day.all[..6]
  plan.add_event(event("Game", :live, [:sunday], starts: (4, 0), minutes: 90))
  tab = open_with(plan)
  put_on_air(tab, 60)
  tab.click("Fill the gaps")
  expect films(tab) == 0 and notice(tab) == ["The week has aired up to its end."]
}

test "a standby that's only kept doesn't make anything aired" {
  tab = open_with(film_on_tuesday())
  tab.click("Standby")
  tab.click("Keep this standby")
  tab.click("Week")
  tab.click("Clear unpinned")
  expect films(tab) == 0 and notice(tab) == []
}

test "a gap that has aired isn't filled, but she may still change it by hand" {
  var plan = film_on_tuesday()
  plan.library[1].showings_left = 9
  tab = open_with(plan)
  put_on_air(tab, 60)
  tab.click("Mon 18:00 Gap")
  tab.click("Fill this gap")
  expect blocks(tab, :monday) == ["Gap"]
  expect tab.is_visible("That time has aired, so it stays as it is.")

  tab.click("Choose a program…")
  tab.click(css(".choice b", text: "Film"))
  expect blocks(tab, :monday) == ["Film", "Gap"]
}

test "a fill reports only the gaps that are still to come" {
  tab = open_with(film_on_tuesday())
  put_on_air(tab, 60)
  tab.click("Fill the gaps")
  expect tab.is_visible("No fit was found for 5 h, which stays marked as a gap.")
}

test "a slot that has aired unserved is missed, and its episode takes the next" {
  var plan = with_game(Plan { ..routa(), regulars: Map() }, :saturday, 120)
  plan.add_regular(regular("Routa", :new_episodes, [:monday, :sunday], 20))
  missed: List<Text> = ["Monday 20:00 · Routa · New episodes", "That time has aired already."]
  tab = open_with(plan)
  put_on_air(tab, 60)
  expect tab.texts(css(".regulars p")) == ["0 served · 1 awaiting a fill · 1 missed"]
  expect tab.texts(css(".missed li > *")) == missed

  tab.click("Fill the gaps")
  expect blocks(tab, :monday) == ["Gap"] and tab.count("Sun 20:00 Routa, ep. 1") == 1
  expect tab.texts(css(".regulars p")) == ["1 served · 0 awaiting a fill · 1 missed"]
  expect tab.texts(css(".missed li > *")) == missed
}
