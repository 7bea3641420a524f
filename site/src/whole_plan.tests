// The whole plan is exported to a file, and imported again.
import json
import test_tabs { BrowserTab, css, open_tab, role, wait }
import ./fixtures { at, plain_week, show, week_of }
import ./page_fixtures {
  blocks, close_week, exported_plan, import_into_empty_channel, import_plan, open_and_fill,
  open_with, regular_showings, start_empty,
}
import ./plan_fixtures { filled, with_game }
import ./planning/plan { Plan }
import ./planning/plan_file
import ./planning/sample
import ./regular_fixtures { regular, routa }
import ./rules/slots { Booking }
import ./rules/week { Day }

with test_tabs

fn go_to(tab: BrowserTab, screen: Str) { tab.click(role(:tab, screen)) }

const first_three: List<Text> = [
  "Mon Routa, ep. 1 20:00 NEW",
  "Wed Routa, ep. 2 20:00 NEW",
  "Fri Routa, ep. 3 20:00 NEW",
]

test "exporting downloads one file, named for the week's Monday, and changes nothing" {
  plan = filled(routa())
  tab = open_with(plan)
  file = exported_plan(tab)
  expect tab.downloads().map(it => it.name) == ["plan-2027-01-11.json"]
  expect json.decode<Plan>(file.body) == plan
  expect tab.stored(:local, "plan") == json.encode(plan) and tab.is_disabled("Undo")
}

test "an import replaces the plan, shows its week, and is one step to undo" {
  tab = open_and_fill(routa())
  file = exported_plan(tab)
  tab.click("Fri 20:00 Routa, ep. 3")
  tab.click("Remove")
  tab.type("Swedish target in hours", "5")
  tab.press("enter")
  go_to(tab, "Library")

  import_plan(tab, file.body)
  expect tab.is_visible("Imported the plan for Week 2 · 11 Jan – 17 Jan 2027.")
  expect regular_showings(tab) == first_three and tab.value("Swedish target in hours") == "0.0"
  expect tab.count(css(".losses")) == 0
  tab.press("ctrl+z")
  expect blocks(tab, :friday) == ["Gap"] and tab.value("Swedish target in hours") == "5.0"
}

test "a file that's refused gets its reason, and leaves nothing to undo" {
  tab = open_with(filled(routa()))
  before = tab.stored(:local, "plan")
  file = exported_plan(tab).body
  go_to(tab, "Library")
  tab.click("Export CSV")
  var clashing = filled(routa())
  clashing.add_regular(regular("Routa", :reruns, [:monday], 20))
  refusals: List<(List<u8>, Text)> = [
    ([], "That file is empty."),
    (tab.downloads()[1].body, "That file isn't a plan, or it's been cut short."),
    (file[..file.size / 2], "That file isn't a plan, or it's been cut short."),
    (
      plan_file.write(clashing).bytes,
      "The regular slot for “Routa”: Routa has the slot on Monday at 20:00 already.",
    ),
    ([0xff, 0xfe], "That file couldn't be read as UTF-8 text."),
  ]

  for (contents, reason) in refusals {
    import_plan(tab, contents)
    expect tab.is_visible("Nothing was imported. {reason}") and tab.is_visible("Export CSV")
    expect tab.stored(:local, "plan") == before and tab.is_disabled("Undo")
    tab.click("Dismiss")
  }
}

test "a plan from before the week was closed gives no rights back until she agrees" {
  tab = open_and_fill(routa())
  file = exported_plan(tab)
  close_week(tab)
  before = tab.stored(:local, "plan")
  import_plan(tab, file.body)
  expect tab.is_visible("Give rights back to 3 programs?")
  expect tab.texts(css(".import-question tbody tr > *")).chunks(4).map(cells => cells.join("|"))
    == [1, 2, 3].map(number => "Routa, ep. {number}|0 → 1|Shown → Not shown|1:00:00")
  tab.click("Cancel")
  expect tab.stored(:local, "plan") == before

  import_plan(tab, file.body)
  tab.click("Import the file")
  expect tab.is_visible("Week 2 · 11 Jan – 17 Jan 2027") and regular_showings(tab) == first_three
  tab.press("ctrl+z")
  expect tab.stored(:local, "plan") == before
}

test "an edited file's lost showing is listed by its own name, and no old pin is mentioned" {
  // In both plans, program 1 is pinned on Friday. In the file it has an earlier showing too.
  pin = Booking { program: 1, start: at(:friday, 20), is_pinned: true }
  var ours = Plan { week: plain_week(), bookings: [pin] }
  for title in ["Gala", "Film"] { ours.add_program(show(title, 60)) }
  var theirs = routa(showings: 2)
  theirs.bookings = [
    Booking { program: 1, start: at(:monday, 20) },
    Booking { program: 2, start: at(:tuesday, 12) },
    pin,
  ]

  tab = open_with(ours)
  import_plan(tab, plan_file.write(theirs).bytes)
  expect tab.texts(css(".losses li")) == ["Tue 12:00 Routa, ep. 2: there's no room for it."]
  expect tab.count(css(".losses p")) == 0
}

test "a plan that differs only in its library's order is imported all the same" {
  var reordered = routa()
  _ = reordered.library.swap_remove(1)
  reordered.library[1] = routa().library[1]
  tab = open_with(reordered)
  import_plan(tab, plan_file.write(routa()).bytes)
  expect exported_plan(tab).text() == plan_file.write(routa())
}

// The two downloads, the regular slots, the targets and the pins.
fn all_that_shows(tab: BrowserTab) -> List<Text> {
  go_to(tab, "Running order")
  tab.click("Download the week")
  go_to(tab, "Library")
  tab.click("Export CSV")
  go_to(tab, "Regular slots")
  slots = tab.texts(css("tbody tr"))
  go_to(tab, "Week")
  wait(2s)
  tab.downloads().reversed()[..2].map(file => file.text())
    + slots
    + ["Finnish", "Swedish", "Sámi"].map(language => tab.value("{language} target in hours"))
    + pins(tab)
}

fn pins(tab: BrowserTab) -> List<Text> {
  tab.click("Closest")
  Day.all.flat_map(
    day => tab.texts(css("[aria-label={day.label}] .pinned")).map(it => "{day.short} {it}")
  )
}

test "the filled sample comes back exactly as it was, and is saved" {
  set_time_limit(120s)
  tab = open_and_fill(sample.plan_for(plain_week()))
  for showing in ["Mon 19:00 Kylänraitti, ep. 7", "Sun 21:30 Routa, ep. 2"] {
    tab.click(showing)
    tab.click("Pin")
  }

  before = all_that_shows(tab)
  expect pins(tab).size == 2
  import_into_empty_channel(tab, exported_plan(tab))
  expect all_that_shows(tab) == before
  tab.reload()
  expect all_that_shows(tab) == before
}

test "a standby that's on air still is, and so is one that's kept" {
  tab = open_and_fill(with_game(with_game(routa(), :monday, 120), :saturday, 120))
  for (game, minutes, command) in [
    ("Mon 18:00 Game", "60", "It ran long: put on air"),
    ("Sat 18:00 Game", "30", "Keep this standby"),
  ] {
    tab.click(game)
    tab.click("Prepare a standby")
    tab.type("Overrun in minutes", minutes)
    tab.click(command)
  }

  import_into_empty_channel(tab, exported_plan(tab))
  expect regular_showings(tab) == ["Mon Routa, ep. 1 21:00 NEW"] + first_three[1..]
  expect tab.texts(css(".regulars p")) == ["3 served · 0 awaiting a fill · 0 missed"]
  go_to(tab, "Standby")
  expect tab.texts(css(".games small")) == ["Monday 18:00–21:00", "Saturday 18:00–20:00"]
  expect tab.texts(css(".games li:last-child .kept button")) == ["+30 min"]
}

test "another browser goes on from a week that's been closed" {
  tab = open_and_fill(routa())
  close_week(tab)
  file = exported_plan(tab)
  expect file.name == "plan-2027-01-18.json"

  other = open_tab("/", browser: "laptop")
  other.store(:local, "plan", json.encode(Plan { week: plain_week() }))
  import_plan(other, file.body)
  other.click("Closest")
  expect other.is_visible("Imported the plan for Week 3 · 18 Jan – 24 Jan 2027.")
  expect other.texts(css("#week-menu")) == ["Week 3 · 18 Jan – 24 Jan 2027"]
  expect Day.all.all(day => blocks(other, day) == ["Gap"])
  other.click("Fill the gaps")
  expect regular_showings(other)
    == ["Mon Routa, ep. 4 20:00 NEW", "Wed Routa, ep. 5 20:00 NEW", "Fri Routa, ep. 6 20:00 NEW"]
}

test "a title keeps its letters and quotes, and a pin its side of the clock change" {
  title = `Ođđa jahki, "Åland"`
  var plan = Plan { week: week_of("2027-10-25") }
  plan.add_program(show(title, 60))
  plan.bookings = [Booking { program: 1, start: at(:saturday, 3, minutes: 30), is_pinned: true }]
  tab = open_with(plan)
  import_into_empty_channel(tab, exported_plan(tab))
  expect pins(tab) == ["Sat {title} 03:30 NEW"]
  go_to(tab, "Running order")
  tab.click("Sat")
  expect tab.texts(css("tbody td")).chunks(7).list()[1].join("|")
    == "03:30:00|{title}|First showing|Finnish|S|1:00:00|03:30:00 B"
}

// Fills in the form that a screen's button opens, and returns how many rows the screen then has.
fn add(tab: BrowserTab, screen: Str, button: Str, fields: [(Str, Str)], day: Str? = none) -> Int {
  go_to(tab, screen)
  tab.click(button)
  for (label, text) in fields { tab.type(role(:field, label), text) }
  if day is some(label) { tab.click(label) }
  tab.click("Save")
  tab.count(css("tbody tr"))
}

test "what she adds after an import takes nothing's place" {
  tab = open_and_fill(routa())
  import_into_empty_channel(tab, exported_plan(tab))
  expect add(tab, "Library", "Add a program", [("Title", "Film"), ("Running time", "30:00")]) == 7
  news = [("Title", "News"), ("Starts", "18:00"), ("Ends", "18:30")]
  expect add(tab, "Fixed events", "Add an event", news, day: "Tue") == 3
  slot = [("Series", "Routa"), ("Starts", "19:00")]
  expect add(tab, "Regular slots", "Add a regular slot", slot, day: "Sun") == 2
  go_to(tab, "Week")
  expect regular_showings(tab) == first_three
}

test "another tab's change withdraws the question, and that tab follows an import" {
  tab = open_and_fill(routa())
  file = exported_plan(tab)
  close_week(tab)
  import_plan(tab, file.body)
  expect tab.count("Import the file") == 1
  other = open_tab("/")
  start_empty(other)
  expect tab.count("Import the file") == 0

  import_plan(tab, file.body)
  expect other.is_visible("Week 2 · 11 Jan – 17 Jan 2027") and other.is_disabled("Undo")
}
