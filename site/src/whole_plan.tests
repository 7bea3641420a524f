// The whole plan is exported to a file, and imported again.
import json
import test_tabs { BrowserTab, TestFile, css, role }
import ./fixtures { at, plain_week, show }
import ./page_fixtures { blocks, open_with }
import ./planning/plan { Plan }
import ./planning/plan_file
import ./regular_fixtures { filled, regular, routa }
import ./rules/slots { Booking }
import ./rules/week { Day }

with test_tabs

fn choose(tab: BrowserTab, command: Str) {
  tab.click(css("#week-menu"))
  tab.click(command)
}

fn exported(tab: BrowserTab) -> TestFile {
  choose(tab, "Export the plan")
  tab.downloads().last() else panic("nothing was downloaded")
}

fn import_file(tab: BrowserTab, contents: [u8]) {
  tab.add_file("plan.json", "application/json", contents)
  choose(tab, "Import a plan…")
  tab.type(css("#plan-chooser input"), "plan.json")
}

fn close_week(tab: BrowserTab) {
  choose(tab, "Close this week and start the next…")
  tab.click("Start the next week")
}

fn open_and_fill(plan: Plan) -> BrowserTab {
  tab = open_with(plan)
  tab.click("Fill the gaps")
  tab
}

fn go_to(tab: BrowserTab, screen: Str) { tab.click(role(:tab, screen)) }

// The showings that serve regular slots.
fn episodes(tab: BrowserTab) -> List<Text> {
  Day.all.flat_map(
    day => tab.texts(css("[aria-label={day.label}] .regular")).map(it => "{day.short} {it}")
  )
}

const first_three: List<Text> = [
  "Mon Routa, ep. 1 20:00 NEW",
  "Wed Routa, ep. 2 20:00 NEW",
  "Fri Routa, ep. 3 20:00 NEW",
]

test "exporting downloads one file, named for the week's Monday, and changes nothing" {
  plan = filled(routa())
  tab = open_with(plan)
  file = exported(tab)
  expect tab.downloads().map(it => it.name) == ["plan-2027-01-11.json"]
  expect json.decode<Plan>(file.body) == plan
  expect tab.stored(:local, "plan") == json.encode(plan) and tab.is_disabled("Undo")
}

test "an import replaces the plan, shows its week, and is one step to undo" {
  tab = open_and_fill(routa())
  file = exported(tab)
  tab.click("Fri 20:00 Routa, ep. 3")
  tab.click("Remove")
  tab.type("Swedish target in hours", "5")
  tab.press("enter")
  go_to(tab, "Library")

  import_file(tab, file.body)
  expect tab.is_visible("Imported the plan for Week 2 · 11 Jan – 17 Jan 2027.")
  expect episodes(tab) == first_three and tab.value("Swedish target in hours") == "0.0"
  expect tab.count(css(".losses")) == 0
  tab.press("ctrl+z")
  expect blocks(tab, :friday) == ["Gap"] and tab.value("Swedish target in hours") == "5.0"
}

test "a file that's refused gets its reason, and leaves nothing to undo" {
  tab = open_with(filled(routa()))
  before = tab.stored(:local, "plan")
  file = exported(tab).body
  go_to(tab, "Library")
  tab.click("Export CSV")
  var clashing = filled(routa())
  clashing.add_regular(regular("Routa", :reruns, [:monday], 20))
  refusals: List<(List<u8>, Text)> = [
    ([], "That file is empty."),
    (tab.downloads()[1].body, "That file isn't a plan, or it's been cut short."),
    (file[..file.size / 2], "That file isn't a plan, or it's been cut short."),
    (
      plan_file.write(clashing).bytes,
      "The regular slot for “Routa”: Routa has the slot on Monday at 20:00 already.",
    ),
    ([0xff, 0xfe], "That file couldn't be read as UTF-8 text."),
  ]

  for (contents, reason) in refusals {
    import_file(tab, contents)
    expect tab.is_visible("Nothing was imported. {reason}") and tab.is_visible("Export CSV")
    expect tab.stored(:local, "plan") == before and tab.is_disabled("Undo")
    tab.click("Dismiss")
  }
}

test "a plan from before the week was closed gives no rights back until she agrees" {
  tab = open_and_fill(routa())
  file = exported(tab)
  close_week(tab)
  before = tab.stored(:local, "plan")
  import_file(tab, file.body)
  expect tab.is_visible("Give rights back to 3 programs?")
  expect tab.texts(css(".import-question tbody tr > *")).chunks(4).map(cells => cells.join("|"))
    == [1, 2, 3].map(number => "Routa, ep. {number}|0 → 1|Shown → Not shown|1:00:00")
  tab.click("Cancel")
  expect tab.stored(:local, "plan") == before

  import_file(tab, file.body)
  tab.click("Import the file")
  expect tab.is_visible("Week 2 · 11 Jan – 17 Jan 2027") and episodes(tab) == first_three
  tab.press("ctrl+z")
  expect tab.stored(:local, "plan") == before
}

test "an edited file's lost showing is listed by its own name, and no old pin is mentioned" {
  // In both plans, program 1 is pinned on Friday. In the file it has an earlier showing too.
  pin = Booking { program: 1, start: at(:friday, 20), is_pinned: true }
  var ours = Plan { week: plain_week(), bookings: [pin] }
  for title in ["Gala", "Film"] { ours.add_program(show(title, 60)) }
  var theirs = routa(showings: 2)
  theirs.bookings = [
    Booking { program: 1, start: at(:monday, 20) },
    Booking { program: 2, start: at(:tuesday, 12) },
    pin,
  ]

  tab = open_with(ours)
  import_file(tab, plan_file.write(theirs).bytes)
  expect tab.texts(css(".losses li")) == ["Tue 12:00 Routa, ep. 2: there's no room for it."]
  expect tab.count(css(".losses p")) == 0
}

test "a plan that differs only in its library's order is imported all the same" {
  var reordered = routa()
  _ = reordered.library.swap_remove(1)
  reordered.library[1] = routa().library[1]
  tab = open_with(reordered)
  import_file(tab, plan_file.write(routa()).bytes)
  expect exported(tab).text() == plan_file.write(routa())
}
