// The whole plan is exported to a file, and imported again.
import json
import test_tabs { BrowserTab, TestFile, css }
import ./page_fixtures { open_with }
import ./planning/plan { Plan }
import ./regular_fixtures { filled, routa }

with test_tabs

fn choose(tab: BrowserTab, command: Str) {
  tab.click(css("#week-menu"))
  tab.click(command)
}

fn exported(tab: BrowserTab) -> TestFile {
  choose(tab, "Export the plan")
  tab.downloads().last() else panic("nothing was downloaded")
}

test "exporting downloads one file, named for the week's Monday, and changes nothing" {
  plan = filled(routa())
  tab = open_with(plan)
  file = exported(tab)
  expect tab.downloads().map(it => it.name) == ["plan-2027-01-11.json"]
  expect json.decode<Plan>(file.body) == plan
  expect tab.stored(:local, "plan") == json.encode(plan) and tab.is_disabled("Undo")
}
