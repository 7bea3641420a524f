import test_tabs { BrowserTab, css, open_tab, role }
import ../page_fixtures { blocks, open_with, series_evening }
import ../planning/plan { Plan }
import ../regular_fixtures { arkisto, routa }

with test_tabs

fn open_slots(plan: Plan) -> BrowserTab {
  tab = open_with(plan)
  tab.click("Regular slots")
  tab
}

fn cells(tab: BrowserTab) -> List<Text> { tab.texts(css("tbody td, tbody th")) }

fn add_on_saturday_night(tab: BrowserTab) {
  tab.click("Add a regular slot")
  tab.click("Save")
  expect tab.is_visible("Choose a series.")
  tab.type(role(:field, "Series"), "Routa")
  tab.click("Save")
  expect tab.is_visible("Write the time as 20:30 or 20:30:15.")
  tab.type(role(:field, "Starts"), "3.30")
  tab.click("Save")
  expect tab.is_visible("Choose at least one day.")
  tab.click("Sat")
  tab.click("Save")
}

test "a slot is added, changed and deleted with undo, and no booking changes" {
  tab = open_slots(series_evening())
  add_on_saturday_night(tab)
  expect cells(tab) == ["Routa", "New episodes", "Sat", "03:30", ""]

  tab.click("Routa")
  tab.type(role(:field, "Kind"), "Reruns")
  tab.type(role(:field, "This week starts from"), "Episode 2")
  tab.click("Tue")
  tab.click("Save")
  tab.click("Routa")
  tab.click("Delete")
  expect tab.count("Routa") == 0
  tab.click("Undo")
  expect cells(tab) == ["Routa", "Reruns", "Tue, Sat", "03:30", "Episode 2"]
  tab.click("Week")
  expect blocks(tab, :monday) == ["Routa, ep. 1", "Gap", "Routa, ep. 2", "Gap", "News"]
}

test "a second slot at the same day and time is refused" {
  tab = open_slots(series_evening())
  add_on_saturday_night(tab)
  add_on_saturday_night(tab)
  expect tab.is_visible("Routa has the slot on Saturday at 03:30 already.")
  tab.click("Cancel")
  expect tab.count("Routa") == 1
}

test "the form shows where reruns start, and can't be saved over another tab's change" {
  tab = open_slots(arkisto())
  tab.click("Arkisto")
  expect tab.value(role(:field, "This week starts from")) == "2" and not tab.is_disabled("Save")

  other = open_tab("/")
  other.click("Regular slots")
  other.click("Arkisto")
  other.click("Sun")
  other.click("Save")
  expect tab.is_disabled("Save") and tab.is_disabled("Delete")
}

test "a plan that was saved before there were regular slots opens with none" {
  tab = open_slots(routa())
  tab.store(:local, "plan", `{"week":{"monday":"2027-02-01"},"bookings":[],"last_id":7}`)
  expect tab.is_visible("Week 5 · 1 Feb – 7 Feb 2027") and tab.count(css("tbody button")) == 0
}
