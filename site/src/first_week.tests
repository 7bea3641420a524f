// The example in README.md, step by step. A test's first visit is on 1 March 2027.
import test_tabs { css, open_tab, role }

test "the README's example goes from the sample to a pin, a standby and the downloads"
    with test_tabs {
  set_time_limit(120s)
  tab = open_tab("/")
  tab.click("Fill the gaps")
  expect tab.is_visible("Every second is filled")

  tab.click("Mon 19:00 Kylänraitti, ep. 7")
  tab.click("Pin")
  tab.click("Refill around pins")
  expect tab.texts(css(".pinned b")) == ["Kylänraitti, ep. 7"]
  expect tab.count("Mon 19:00 Kylänraitti, ep. 7") == 1

  tab.click("Sat 18:30 Hockey: Finland–Sweden")
  tab.click("Prepare a standby")
  changes = tab.texts(css(".changes li > *")).chunks(3).map(cells => cells.join(" "))
  expect changes.has("Longer Hockey: Finland–Sweden 18:30–20:50 → 18:30–21:20")
  expect changes.has("Moved Pääuutiset Sat 21:00 → Sat 21:20")

  tab.click("Keep this standby")
  tab.click("Download its running order")
  tab.click(role(:tab, "Running order"))
  tab.click("Download the week")
  expect tab.downloads().map(it => it.name)
    == ["standby-2027-03-13-plus-30.csv", "week-of-2027-03-08.csv"]
}
