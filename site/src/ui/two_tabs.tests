// A dialog is left open in one tab, while the plan is changed in another.
import json
import test_tabs { BrowserTab, css, open_tab, role }
import ../fixtures { plain_week }
import ../page_fixtures { choose, close_week, downloaded_lines, open_with, series_evening }
import ../plan_fixtures { with_game }
import ../planning/plan { Plan }
import ../regular_fixtures { routa }
import ../rules/slots { Booking }

with test_tabs

fn press_if_offered(tab: BrowserTab, control: Str) {
  if tab.count(control) > 0 and not tab.is_disabled(control) { tab.press_in(control, "enter") }
}

test "a form from before the week was closed doesn't give an episode its showing back" {
  tab = open_with(series_evening())
  tab.click("Library")
  tab.click("Routa, ep. 1")
  tab.type("Running time", "49:00")
  other = open_tab("/")
  close_week(other)
  press_if_offered(tab, "Save")
  expect tab.is_visible("Another tab has changed this program. Cancel, and open it again.")

  other.click("Library")
  other.click("Export CSV")
  expect downloaded_lines(other)[4].ends_with(",2,yes")
}

test "a form that another tab has outdated says only that, and can neither save nor delete" {
  (screen, name, noun, mistake) = each(
    ("Fixed events", "Game", "event", "Write the times as 20:30 or 20:30:15."),
    ("Regular slots", "Routa", "slot", "Write the time as 20:30 or 20:30:15."),
  )
  (tab, other) = (open_with(with_game(routa(), :saturday, 120)), open_tab("/"))
  for it in [tab, other] {
    it.click(screen)
    it.click(name)
  }

  tab.type(role(:field, "Starts"), "20.3")
  tab.click("Save")
  expect tab.texts(css("dialog [role=alert]")) == [mistake]

  other.type(role(:field, "Starts"), "18:30")
  other.click("Save")
  expect tab.texts(css("dialog [role=alert]"))
    == ["Another tab has changed this {noun}. Cancel, and open it again."]
  expect tab.is_disabled("Save") and tab.is_disabled("Delete")
}

test "a form keeps what's typed through another tab's change to something else" {
  tab = open_with(series_evening())
  tab.click("Library")
  tab.click("Lakes")
  tab.type("Running time", "49:00")
  other = open_tab("/")
  close_week(other)
  tab.click("Save")

  other.click("Library")
  other.click("Export CSV")
  expect downloaded_lines(other)[1].starts_with("Lakes,,0:49:00,")
  expect downloaded_lines(other)[4].ends_with(",2,yes")
}

test "closing the same week in two tabs doesn't close the next one too" {
  tab = open_with(series_evening())
  choose(tab, "Close this week and start the next…")
  close_week(open_tab("/"))
  press_if_offered(tab, "Start the next week")
  expect tab.is_visible("Week 3 · 18 Jan – 24 Jan 2027")
}

type Question =
  | save_program
  | delete_program
  | save_event
  | delete_event
  | move_showing
  | replace_showing
  | close_week
  | move_week
  | start_over

// Opens its dialog, and returns the control in which Enter would then change the plan.
fn ask(tab: BrowserTab, question: Question) -> Text {
  match question {
    :save_program | :delete_program => {
      tab.click("Library")
      tab.click("Routa, ep. 1")
      tab.type("Running time", "49:00")
      if question == :save_program { "Save" } else { "Delete" }
    }
    :save_event | :delete_event => {
      tab.click("Fixed events")
      tab.click("News")
      tab.type("Ends", "21:50")
      if question == :save_event { "Save" } else { "Delete" }
    }
    :move_showing => {
      tab.click("Mon 20:00 Routa, ep. 2")
      tab.click("Move…")
      tab.type("Starts", "20:10")
      "Move and pin"
    }
    :replace_showing => {
      tab.click("Mon 20:00 Routa, ep. 2")
      tab.click("Replace…")
      tab.type("Search the library", "Ident")
      "Search the library"
    }
    :close_week => {
      choose(tab, "Close this week and start the next…")
      "Start the next week"
    }
    :move_week => {
      choose(tab, "Move this plan to another week…")
      tab.type("Any day of that week", "2027-06-01")
      "Move"
    }
    :start_over => {
      choose(tab, "Start with the sample…")
      "Replace"
    }
  }
}

// It has the same ids and times as `series_evening`, but they stand for other things.
fn another_plan() -> Plan {
  var plan = series_evening()
  plan.library[8].showings_left = 1
  plan.events[4].title = "Debate"
  plan.bookings[1] = Booking { ..plan.bookings[1], program: 6, is_pinned: true }
  plan
}

// The questions that change the plan when they're answered, if another tab first saves `newer`.
// They share a tab, since opening one takes most of the time.
fn questions_that_act_on(newer: Plan) -> List<Question> {
  tab = open_with(series_evening())
  var acted = List<Question>()
  for question in Question.all {
    tab.store(:local, "plan", json.encode(series_evening()))
    tab.click(role(:tab, "Week"))
    control = ask(tab, question)
    if newer != series_evening() { tab.store(:local, "plan", json.encode(newer)) }
    press_if_offered(tab, control)
    if tab.stored(:local, "plan") != json.encode(newer) { acted.push(question) }
    press_if_offered(tab, "Cancel")
    press_if_offered(tab, "Close")
  }

  acted
}

test "no dialog changes what another tab has changed since it opened" {
  set_time_limit(120s)
  expect questions_that_act_on(each(another_plan(), Plan { week: plain_week() })) == []
}

test "each dialog does change the plan if no other tab has" {
  set_time_limit(120s)
  expect questions_that_act_on(series_evening()) == Question.all
}
