// Hands the auditor the spreadsheets that the page gives out.
import test_tabs { BrowserTab }
import ./auditor
import ./fixtures { at, week_of }
import ./page_fixtures { blocks, downloaded_lines, open_with, series_evening }
import ./planning/library_sheet
import ./planning/plan { Plan }
import ./planning/running_order
import ./planning/sample
import ./planning/weekends { Weekend }
import ./rules/slots { Booking }
import ./rules/week { Span, hour }

fn download(tab: BrowserTab, screen: Str, button: Str) -> Text {
  tab.click(screen)
  tab.click(button)
  downloaded_lines(tab).join("\n")
}

// Audits the week, the standby's own sheet, and the week once that's on air.
fn audit_downloads(tab: BrowserTab, plan: Plan, minutes: Int) {
  library = download(tab, "Library", "Export CSV")
  order = download(tab, "Running order", "Download the week")
  expect auditor.findings(order, library, plan.week.monday) == []

  tab.click("Standby")
  tab.type("Overrun in minutes", "{minutes}")
  switched = auditor.switched(order, download(tab, "Standby", "Download its running order"))
  expect switched != order
  expect auditor.findings(switched, library, plan.week.monday) == []

  tab.click("It ran long: put on air")
  expect download(tab, "Running order", "Download the week") == switched
}

test "the sample's downloads pass an audit, in a week of each length" with test_tabs {
  set_time_limit(120s)
  plan = sample.plan_for(week_of(each("2027-01-11", "2027-03-22", "2027-10-25")))
  tab = open_with(plan)
  tab.click("Fill the gaps")
  expect tab.is_visible("Every second is filled")
  audit_downloads(tab, plan, 110)
  tab.click("Week")
  expect tab.is_visible("Every second is filled")
}

test "the downloads of a standby that changes the next day pass an audit" with test_tabs {
  set_time_limit(120s)
  weekend = List.filled_by(100, seed => Weekend(seed)).first_where(it => {
    late = it.standby()
    it.overrun.minutes == 120
      and it.plan.bookings.any(
        booking => booking.start >= late.window.end and not late.plan.bookings.has(booking)
      )
  }) else panic("no such weekend was drawn")

  audit_downloads(open_with(weekend.plan), weekend.plan, 120)
}

fn findings_in(plan: Plan, order: Str) -> List<Text> {
  auditor.findings(order, library_sheet.write(plan.library), plan.week.monday)
}

fn audit_weekend(seed: Int) {
  weekend = Weekend(seed)
  (plan, late) = (weekend.plan, weekend.standby())
  order = running_order.sheet(plan, plan.week.span())
  expect findings_in(plan, order) == []

  rest = running_order.sheet(late.plan, Span { start: late.window.start, end: plan.week.length() })
  expect findings_in(plan, auditor.switched(order, rest)) == []
}

test "busy weekends and their standbys pass an audit" { audit_weekend(each(0..300)) }

test "a weekend from any seed passes an audit, and so does its standby" (seed: Int) {
  audit_weekend(seed)
}

// Licenses and age limits change on the hour, so each wish starts or ends within a second of one.
test "whatever is booked on the night that the clocks change passes an audit" {
  set_time_limit(120s)
  var plan = Weekend(each(0..20)).plan
  plan.events.clear()
  (saturday, slip) = (plan.week.span_of(:saturday).start, each(-1, 0, 1))
  for id, program in copy plan.library {
    for hours in [11, 15, 17, 18, 21, 22, 23, 24, 25] {
      start = saturday + hours * hour + slip - (if id % 2 == 0 { program.length } else { 0 })
      plan.bookings = [Booking { program: id, start }]
      expect findings_in(plan, running_order.sheet(plan, plan.week.span())) == []
    }
  }
}

test "saved bookings that break the rules never reach the screen" with test_tabs {
  var plan = series_evening()
  plan.bookings = [
    Booking { program: 9, start: at(:monday, 19), is_pinned: true },
    Booking { program: 5, start: at(:monday, 20) },
    Booking { program: 404, start: at(:monday, 20) },
  ]
  expect blocks(open_with(plan), :monday) == ["Gap", "News"]
}
