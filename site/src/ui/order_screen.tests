import test_tabs { css }
import ../fixtures { at, event, week_of }
import ../page_fixtures { downloaded_lines, open_with, series_evening }
import ../planning/plan { Plan }
import ../rules/slots { Booking }

with test_tabs

test "a day's running order has every second, with its trailers and gaps" {
  var plan = series_evening()
  plan.bookings.push(Booking { program: 7, start: at(:monday, 19, minutes: 50) })
  tab = open_with(plan)
  tab.click("Running order")
  rows = tab.texts(css("tbody td")).chunks(7).map(cells => cells.join("|"))
  expect rows == [
    "06:00:00|Daytime|Feed|Other||13:00:00|19:00:00",
    "19:00:00|Routa, ep. 1|First showing|Finnish|12|0:50:00|19:50:00",
    "19:50:00|Ident|Trailer||S|0:00:30|19:50:30",
    "19:50:30|Gap|Gap|||0:09:30|20:00:00",
    "20:00:00|Routa, ep. 2|First showing|Finnish|12|0:50:00|20:50:00",
    "20:50:00|Gap|Gap|||0:10:00|21:00:00",
    "21:00:00|News|News|Finnish||1:00:00|22:00:00",
    "22:00:00|Night|Feed|Other||8:00:00|06:00:00",
  ]

  tab.click("Sun")
  expect tab.is_visible("Sunday 17 Jan 2027")
  expect tab.texts(css("[data-kind]")) == ["Daytime", "Relay", "Night"]
}

test "the download has calendar dates, and true lengths when the clocks go back" {
  var plan = Plan { week: week_of("2027-10-25") }
  plan.add_event(event("=Night, long", :feed, [:saturday], starts: (1, 0), minutes: 300))
  tab = open_with(plan)
  expect tab.is_visible("25 h")
  tab.click("Running order")
  tab.click("Download the week")
  expect downloaded_lines(tab).map(line => line.replace("\"", "")) == [
    "Date,Starts,Ends,Length,Kind,Title,Language,Age limit",
    "2027-10-25,06:00:00,01:00:00,139:00:00,Gap,Gap,,",
    "2027-10-31,01:00:00,06:00:00,6:00:00,Feed,'=Night, long,Finnish,",
    "2027-10-31,06:00:00,06:00:00,24:00:00,Gap,Gap,,",
  ]
}
