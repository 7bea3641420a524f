// Audits the running order that the page hands out against the library that it exports. It reads
// only those two spreadsheets, and uses none of the page's code, as an outside auditor would.
import csv
import test_tabs { open_tab }
import ./fixtures { at }
import ./page_fixtures { blocks, downloaded_lines, open_with, series_evening }
import ./rules/slots { Booking }

with test_tabs

fn rows_of(lines: [Text]) -> List<List<Text>> { csv.rows(lines[1..].join("\n"), ',') }

fn seconds(text: Str) -> Int {
  var total = 0
  for part in text.split(':') {
    total = total * 60 + (part.to_int() else panic("not a time"))
  }

  total
}

table earliest(age_limit: Str) -> Str {
  "12" => "17:00:00"
  "16" => "21:00:00"
  "18" => "23:00:00"
  else => "06:00:00"
}

fn audit(order: [List<Text>], library: [List<Text>]) {
  expect order.sum(line => seconds(line[3])) == 168 * 3600
  for i, line in order {
    expect line[1] == if i == 0 { "06:00:00" } else { order[i - 1][2] }
    expect (seconds(line[1]) + seconds(line[3])) % 86_400 == seconds(line[2])
  }

  var last_premiere = Map<Text, Int>()
  for row in library {
    [title, episode, length, _, _, age_limit, from, until, showings, shown_before] =
      row else panic("not a library row")
    name = if episode.is_empty() { title } else { "{title}, ep. {episode}" }
    lines = order.filter(line => line[5] == name)
    expect lines.size <= (showings.to_int() else 0)
    for line in lines {
      expect line[3] == length and from <= line[0] <= until
      expect line[1] >= earliest(age_limit) or line[1] < "06:00:00"
    }

    // The sample lists each series in order.
    if shown_before == "no" and not episode.is_empty() {
      premiere = order.find_where(line => line[5] == name) else order.size
      expect premiere >= (last_premiere.get(title) else 0)
      last_premiere[title] = premiere
    }
  }
}

test "the sample's week passes an audit, after a fill and after a standby" {
  set_time_limit(120s)
  tab = open_tab("/")
  tab.click("Library")
  tab.click("Export CSV")
  library = rows_of(downloaded_lines(tab))
  tab.click("Week")
  tab.click("Fill the gaps")
  if each(false, true) {
    tab.click("Standby")
    tab.type("Overrun in minutes", "110")
    tab.click("It ran long: put on air")
  }

  expect tab.is_visible("Every second is filled")
  tab.click("Running order")
  tab.click("Download the week")
  audit(rows_of(downloaded_lines(tab)), library)
}

test "saved bookings that break the rules never reach the screen" {
  var plan = series_evening()
  plan.bookings = [
    Booking { program: 9, start: at(:monday, 19), is_pinned: true },
    Booking { program: 5, start: at(:monday, 20) },
    Booking { program: 404, start: at(:monday, 20) },
  ]
  expect blocks(open_with(plan), :monday) == ["Gap", "News"]
}
