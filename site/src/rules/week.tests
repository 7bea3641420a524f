import zone
import ../fixtures { week_of }

expect week_of("2027-01-17").monday == week_of("2027-01-11").monday
expect "{week_of("2027-12-29").next()?.monday else panic("no next week")}" == "2028-01-03"
expect Week.containing(Date { year: 27, month: 1, day: 11 }) is none

expect week_of("2027-01-11").length() == 168 * hour
expect week_of("2027-03-22").length() == 167 * hour
expect week_of("2027-10-25").length() == 169 * hour
expect week_of("2027-10-25").span_of(:saturday).length() == 25 * hour

test "the small hours belong to the evening before, but have the next date" {
  week = week_of("2027-01-11")
  second = week.second_at(clock_on(:tuesday, 1 * hour))
  expect second == 43 * hour
  expect week.day_at(second) == :tuesday
  expect "{Date.from_day_number(week.date_number_at(second))}" == "2027-01-13"
}

test "a time that the clocks skip or repeat has one meaning" {
  half_past_three = clock_on(:saturday, 3 * hour + 30 * minute)
  expect week_of("2027-03-22").second_at(half_past_three) == 141 * hour
  expect week_of("2027-10-25").second_at(half_past_three) == 141 * hour + 30 * minute
}

test "dates and times agree with Helsinki's time zone for ten years" {
  helsinki = zone.parse_posix("EET-2EEST,M3.5.0/3,M10.5.0/4") else panic("not a zone")
  six = time.TimeOfDay.of(6, 0, 0) else panic("not a time")
  var week = week_of("2026-01-05")
  for _ in 0..520 {
    opening = zone.LocalTime { date: week.monday, time: six }
    :unique(began) = helsinki.to_moment(opening) else panic("06:00 comes once")
    for second in [
      0,
      18 * hour,
      141 * hour - 1,
      141 * hour,
      142 * hour - 1,
      142 * hour,
      week.length(),
    ] {
      local = helsinki.to_local(began + 1s * second)
      expect week.time_at(second) * 1000 == local.time.ms_since_midnight()
      expect week.date_number_at(second) == local.date.day_number()
    }

    week = week.next() else panic("no next week")
  }
}
