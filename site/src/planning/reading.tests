import ./wording

expect time_of_day(" 6.05 ") == 6 * hour + 5 * minute
expect time_of_day("23:59:59") == 24 * hour - 1
expect time_of_day(each("", "20", "24:00", "20:60", "20:30:", "-1:00", "8 pm")) is none

expect running_time("95:10") == 95 * minute + 10
expect running_time("1:00:01") == hour + 1
expect running_time(each("", "45", "0:00", "1:60", "24:00:00", "99999999999999999999:00")) is none

expect date("8.3.2027") == Date.of(2027, 3, 8) and date("2027-03-08") == Date.of(2027, 3, 8)
expect date(each("", "30.2.2027", "8.3.27", "3/8/2027")) is none

test "what the page writes reads back" (length: RunningTime, starts: TimeOfDay) {
  expect running_time(wording.running_time(length)) == length
  expect time_of_day(wording.time_text(starts)) == starts
}
