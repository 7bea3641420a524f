// Reads times, lengths and dates as people type them. Finns write 20.30 and 8.3.2027.
import time { Date }
import ../rules/program { RunningTime }
import ../rules/timetable { TimeOfDay }
import ../rules/week { hour, minute }

// What's wrong with an entry, as a sentence for whoever made it.
pub data Mistake { message: Text }

pub fn Mistake.new(message: Str) -> Mistake { Mistake { message } }

// Reads "20:30" or "20:30:15".
pub fn time_of_day(text: Str) -> TimeOfDay? {
  match try clock_numbers_in(text) {
    [hours, minutes] => TimeOfDay.of(try seconds_in(hours, minutes, 0))
    [hours, minutes, seconds] => TimeOfDay.of(try seconds_in(hours, minutes, seconds))
    else => none
  }
}

// Reads "28:30" or "1:28:30". A bare number isn't read, since it could be minutes or seconds.
pub fn running_time(text: Str) -> RunningTime? {
  match try clock_numbers_in(text) {
    [minutes, seconds] => RunningTime.of(try seconds_in(minutes / 60, minutes % 60, seconds))
    [hours, minutes, seconds] => RunningTime.of(try seconds_in(hours, minutes, seconds))
    else => none
  }
}

// Reads "2027-03-08" or "8.3.2027".
pub fn date(text: Str) -> Date? {
  if Date.parse(text.trim()) is some(date) { return date }
  [day, month, year] = try numbers_in(text) else return none
  if year < 1000 { none } else { Date.of(year, month, day) }
}

fn seconds_in(hours: Int, minutes: Int, seconds: Int) -> Int? {
  if minutes >= 60 or seconds >= 60 { none } else { hours * hour + minutes * minute + seconds }
}

// A text such as "28.5" or "0:30.5" may well be meant as a decimal, so each part after the first
// has to have two digits, and the separators have to be alike.
fn clock_numbers_in(text: Str) -> List<Int>? {
  separator: u8 = if text.has(':') { ':' } else { '.' }
  parts = text.trim().split(separator).list()
  if parts.any(part => part.has('.')) or parts[1..].any(part => part.size != 2) { return none }
  numbers_in(text)
}

fn numbers_in(text: Str) -> List<Int>? {
  var numbers = List<Int>()
  for part in text.trim().replace(".", ":").split(':') {
    if part.size > 4 { return none }
    numbers.push(try part.parse_digits(10))
  }

  numbers
}
