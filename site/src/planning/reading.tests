import ./wording

expect time_of_day(" 6.05 ") == 6 * hour + 5 * minute
expect time_of_day("23:59:59") == 24 * hour - 1
expect time_of_day(each("", "20", "24:00", "20:60", "20:30:", "-1:00", "8 pm")) is none

expect running_time("95:10") == 95 * minute + 10
expect running_time("1:00:01") == hour + 1
expect running_time(each("", "45", "0:00", "1:60", "24:00:00", "99999999999999999999:00")) is none

expect date("8.3.2027") == Date.of(2027, 3, 8) and date("2027-03-08") == Date.of(2027, 3, 8)
expect date("08.03.2027") == date("8.3.2027") and date("18.3.2027") == Date.of(2027, 3, 18)
expect date(each("", "30.2.2027", "8.3.27", "3/8/2027")) is none

test "what the page writes reads back" (length: RunningTime, starts: TimeOfDay) {
  expect running_time(wording.running_time(length)) == length
  expect time_of_day(wording.time_text(starts)) == starts
}

// Each text of up to three of these parts, with any separators between them.
fn typed_texts() -> List<Text> {
  parts: List<Text> = ["", "0", "5", "00", "05", "23", "59", "90", "005", "120"]
  longer = parts.flat_map(part => [":{part}", ".{part}", ",{part}"])
  pairs = parts.flat_map(first => longer.map(rest => first + rest))
  parts + pairs + pairs.flat_map(pair => longer.map(rest => pair + rest))
}

// The ways to write these numbers that can't be taken for a decimal.
fn spellings(first: Int, rest: [Int]) -> List<Text> {
  [1, 2, 3].flat_map(width => [":", "."].map(separator => {
    ([first.zero_pad(width)] + rest.map(it => it.zero_pad(2))).join(separator)
  }))
}

fn spellings_of_length(length: Int) -> List<Text> {
  spellings(length / hour, [length % hour / minute, length % minute])
    + spellings(length / minute, [length % minute])
}

fn spellings_of_time(starts: Int) -> List<Text> {
  spellings(starts / hour, [starts % hour / minute, starts % minute])
    + if starts % minute == 0 { spellings(starts / hour, [starts % hour / minute]) } else { [] }
}

test "a text is read only as the time that it spells" {
  for text in typed_texts() {
    if running_time(text) is some(length) { expect spellings_of_length(length).has(text) }
    if time_of_day(text) is some(starts) { expect spellings_of_time(starts).has(text) }
  }
}

test "each spelling of a time is read" (length: RunningTime, starts: TimeOfDay) {
  expect spellings_of_length(length).all(text => running_time(text) == length)
  for time in [starts, starts / minute * minute] {
    expect spellings_of_time(time).all(text => time_of_day(text) == time)
  }
}
