// Audits a running order against an exported library. It reads only those two spreadsheets and
// Helsinki's time zone, and uses none of the page's code, as an outside auditor would.
import csv
import time { Date }
import zone { LocalTime, Zone }

data Line {
  date: Text,
  starts: Text,
  ends: Text,
  length: Text,
  kind: Text,
  name: Text,
  age_limit: Text,
}

data Rights {
  title: Text,
  // A trailer has none, whatever its number.
  episode: Int?,
  length: Text,
  age_limit: Text,
  from: Text,
  until: Text,
  showings: Int,
  is_shown_before: Bool,
}

// Returns all that's wrong with the week that begins on `monday`.
pub fn findings(order: Str, library: Str, monday: Date) -> List<Text> {
  helsinki = zone.parse_posix("EET-2EEST,M3.5.0/3,M10.5.0/4") else panic("not a zone")
  rights = rights_in(library)
  var found = List<Text>(), shown = Map<Text, Int>(), now = morning_of(monday, helsinki)
  for line in lines_in(order) {
    (start, end) = (copy now, now + 1s * seconds(line.length))
    now = end
    date = helsinki.format("%Y-%m-%d", start)
    times = "{date} {reading_at(start, helsinki)} {reading_at(end, helsinki)}"
    if times != "{line.date} {line.starts} {line.ends}" or end == start {
      found.push("{line.name}: the wrong time")
    }

    if line.kind is "News" | "Live" | "Feed" | "Gap" { continue }
    own = rights.get(line.name) else {
      found.push("{line.name}: not in the library")
      continue
    }

    faults = faults_in_line(line, own, shown.get(line.name) else 0)
      + faults_on_air(own, start, end, helsinki)
      + faults_in_order(own, rights, shown)
    found.extend(faults.map(fault => "{line.name}: {fault}"))
    shown.get_or_insert(line.name, 0) += 1
  }

  next_monday = monday.plus_days(7) else panic("no such date")
  if now != morning_of(next_monday, helsinki) { found.push("not a whole week") }
  found
}

// The week as it would air, if the control room switched to a standby's sheet at its first line.
pub fn switched(order: Str, standby: Str) -> Text {
  first = lines_in(standby).first() else panic("the standby has no lines")
  cut = lines_in(order)
      .find_where(it => (it.date, it.starts, it.name) == (first.date, first.starts, first.name))
    else panic("the standby doesn't start from the week")
  (order.lines()[..cut + 1] + standby.lines()[1..]).join("\n")
}

// A time that the clock also showed an hour before has a B, so that it stands for just one moment.
fn reading_at(moment: Moment, helsinki: Zone) -> Text {
  reading = helsinki.format("%H:%M:%S", moment)
  if helsinki.format("%H:%M:%S", moment - 1h) == reading { "{reading} B" } else { reading }
}

fn faults_in_line(line: Line, own: Rights, times_shown: Int) -> List<Text> {
  var faults = List<Text>()
  kind = if own.is_shown_before or times_shown > 0 { "Rerun" } else { "First showing" }
  if line.length != own.length { faults.push("not in full") }
  if line.age_limit != own.age_limit or (line.kind != kind and line.kind != "Trailer") {
    faults.push("mislabeled")
  }

  if times_shown >= own.showings { faults.push("too many showings") }
  faults
}

// A date or an hour can change only on the hour, so these moments stand for every second.
fn faults_on_air(own: Rights, start: Moment, end: Moment, helsinki: Zone) -> List<Text> {
  var moments: List<Moment> = [start]
  for hour in start.ms() / 3_600_000 + 1..end.ms().ceil_div(3_600_000) {
    moments.push(Moment.checked_from_ms(hour * 3_600_000) else panic("no such moment"))
  }

  var faults = List<Text>()
  if moments.any(it => not (own.from <= helsinki.format("%Y-%m-%d", it) <= own.until)) {
    faults.push("outside its license")
  }

  if moments.any(it => "06:00" <= helsinki.format("%H:%M", it) < earliest(own.age_limit)) {
    faults.push("too early")
  }

  faults
}

table earliest(age_limit: Str) -> Str {
  "S" or "7" => "06:00"
  "12"       => "17:00"
  "16"       => "21:00"
  else       => "23:00"
}

fn faults_in_order(own: Rights, rights: Map<Text, Rights>, shown: Map<Text, Int>) -> List<Text> {
  if own.is_shown_before { return [] }
  ours = own.episode else return []
  is_out_of_order = rights.any((name, other) => {
    theirs = other.episode else return false
    other.title == own.title
      and if other.is_shown_before { theirs > ours } else { theirs < ours and not shown.has(name) }
  })

  if is_out_of_order { ["out of order"] } else { [] }
}

fn morning_of(date: Date, helsinki: Zone) -> Moment {
  six = time.TimeOfDay.of(6, 0, 0) else panic("not a time")
  :unique(moment) = helsinki.to_moment(LocalTime { date, time: six }) else panic("06:00 comes once")
  moment
}

fn lines_in(order: Str) -> List<Line> {
  csv.rows(order, ',')[1..].map(row => {
    [date, starts, ends, length, kind, name, _, age_limit] = row else panic("not a line")
    Line { date, starts, ends, length, kind, name, age_limit }
  })
}

// By each program's name in a running order.
fn rights_in(library: Str) -> Map<Text, Rights> {
  Map.of(csv.rows(library, ',')[1..], row => {
    [title, episode, length, genre, _, age_limit, from, until, showings, shown_before] =
      row else panic("not a library row")
    name = if episode.is_empty() { title } else { "{title}, ep. {episode}" }
    (
      name,
      Rights {
        title,
        episode: if genre == "Trailer" { none } else { episode.to_int() },
        length,
        age_limit,
        from,
        until,
        showings: showings.to_int() else panic("not a number"),
        is_shown_before: shown_before == "yes",
      },
    )
  })
}

fn seconds(text: Str) -> Int {
  var total = 0
  for part in text.split(':') {
    total = total * 60 + (part.to_int() else panic("not a time"))
  }

  total
}

const good_library = """
  Title,Episode,Length,Genre,Language,Age limit,Licensed from,Licensed until,Showings left,Shown before
  Routa,2,6:00:00,Drama,Finnish,16,2027-10-30,2027-10-31,1,no
  Routa,1,2:00:00,Drama,Finnish,S,2027-10-30,2027-10-31,2,no
  """

// The clocks go back during the second episode, which is over just in time.
const good_order = """
  Date,Starts,Ends,Length,Kind,Title,Language,Age limit
  2027-10-25,06:00:00,23:00:00,137:00:00,Gap,Gap,,
  2027-10-30,23:00:00,01:00:00,2:00:00,First showing,"Routa, ep. 1",Finnish,S
  2027-10-31,01:00:00,06:00:00,6:00:00,First showing,"Routa, ep. 2",Finnish,16
  2027-10-31,06:00:00,08:00:00,2:00:00,Rerun,"Routa, ep. 1",Finnish,S
  2027-10-31,08:00:00,06:00:00,22:00:00,Gap,Gap,,
  """

// Makes the same change to both sheets.
fn findings_with(right: Str, wrong: Str) -> List<Text> {
  monday = Date { year: 2027, month: 10, day: 25 }
  findings(good_order.replace(right, wrong), good_library.replace(right, wrong), monday)
}

test "the auditor notices each kind of fault, also in a program's last second" {
  expect findings_with("nothing", "") == []
  expect findings_with("22:00:00", "21:00:00") == ["Gap: the wrong time", "not a whole week"]
  expect findings_with("2027-10-31,01", "2027-10-30,01") == ["Routa, ep. 2: the wrong time"]
  expect findings_with("6:00:00,Drama", "6:00:01,Drama") == ["Routa, ep. 2: not in full"]
  expect findings_with("Rerun", "First showing") == ["Routa, ep. 1: mislabeled"]
  expect findings_with("Routa,2", "Routa,3") == ["Routa, ep. 2: not in the library"]
  expect findings_with("2,no", "1,no") == ["Routa, ep. 1: too many showings"]
  expect findings_with("10-31,2,no", "10-30,2,no")
    == List.filled(2, "Routa, ep. 1: outside its license")
  expect findings_with(",S", ",18") == ["Routa, ep. 1: too early"]
  expect findings_with(",6:00:00,", ",6:00:01,").has("Routa, ep. 2: too early")
  expect findings_with("1,no", "1,yes").has("Routa, ep. 1: out of order")
  expect findings_with("First showing,\"Routa, ep. 1", "News,\"Routa, ep. 1")
    .has("Routa, ep. 2: out of order")
}
