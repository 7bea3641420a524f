import ../fixtures { at, event, show, trailer }
import ../plan_fixtures { saturday_game, saturday_overrun }
import ../rules/slots { Booking }
import ./plan { Plan }
import ./weekends { Weekend, with_regular_slots }

fn changes(weekend: Weekend) -> List<Difference> {
  between(weekend.plan.entries(), weekend.standby().plan.entries(), weekend.plan.week)
}

fn in_words(plan: Plan, minutes: Int) -> List<Text> {
  overrun = saturday_overrun(minutes)
  changes(Weekend { plan, overrun }).map(it => "{it.verb.label} {it.name}: {it.detail}")
}

// The game ends at 20:00, and only the hour after it is open.
fn saturday() -> Plan {
  var plan = saturday_game()
  plan.add_event(event("Night", :feed, [:saturday], starts: (21, 0), minutes: 9 * 60))
  plan
}

test "a pinned trailer is listed, unlike the filler's" {
  var plan = saturday()
  for i, title in ["Appeal", "Ident"] {
    plan.add_program(trailer(title, 60))
    start = at(:saturday, 20, minutes: i)
    plan.bookings.push(Booking { program: plan.last_id, start, is_pinned: title == "Appeal" })
  }

  expect in_words(plan, 70) == [
    "Longer Game: 18:00–20:00 → 18:00–21:10",
    "Dropped Appeal (pinned): was Sat 20:00",
    "Shorter Night: 21:00–06:00 → 21:10–06:00",
  ]
}

test "of two showings, it's the pinned one that's said to have moved" {
  var plan = saturday()
  plan.add_program(show("Sketch", 10))
  plan.library[3].showings_left = 2
  plan.bookings = [
    Booking { program: 3, start: at(:saturday, 20) },
    Booking { program: 3, start: at(:saturday, 20, minutes: 30), is_pinned: true },
  ]
  expect in_words(plan, 50)[1..]
    == ["Dropped Sketch: was Sat 20:00", "Moved Sketch (pinned): Sat 20:30 → Sat 20:50"]
}

data Row { name: Text, span: Span }

// All that's on the air, apart from the filler's trailers.
fn rows_of(plan: Plan) -> List<Row> {
  var rows = List<Row>()
  for slot in plan.schedule().slots {
    name = match slot.content {
      :gap => continue
      :event(occurrence) => plan.events[occurrence.event].title
      :program(id, true) => "{plan.library[id].name()} (pinned)"
      :program(id, false) if plan.library[id].is_trailer() => continue
      :program(id, false) => plan.library[id].name()
    }

    rows.push(Row { name, span: slot.span })
  }

  rows
}

// Whether a line says that what was at one time is now at the other.
fn tells_of(line: Difference, was: Span, now: Span, week: Week) -> Bool {
  starts = "{when_it_is(week, was.start)} → {when_it_is(week, now.start)}"
  spans = "{from_and_to(week, was)} → {from_and_to(week, now)}"
  match line.verb {
    :moved => now.length() == was.length() and now != was and line.detail == starts
    :longer => now.length() > was.length() and line.detail == spans
    :shorter => now.length() < was.length() and line.detail == spans
    :dropped | :added => false
  }
}

// A time has a B if the clock showed the same an hour before.
fn mark(week: Week, second: Second) -> Str {
  if second >= 3600 and week.clock_at(second - 3600) == week.clock_at(second) { " B" } else { "" }
}

fn when_it_is(week: Week, second: Second) -> Text {
  "{wording.short_day_and_time(week, second)}{mark(week, second)}"
}

fn from_and_to(week: Week, span: Span) -> Text {
  [span.start, span.end]
    .map(it => "{wording.time_text(week.time_at(it))}{mark(week, it)}")
    .join("–")
}

// Each line has to cross off a row that has gone, one that has come, or both, and leave none.
fn check_lines(weekend: Weekend) {
  (week, lines) = (weekend.plan.week, changes(weekend))
  (before, after) = (rows_of(weekend.plan), rows_of(weekend.standby().plan))
  var gone = before.filter(row => not after.has(row))
  var come = after.filter(row => not before.has(row))
  for line in lines {
    time = when_it_is(week, line.when)
    if line.verb == :added {
      expect line.detail == time
      _ = cross_off(edit come, line.name, span => span.start == line.when)
      continue
    }

    was = cross_off(edit gone, line.name, span => span.start == line.when)
    if line.verb == :dropped {
      expect line.detail == "was {time}"
    } else {
      _ = cross_off(edit come, line.name, now => tells_of(line, was, now, week))
    }
  }

  expect gone == [] and come == []
  expect lines.map(line => line.when) == lines.map(line => line.when).sorted()
}

fn cross_off(edit rows: List<Row>, name: Str, is_meant: fn(Span) -> Bool) -> Span {
  position = rows.find_where(row => row.name == name and is_meant(row.span))
  rows.remove(position else panic("a line tells of something that didn't happen")).span
}

test "What changes tells of all that a standby changes, and of nothing else" {
  check_lines(Weekend(each(0..1000)))
}

test "What changes is complete and true on a weekend from any seed" (seed: Int) {
  check_lines(Weekend(seed))
}

test "What changes is complete and true in a week with regular slots" {
  check_lines(with_regular_slots(each(0..400), :tuesday))
}
