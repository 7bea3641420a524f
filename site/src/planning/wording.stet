// Times and lengths as a scheduler writes them, which is by the 24-hour clock in any language.
import time { Date }
import ../rules/program { Program, Rating }
import ../rules/timetable { Event }
import ../rules/week { Day, Second, Span, Week, hour, minute, opening_hour, whole_day }

// Gives "20:30:05" for a number of seconds since midnight.
pub fn exact_time(time_of_day: Int) -> Text {
  "{short_time(time_of_day)}:{(time_of_day % minute).zero_pad(2)}"
}

pub fn short_time(time_of_day: Int) -> Text {
  "{(time_of_day / hour).zero_pad(2)}:{(time_of_day % hour / minute).zero_pad(2)}"
}

// Leaves out the seconds when there are none.
pub fn time_text(time_of_day: Int) -> Text {
  if time_of_day % minute == 0 { short_time(time_of_day) } else { exact_time(time_of_day) }
}

// Gives "Sat 03:30".
pub fn short_day_and_time(week: Week, second: Second) -> Text {
  "{week.day_at(second).short} {time_text(week.time_at(second))}"
}

pub fn from_and_to(week: Week, span: Span) -> Text {
  "{time_text(week.time_at(span.start))}–{time_text(week.time_at(span.end))}"
}

// Puts a B after the words for a time, if that's in the second 03:00 to 03:59.
pub fn marked(words: Str, week: Week, second: Second) -> Text {
  if week.is_repeat(second) { "{words} B" } else { words }
}

pub fn marked_time(week: Week, second: Second) -> Text {
  marked(time_text(week.time_at(second)), week, second)
}

// Gives "Sat 03:30 B".
pub fn marked_short_day_and_time(week: Week, second: Second) -> Text {
  marked(short_day_and_time(week, second), week, second)
}

// Gives "Saturday at 03:30 B".
pub fn marked_full_day_at_time(week: Week, second: Second) -> Text {
  "{week.day_at(second).label} at {marked_time(week, second)}"
}

pub fn marked_exact_time(week: Week, second: Second) -> Text {
  marked(exact_time(week.time_at(second)), week, second)
}

pub fn marked_from_and_to(week: Week, span: Span) -> Text {
  "{marked_time(week, span.start)}–{marked_time(week, span.end)}"
}

pub fn entered_hours(event: Event) -> Text {
  "{time_text(event.starts)}–{time_text((event.starts + event.length) % whole_day)}"
}

// Gives "28:30" or "1:28:30".
pub fn running_time(seconds: Int) -> Text {
  if seconds >= hour { return hours_minutes_seconds(seconds) }
  "{seconds / minute}:{(seconds % minute).zero_pad(2)}"
}

pub fn hours_minutes_seconds(seconds: Int) -> Text {
  "{seconds / hour}:{(seconds % hour / minute).zero_pad(2)}:{(seconds % minute).zero_pad(2)}"
}

// Gives "2 h 5 min" or "40 s". It never rounds, so that a second that's missing still shows.
pub fn amount(seconds: Int) -> Text {
  parts = [(seconds / hour, "h"), (seconds % hour / minute, "min"), (seconds % minute, "s")]
  words = parts.filter(((count, _)) => count > 0).map(((count, unit)) => "{count} {unit}")
  if words.is_empty() { "0 s" } else { words.join(" ") }
}

pub fn day_and_month(date: Date) -> Text {
  "{date.day} {time.month_names[date.month - 1].first_bytes(3)}"
}

pub fn full_date(date: Date) -> Text { "{day_and_month(date)} {date.year}" }

pub fn license(program: Program) -> Text {
  "{full_date(program.licensed_from)} – {full_date(program.licensed_until)}"
}

pub fn allowed_hours(rating: Rating) -> Text {
  if rating.earliest_hour == opening_hour { return "any time" }
  "{short_time(rating.earliest_hour * hour)}–{short_time(opening_hour * hour)}"
}

pub fn day_list(days: [Day]) -> Text {
  if days == Day.all { return "Every day" }
  if days == Day.all[..5] { "Mon–Fri" } else { days.map(day => day.short).join(", ") }
}

pub fn week_name(week: Week) -> Text {
  (_, number) = week.monday.iso_week()
  "Week {number} · {day_and_month(week.monday)} – {full_date(week.date_of(:sunday))}"
}

expect exact_time(20 * hour + 30 * minute + 5) == "20:30:05"
expect [time_text(60), time_text(61)] == ["00:01", "00:01:01"]
expect [7, 3599, 3600].map(running_time) == ["0:07", "59:59", "1:00:00"]
expect [0, 40, 7500, 3601].map(amount) == ["0 s", "40 s", "2 h 5 min", "1 h 1 s"]
expect full_date(Date { year: 2027, month: 3, day: 8 }) == "8 Mar 2027"
