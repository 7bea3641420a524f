// What the tests of the rules and of the planning build their cases from.
import time { Date }
import ./rules/program { Library, Program }
import ./rules/timetable { Event, EventKind }
import ./rules/week { Day, Second, Span, Week, clock_on, hour, minute }

pub fn date(text: Str) -> Date { Date.parse(text) else panic("not a date") }

pub fn week_of(text: Str) -> Week { Week.containing(date(text)) else panic("not a week") }

// The clocks don't change in this week, which is from 11 to 17 January.
pub fn plain_week() -> Week { week_of("2027-01-11") }

pub fn at(day: Day, hours: Int, minutes: Int = 0) -> Second {
  plain_week().second_at(clock_on(day, hours * hour + minutes * minute))
}

pub fn lasting(start: Second, minutes: Int) -> Span {
  Span { start, end: start + minutes * minute }
}

// A program that may be shown once, at any time in 2027.
pub fn show(title: Str, minutes: Int) -> Program {
  Program {
    title,
    episode: none,
    length: minutes * minute,
    genre: :factual,
    language: :finnish,
    rating: :all_ages,
    licensed_from: date("2027-01-01"),
    licensed_until: date("2027-12-31"),
    showings_left: 1,
    is_shown_before: false,
  }
}

pub fn episode(title: Str, number: Int, minutes: Int) -> Program {
  Program { ..show(title, minutes), episode: number }
}

pub fn trailer(title: Str, seconds: Int) -> Program {
  Program { ..show(title, 1), length: seconds, genre: :trailer, showings_left: 1000 }
}

// `starts` is an hour and a minute.
pub fn event(
  title: Str,
  kind: EventKind,
  days: List<Day>,
  starts: (Int, Int) = (12, 0),
  minutes: Int = 60,
) -> Event {
  time_of_day = starts.0 * hour + starts.1 * minute
  Event { title, kind, language: :finnish, days, starts: time_of_day, length: minutes * minute }
}

// The ids count from 1.
pub fn library_of(programs: [Program]) -> Library {
  var library = Library()
  for i, program in programs { library[i + 1] = program }
  library
}
