// A program in the library, and when its license and its age rating let it be on the air.
import time { Date }
import ./week { Second, Span, Week, hour, opening_hour, whole_day }

pub table Language | label: Str {
  finnish          | "Finnish"
  swedish          | "Swedish"
  sami             | "Sámi"
  other            | "Other"
}

// Finland's age limits, and the hours at which its broadcasters have agreed to start showing them.
pub table Rating | label: Str | earliest_hour: Int {
  all_ages       | "S"        | 6
  seven          | "7"        | 6
  twelve         | "12"       | 17
  sixteen        | "16"       | 21
  eighteen       | "18"       | 23
}

// A trailer is held to the same rules as any other program, but only goes in the breaks.
pub table Genre | label: Str {
  children      | "Children"
  lifestyle     | "Lifestyle"
  factual       | "Factual"
  culture       | "Culture"
  drama         | "Drama"
  film          | "Film"
  trailer       | "Trailer"
}

pub type RunningTime = Int where 1 <= it < whole_day
pub type EpisodeNumber = Int where it >= 1
pub type Showings = Int where it >= 0

// Programs that have the same title and an episode number each make up a series, trailers apart.
pub data Program {
  title: Text,
  episode: EpisodeNumber?,
  length: RunningTime,
  genre: Genre,
  language: Language,
  rating: Rating,
  licensed_from: Date,
  licensed_until: Date,
  // These two are as they stood when the week began.
  showings_left: Showings,
  is_shown_before: Bool,
}

// The programs, by their ids.
pub type Library = Map<Int, Program>

pub fn Program.name(self) -> Text {
  if @episode is some(number) { "{@title}, ep. {number}" } else { @title }
}

pub fn Program.is_trailer(self) -> Bool { @genre == :trailer }

// A trailer's number only tells it apart.
pub fn Program.is_episode(self) -> Bool { @episode is not none and not @is_trailer() }

// Whether this is an earlier episode of the series that `other` belongs to.
pub fn Program.precedes(self, other: Program) -> Bool {
  @episode is some(mine)
    and other.episode is some(theirs)
    and mine < theirs
    and @is_episode()
    and other.is_episode()
    and @title == other.title
}

// A license runs from the midnight that begins its first date to the one that ends its last.
pub spec fn is_licensed_at(program: Program, week: Week, second: Second) -> Bool {
  program.licensed_from.day_number()
    <= week.date_number_at(second)
    <= program.licensed_until.day_number()
}

// This spells the hours out, so that a slip in the table of ratings can't get past the proof.
pub spec fn suits_children_at(program: Program, week: Week, second: Second) -> Bool {
  hour_of_day = week.time_at(second) / 3600
  hour_of_day < 6 or match program.rating {
    :all_ages | :seven => true
    :twelve => hour_of_day >= 17
    :sixteen => hour_of_day >= 21
    :eighteen => hour_of_day >= 23
  }
}

pub fn Program.is_licensed_for(self, week: Week, span: Span) -> Bool {
  require span.start < span.end
  claim result == every second in span.start..span.end { is_licensed_at(self, week, second) }

  @licensed_from.day_number() <= week.date_number_at(span.start)
    and week.date_number_at(span.end - 1) <= @licensed_until.day_number()
}

// A program that has an earliest hour must also be over by 06:00, when children are up again.
pub fn Program.is_late_enough_for(self, week: Week, span: Span) -> Bool {
  require span.start < span.end <= week.length()
  claim result == every second in span.start..span.end { suits_children_at(self, week, second) }

  if @rating.earliest_hour == opening_hour { return true }
  clock = week.clock_at(span.start)
  if clock % whole_day < (@rating.earliest_hour - opening_hour) * hour { return false }

  morning = week.second_at((clock / whole_day + 1) * whole_day)
  span.end <= morning
}
