// Which of the page's tabs is open.
import ../rules/timetable { Occurrence }

pub table Screen | label: Str {
  week           | "Week"
  order          | "Running order"
  standby        | "Standby"
  library        | "Library"
  events         | "Fixed events"
  regulars       | "Regular slots"
}

pub var screen = Screen.week

// The game that the standby screen is about, once one has been chosen.
pub var game: Occurrence? = none

pub fn open(next: Screen) { @screen = next }

pub fn open_standby(occurrence: Occurrence) {
  @game = occurrence
  @screen = :standby
}
