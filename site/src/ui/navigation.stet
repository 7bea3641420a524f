// Which of the page's tabs is open.

pub table Screen | label: Str {
  week           | "Week"
  library        | "Library"
  events         | "Fixed events"
}

pub var screen = Screen.week

pub fn open(next: Screen) { @screen = next }
