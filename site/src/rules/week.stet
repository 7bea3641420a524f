// The broadcast week, which runs from 06:00 on Monday to 06:00 on the next, in Finnish time.
//
// A "second" counts the real seconds since the week began, and everything is scheduled in those. A
// "clock" reading counts from the same start, but as the studio's clock shows it. The two differ
// only after the clocks have changed, on a Sunday in March or October.
import time { Date }

pub const minute = 60
pub const hour = 60 * minute
pub const whole_day = 24 * hour

// The hour at which one broadcast day ends and the next begins.
pub const opening_hour = 6

pub table Day | label: Str  | short: Str {
  monday      | "Monday"    | "Mon"
  tuesday     | "Tuesday"   | "Tue"
  wednesday   | "Wednesday" | "Wed"
  thursday    | "Thursday"  | "Thu"
  friday      | "Friday"    | "Fri"
  saturday    | "Saturday"  | "Sat"
  sunday      | "Sunday"    | "Sun"
}

// The longest week is the one in which the clocks go back.
pub type Second = Int where 0 <= it <= 7 * whole_day + hour

// The seconds from `start` up to `end`, which isn't one of them.
pub data Span { start: Second, end: Second }

pub fn Span.length(self) -> Int { @end - @start }
pub fn Span.has(self, second: Int) -> Bool { @start <= second < @end }
pub fn Span.overlaps(self, other: Span) -> Bool { @start < other.end and other.start < @end }

// The part of this span that's inside the other, which may be empty.
pub fn Span.within(self, other: Span) -> Span {
  start = max(@start, other.start)
  Span { start, end: max(start, min(@end, other.end)) }
}

pub data Week { monday: Date } where is_plannable(monday)

fn is_plannable(monday: Date) -> Bool { monday.weekday() == 1 and 2000 <= monday.year <= 2999 }

// Returns none for a year that's surely a typing mistake.
pub fn Week.containing(date: Date) -> Week? {
  monday = try date.plus_days(1 - date.weekday())
  if is_plannable(monday) { Week { monday } } else { none }
}

pub fn Week.next(self) -> Week? { Week.containing(try @monday.plus_days(7)) }

// The calendar date on which a broadcast day begins.
pub fn Week.date_of(self, day: Day) -> Date {
  @monday.plus_days(Int(day)) else panic("a week is far from the calendar's end")
}

// How far the clocks jump in this week. They do so on the last Sunday of March and of October.
pub fn Week.clock_shift(self) -> Int {
  match (@monday.month, @monday.day) {
    (3, 19..=25) => hour
    (10, 19..=25) => -hour
    else => 0
  }
}

// The clocks go forward at 03:00 on Sunday, and back at 04:00.
fn Week.shift_second(self) -> Int {
  hour_of_change = if @clock_shift() > 0 { 3 } else { 4 }
  6 * whole_day + (hour_of_change - opening_hour) * hour
}

pub fn Week.length(self) -> Second { 7 * whole_day - @clock_shift() }

pub fn Week.span(self) -> Span { Span { start: 0, end: @length() } }

pub fn Week.clock_at(self, second: Second) -> Int {
  if second < @shift_second() { second } else { second + @clock_shift() }
}

// Whether this is a reading from 03:00 up to 04:00 on the night that the clocks go forward.
pub spec fn Week.skips(self, clock: Int) -> Bool {
  @clock_shift() > 0 and 141 * hour <= clock < 142 * hour
}

// Whether this is in the second 03:00 to 03:59, on the night that the clocks go back.
pub fn Week.is_repeat(self, second: Second) -> Bool {
  claim result == any earlier in 0..second { @clock_at(earlier) == @clock_at(second) }

  is_repeat = @clock_shift() < 0 and @shift_second() <= second < @shift_second() + hour
  prove if is_repeat { @clock_at(second - hour) == @clock_at(second) }
  is_repeat
}

// A reading that the clocks skip stands for the moment when they jump, and one that comes twice
// for its first time. A reading outside the week stands for the week's nearest end.
pub fn Week.second_at(self, clock: Int) -> Second {
  claim result <= @length()
  claim if 0 <= clock <= 7 * whole_day and not @skips(clock) { @clock_at(result) == clock }

  reading = clock.clamp(0, 7 * whole_day)
  if reading < @shift_second() { reading } else { max(@shift_second(), reading - @clock_shift()) }
}

pub fn Week.span_of(self, day: Day) -> Span {
  opening = Int(day) * whole_day
  Span { start: @second_at(opening), end: @second_at(opening + whole_day) }
}

// The broadcast day, so the small hours belong to the evening before.
pub fn Week.day_at(self, second: Second) -> Day { Day.all[min(@clock_at(second) / whole_day, 6)] }

// The seconds since midnight.
pub fn Week.time_at(self, second: Second) -> Int {
  (@clock_at(second) + opening_hour * hour) % whole_day
}

// The calendar date as a `Date.day_number`, so the small hours belong to the morning after.
pub fn Week.date_number_at(self, second: Second) -> Int {
  @monday.day_number() + (@clock_at(second) + opening_hour * hour) / whole_day
}

// The clock reading for a time of a broadcast day, which is given in seconds since midnight.
pub fn clock_on(day: Day, time_of_day: Int) -> Int {
  Int(day) * whole_day + (time_of_day - opening_hour * hour).floor_mod(whole_day)
}
