// The fixed events that the rest of the week is built around.
import ./program { Language, RunningTime }
import ./week { Day, Span, Week, clock_on, minute, whole_day }

// A feed is a block that runs by itself, such as the night's rolling headlines.
pub table EventKind | label: Str {
  news              | "News"
  live              | "Live"
  feed              | "Feed"
}

pub type TimeOfDay = Int where 0 <= it < whole_day

// An event is fixed by the clock, so a night feed still ends at 06:00 when the clocks change.
pub data Event {
  title: Text,
  kind: EventKind,
  language: Language,
  days: List<Day>,
  starts: TimeOfDay,
  length: RunningTime,
}

// The events, by their ids.
pub type Events = Map<Int, Event>

// An event on one of its days.
pub data Occurrence { event: Int, day: Day }

pub type ExtraMinutes = Int where 1 <= it <= 24 * 60
pub data Overrun { occurrence: Occurrence, minutes: ExtraMinutes }

pub data Airing { occurrence: Occurrence, span: Span }

pub fn Event.span_on(self, week: Week, day: Day) -> Span {
  start = clock_on(day, @starts)
  Span { start: week.second_at(start), end: week.second_at(start + @length) }
}

// The first day on which this event would be on the air at the same time as the other. It goes by
// the clock, so that the answer holds for every week.
pub fn Event.clash_with(self, other: Event) -> Day? {
  @days.first_where(day => {
    mine = clock_on(day, @starts)
    other.days.any(other_day => {
      theirs = clock_on(other_day, other.starts)
      mine < theirs + other.length and theirs < mine + @length
    })
  })
}

pub fn Event.runs_past_the_week(self) -> Bool {
  @days.any(day => clock_on(day, @starts) + @length > 7 * whole_day)
}

// When each event really is on the air, in order.
pub type Timetable { pub readonly week: Week, pub readonly airings: List<Airing> }
  claim every airing in @airings { airing.span.start < airing.span.end <= @week.length() }
  claim every i in 1..@airings.size { @airings[i - 1].span.end <= @airings[i].span.start }

// After an overrun, a bulletin waits and is then read in full. Anything else goes on without us,
// so it's joined late, or missed.
pub fn Timetable.new(week: Week, events: Events, overruns: [Overrun]) -> Timetable {
  claim result.week == week

  var airings = List<Airing>()
  for (kind, wanted) in wanted_airings(week, events, overruns) {
    start = max(wanted.span.start, airings.last()?.span.end else 0)
    delay = if kind == :news { start - wanted.span.start } else { 0 }
    end = min(wanted.span.end + delay, week.length())
    if start < end { airings.push(Airing { ..wanted, span: Span { start, end } }) }
  }

  Timetable { week, airings }
}

pub fn Timetable.span_of(self, occurrence: Occurrence) -> Span? {
  @airings.first_where(airing => airing.occurrence == occurrence)?.span
}

fn wanted_airings(week: Week, events: Events, overruns: [Overrun]) -> List<(EventKind, Airing)> {
  var wanted = List<(EventKind, Airing)>()
  for id, event in events {
    for day in event.days {
      occurrence = Occurrence { event: id, day }
      extra = overruns.filter(it => it.occurrence == occurrence).sum(it => it.minutes) * minute
      planned = event.span_on(week, day)
      span = Span { ..planned, end: min(planned.end + extra, week.length()) }
      wanted.push((event.kind, Airing { occurrence, span }))
    }
  }

  wanted.sorted_by(((_, airing)) => airing.span.start)
}
