// The fixed events that the rest of the week is built around.
import ./program { Language, RunningTime }
import ./punctuality { EnteredEvents, times_aired }
import ./week { Day, Span, Week, clock_on, minute, whole_day }

// A feed is a block that runs by itself, such as the night's rolling headlines.
pub table EventKind | label: Str {
  news              | "News"
  live              | "Live"
  feed              | "Feed"
}

pub type TimeOfDay = Int where 0 <= it < whole_day

// An event is fixed by the clock, so a night feed still ends at 06:00 when the clocks change. But a
// bulletin never lasts longer than this says.
pub data Event {
  title: Text,
  kind: EventKind,
  language: Language,
  days: List<Day>,
  starts: TimeOfDay,
  length: RunningTime,
}

// The events, by their ids.
pub type Events = Map<Int, Event>

// An event on one of its days.
pub data Occurrence { event: Int, day: Day }

pub type ExtraMinutes = Int where 1 <= it <= 24 * 60
pub data Overrun { occurrence: Occurrence, minutes: ExtraMinutes }

pub data Airing { occurrence: Occurrence, span: Span }

pub fn Event.span_on(self, week: Week, day: Day) -> Span {
  claim if @kind == :news { result.length() <= @length }

  // The studio's clock shows the entered times, unless it skips them or the week is over. A time
  // that it shows twice means the first, and a bulletin ends early only when it's been read in
  // full.
  spec ends = (@starts + @length) % whole_day
  spec is_inside = clock_on(day, @starts) + @length <= 7 * whole_day
  claim week.day_at(result.start) == day and result.start <= result.end <= week.length()
  claim week.time_at(result.start) == @starts or week.skips(clock_on(day, @starts))
  claim every second in 0..result.start { week.clock_at(second) < clock_on(day, @starts) }
  claim if is_inside {
    week.time_at(result.end) == ends
      or week.skips(clock_on(day, @starts) + @length)
      or (@kind == :news and week.clock_shift() < 0 and result.length() == @length)
  }

  claim if is_inside {
    (result.length() - @length).abs() <= week.clock_shift().abs()
  }

  clock = clock_on(day, @starts)
  (start, end) = (week.second_at(clock), week.second_at(clock + @length))
  Span { start, end: if @kind == :news { min(end, start + @length) } else { end } }
}

// When one of this event's occurrences would be on the air, if no other were in its way. A bulletin
// never runs long.
pub fn Event.span_with_overruns(
  self,
  week: Week,
  occurrence: Occurrence,
  overruns: [Overrun],
) -> Span {
  planned = @span_on(week, occurrence.day)
  if @kind == :news { return planned }
  extra = overruns.filter(it => it.occurrence == occurrence).sum(it => it.minutes) * minute
  Span { ..planned, end: min(planned.end + extra, week.length()) }
}

// The first day on which this event would be on the air at the same time as the other. It goes by
// the clock, so that the answer holds for every week.
pub fn Event.clash_with(self, other: Event) -> Day? {
  @days.first_where(day => {
    mine = clock_on(day, @starts)
    other.days.any(other_day => {
      theirs = clock_on(other_day, other.starts)
      mine < theirs + other.length and theirs < mine + @length
    })
  })
}

pub fn Event.runs_past_the_week(self) -> Bool {
  @days.any(day => clock_on(day, @starts) + @length > 7 * whole_day)
}

// When each event really is on the air, in order.
pub type Timetable { pub readonly week: Week, pub readonly airings: List<Airing> }
  claim every airing in @airings { airing.span.start < airing.span.end <= @week.length() }
  claim every i in 1..@airings.size { @airings[i - 1].span.end <= @airings[i].span.start }

// After an overrun, a bulletin waits and is then read in full. Anything else goes on without us,
// so it's joined late, or missed.
pub fn Timetable.new(week: Week, events: Events, overruns: [Overrun]) -> Timetable {
  spec entered = EnteredEvents { week, events, overruns }
  claim result.week == week and entered.is_kept_by(result.airings)
  claim entered.has_no_long_bulletin(result.airings)

  // Nothing airs that wasn't entered, and all that was entered airs unless it's crowded out.
  claim every it: Occurrence { times_aired(it, result.airings) <= entered.times_listed(it) }
  claim every it: Occurrence {
    if entered.times_listed(it) > 0 {
      times_aired(it, result.airings) > 0 or entered.is_crowded_out(it, result.airings)
    }
  }

  var airings = List<Airing>()
  queue = wanted_airings(week, events, overruns)
  for at, (kind, wanted) in queue {
    invariant every airing in airings { airing.span.start < airing.span.end <= week.length() }
    invariant entered.is_kept_by(airings)
    invariant if at == 0 {
      airings.is_empty()
    } else {
      (every airing in airings {
        entered.due_start(airing.occurrence) <= queue[at - 1].1.span.start
      }) and entered.is_busy(queue[at - 1].1.span.start, airings.last()?.span.end else 0, airings)
    }

    invariant every it: Occurrence { times_aired(it, airings) <= times_wanted(it, queue[..at]) }
    invariant every (_, done) in queue[..at] {
      times_aired(done.occurrence, airings) > 0 or entered.is_crowded_out(done.occurrence, airings)
    }

    start = max(wanted.span.start, airings.last()?.span.end else 0)
    delay = if kind == :news { start - wanted.span.start } else { 0 }
    end = min(wanted.span.end + delay, week.length())
    if start < end { airings.push(Airing { ..wanted, span: Span { start, end } }) }
  }

  Timetable { week, airings }
}

pub fn Timetable.span_of(self, occurrence: Occurrence) -> Span? {
  @airings.first_where(airing => airing.occurrence == occurrence)?.span
}

spec fn times_wanted(it: Occurrence, wanted: [(EventKind, Airing)]) -> Int {
  wanted.count(((_, airing)) => airing.occurrence == it)
}

spec fn are_due(wanted: [(EventKind, Airing)], entered: EnteredEvents) -> Bool {
  every (kind, airing) in wanted {
    (kind == :news) == entered.is_news(airing.occurrence)
      and airing.span.start == entered.due_start(airing.occurrence)
      and airing.span.end == entered.due_end(airing.occurrence)
      and airing.span.start <= airing.span.end <= entered.week.length()
  }
}

fn wanted_airings(week: Week, events: Events, overruns: [Overrun]) -> List<(EventKind, Airing)> {
  spec entered = EnteredEvents { week, events, overruns }
  claim are_due(result, entered)
  claim every it: Occurrence { times_wanted(it, result) == entered.times_listed(it) }
  claim every i in 1..result.size { result[i - 1].1.span.start <= result[i].1.span.start }

  var wanted = List<(EventKind, Airing)>()
  for id, event in events {
    invariant are_due(wanted, entered)
    invariant every it: Occurrence {
      times_wanted(it, wanted) == (if _rest.has(it.event) { 0 } else { entered.times_listed(it) })
    }

    spec before = wanted
    for at, day in event.days {
      invariant are_due(wanted, entered)
      invariant every it: Occurrence {
        times_wanted(it, wanted)
          == times_wanted(it, before)
            + (if it.event == id { event.days[..at].count_of(it.day) } else { 0 })
      }

      occurrence = Occurrence { event: id, day }
      span = event.span_with_overruns(week, occurrence, overruns)
      wanted.push((event.kind, Airing { occurrence, span }))
    }
  }

  wanted.sorted_by(((_, airing)) => airing.span.start)
}
