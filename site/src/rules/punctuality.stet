// When the fixed events have to be on the air. Like the rules in slots.stet, these are written to
// be read, and never run. timetable.stet proves that it keeps them.
import ./timetable { Airing, Events, Occurrence, Overrun, Timetable }
import ./week { Week }

// What the scheduler has entered.
pub spec data EnteredEvents { week: Week, events: Events, overruns: [Overrun] }

pub spec fn EnteredEvents.times_listed(self, it: Occurrence) -> Int {
  event = @events.get(it.event) else return 0
  event.days.count_of(it.day)
}

pub spec fn EnteredEvents.is_news(self, it: Occurrence) -> Bool {
  @events.get(it.event)?.kind == :news
}

pub spec fn EnteredEvents.due_start(self, it: Occurrence) -> Int {
  event = @events.get(it.event) else return 0
  event.span_on(@week, it.day).start
}

// Its entered end, and all the minutes by which it has run long, which a bulletin never does.
pub spec fn EnteredEvents.due_end(self, it: Occurrence) -> Int {
  event = @events.get(it.event) else return 0
  if event.kind == :news { return event.span_on(@week, it.day).end }
  minutes = @overruns.filter(overrun => overrun.occurrence == it).sum(overrun => overrun.minutes)
  min(event.span_on(@week, it.day).end + 60 * minutes, @week.length())
}

// The events go in the order that they're due. Each starts on time, or else as the one before it
// ends. A bulletin is then read in full, if the week lasts, and anything else ends when it's due
// to.
pub spec fn EnteredEvents.is_kept_by(self, airings: [Airing]) -> Bool {
  every i, airing in airings {
    (it, span) = (airing.occurrence, airing.span)
    full_length = @due_end(it) - @due_start(it)
    (i == 0 or @due_start(airings[i - 1].occurrence) <= @due_start(it))
      and span.start == max(@due_start(it), if i == 0 { 0 } else { airings[i - 1].span.end })
      and span.end
        == (if @is_news(it) { min(span.start + full_length, @week.length()) } else { @due_end(it) })
  }
}

pub spec fn EnteredEvents.has_no_long_bulletin(self, airings: [Airing]) -> Bool {
  every airing in airings {
    if @events.get(airing.occurrence.event) is some(event) and event.kind == :news {
      airing.span.end - airing.span.start <= event.length
    }
  }
}

// Events that were due no later have every second in which this one could have been on the air.
pub spec fn EnteredEvents.is_crowded_out(self, it: Occurrence, airings: [Airing]) -> Bool {
  can_wait = @is_news(it) and @due_start(it) < @due_end(it)
  @is_busy(@due_start(it), if can_wait { @week.length() } else { @due_end(it) }, airings)
}

pub spec fn EnteredEvents.is_busy(self, start: Int, end: Int, airings: [Airing]) -> Bool {
  every second in start..end {
    any airing in airings {
      airing.span.start <= second < airing.span.end and @due_start(airing.occurrence) <= start
    }
  }
}

pub spec fn times_aired(it: Occurrence, airings: [Airing]) -> Int {
  airings.count(airing => airing.occurrence == it)
}

// No two events are due at once, as in any week that the page accepts until a game runs long.
pub spec fn EnteredEvents.has_no_clash(self) -> Bool {
  every a: Occurrence {
    @times_listed(a) <= 1 and every b: Occurrence {
      if a != b and @times_listed(a) > 0 and @times_listed(b) > 0 {
        @due_end(a) <= @due_start(b) or @due_end(b) <= @due_start(a)
      }
    }
  }
}

// Without a clash, no event is late, cut or missing, unless the clocks skip the whole of it.
pub proof fn nothing_is_late_without_a_clash(week: Week, events: Events, it: Occurrence) {
  spec entered = EnteredEvents { week, events, overruns: [] }

  require entered.has_no_clash()
  require entered.times_listed(it) > 0 and entered.due_start(it) < entered.due_end(it)

  claim if Timetable(week, events, []) returns timetable {
    any airing in timetable.airings { airing.occurrence == it and entered.is_on_time(airing) }
  }

  if Timetable(week, events, []) returns timetable {
    all_on_time(entered, timetable, timetable.airings.size)
    prove if entered.is_crowded_out(it, timetable.airings) {
      any airing in timetable.airings {
        airing.span.start <= entered.due_start(it) < airing.span.end
      }
    }
  }
}

pub spec fn EnteredEvents.is_on_time(self, airing: Airing) -> Bool {
  airing.span.start == @due_start(airing.occurrence)
    and airing.span.end == @due_end(airing.occurrence)
}

proof fn all_on_time(entered: EnteredEvents, timetable: Timetable, count: Int) {
  spec airings = timetable.airings

  require entered.has_no_clash() and entered.is_kept_by(airings) and 0 <= count <= airings.size
  require every it: Occurrence { times_aired(it, airings) <= entered.times_listed(it) }

  claim every i in 0..count {
    entered.is_on_time(airings[i]) and entered.times_listed(airings[i].occurrence) > 0
  }

  if count > 0 { all_on_time(entered, timetable, count - 1) }
}
