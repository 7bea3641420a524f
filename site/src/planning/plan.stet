// Everything that the scheduler has entered or decided.
import json { Json }
import ../rules/program { Library, Program }
import ../rules/schedule { Refused, Schedule }
import ../rules/slots { Booking }
import ../rules/timetable { Event, Events, Occurrence, Overrun, Timetable }
import ../rules/week { Week }
import ./listing { Entry }
import ./targets { Targets }

pub data Plan {
  week: Week,
  events: Events = Map(),
  library: Library = Map(),
  targets: Targets = Targets {},
  bookings: List<Booking> = [],
  // The events that really did run long.
  overruns: List<Overrun> = [],
  // The overruns that she has kept a standby for.
  standbys: List<Overrun> = [],
  last_id: Int = 0,
}

pub Plan is Json

pub fn Plan.timetable(self) -> Timetable { Timetable(@week, @events, @overruns) }

pub fn Plan.schedule(self) -> Schedule { Schedule(@timetable(), @library, @bookings) }

pub fn Plan.entries(self) -> List<Entry> { listing.entries_of(@schedule(), @events) }

fn is_live(events: Events, occurrence: Occurrence) -> Bool {
  events.get(occurrence.event) is some(event)
    and event.kind == :live
    and event.days.has(occurrence.day)
}

// Forgets the games that have gone, and drops the bookings that the rules don't allow. It returns
// those bookings.
pub fn Plan.settle(edit self) -> List<Refused> {
  @overruns.retain(overrun => is_live(@events, overrun.occurrence))
  @standbys.retain(overrun => is_live(@events, overrun.occurrence))
  schedule = @schedule()
  @bookings = schedule.bookings()
  schedule.refused
}

pub fn Plan.add_program(edit self, take program: Program) {
  @last_id += 1
  @library[@last_id] = program
}

pub fn Plan.add_event(edit self, take event: Event) {
  @last_id += 1
  @events[@last_id] = event
}
