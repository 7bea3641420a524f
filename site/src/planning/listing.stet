// A schedule's slots, with all that a reader needs to know about each.
import ../rules/program { Language, Program }
import ../rules/schedule { Schedule }
import ../rules/slots { Booking, Slot, is_first_showing }
import ../rules/timetable { Events, Occurrence }
import ../rules/week { Second, Span }

pub table Kind | label: Str {
  news         | "News"
  live         | "Live"
  feed         | "Feed"
  premiere     | "First showing"
  rerun        | "Rerun"
  trailer      | "Trailer"
  gap          | "Gap"
}

pub data Entry { slot: Slot, kind: Kind, name: Text, language: Language? = none }

pub fn Entry.span(self) -> Span { @slot.span }
pub fn Entry.booking(self) -> Booking? { @slot.booking() }
pub fn Entry.is_pinned(self) -> Bool { @booking()?.is_pinned else false }

pub fn Entry.occurrence(self) -> Occurrence? {
  if @slot.content is :event(occurrence) { occurrence } else { none }
}

pub fn entries_of(schedule: Schedule, events: Events) -> List<Entry> {
  claim result.map(entry => entry.slot) == schedule.slots
  claim every i, entry in result {
    (entry.kind == :premiere) == is_first_showing(entry.slot, schedule.slots[..i], schedule.library)
  }

  var entries = List<Entry>(), shown = Set<Int>()
  for at, slot in schedule.slots {
    invariant entries.size == at and every i, entry in entries {
      entry.slot == schedule.slots[i]
        and (entry.kind == :premiere)
          == is_first_showing(entry.slot, schedule.slots[..i], schedule.library)
    }

    invariant every id: Int {
      shown.has(id) == (schedule.slots[..at].count(it => it.shows(id)) > 0)
    }

    match slot.content {
      :gap => entries.push(Entry { slot, kind: :gap, name: "Gap" })
      :event(occurrence) => {
        event = events.get(occurrence.event) else panic("the schedule is of other events")
        kind: Kind = match event.kind {
          :news => :news
          :live => :live
          :feed => :feed
        }

        entries.push(Entry { slot, kind, name: event.title, language: event.language })
      }
      :program(id, _) => {
        program = schedule.library.get(id) else panic("a schedule shows only its own programs")
        entries.push(program_entry(slot, program, shown.has(id)))
        _ = shown.add(id)
      }
    }
  }

  entries
}

// A trailer has no language here, since it doesn't count toward a target.
fn program_entry(slot: Slot, program: Program, is_shown_this_week: Bool) -> Entry {
  if program.is_trailer() { return Entry { slot, kind: :trailer, name: program.name() } }
  kind: Kind = if program.is_shown_before or is_shown_this_week { :rerun } else { :premiere }
  Entry { slot, kind, name: program.name(), language: program.language }
}

pub fn during(entries: [Entry], span: Span) -> List<Entry> {
  entries.filter(entry => entry.span().overlaps(span))
}

// The seconds that these entries take up inside a span.
pub fn seconds_in(entries: [Entry], span: Span) -> Int {
  entries.sum(entry => entry.span().within(span).length())
}

// The trailers that run straight after a second.
pub fn break_from(entries: [Entry], start: Second) -> List<Entry> {
  later = entries.filter(entry => entry.span().start >= start)
  later[..later.find_where(entry => entry.kind != :trailer) else later.size]
}

// A gap, widened over the trailers and gaps that touch it.
pub fn opening_around(entries: [Entry], gap: Span) -> Span {
  solid = entries.filter(entry => entry.kind is not (:trailer | :gap)).map(entry => entry.span())
  Span {
    start: solid.last_where(span => span.end <= gap.start)?.end else 0,
    end: solid.first_where(span => span.start >= gap.end)?.start
      else entries.last()?.span().end
      else gap.end,
  }
}
