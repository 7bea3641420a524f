// Changes to the fixed events.
import unicode
import ../rules/program { Language, RunningTime }
import ../rules/timetable { Event, EventKind }
import ../rules/week { Day, whole_day }
import ./plan { Plan }
import ./reading { Mistake }
import ./wording

pub data EventForm {
  title: Text = "",
  kind: EventKind = :news,
  language: Language = :finnish,
  // Whether it's on, for each of `Day.all`.
  is_on: List<Bool> = List.filled(7, false),
  starts: Text = "",
  ends: Text = "",
}

pub fn EventForm.of(event: Event) -> EventForm {
  EventForm {
    title: event.title,
    kind: event.kind,
    language: event.language,
    is_on: Day.all.map(day => event.days.has(day)),
    starts: wording.time_text(event.starts),
    ends: wording.time_text((event.starts + event.length) % whole_day),
  }
}

pub fn EventForm.event(self) -> Event {
  title = unicode.trim(@title)
  if title.is_empty() { fail Mistake("Give it a title.") }
  (some(starts), some(ends)) = (reading.time_of_day(@starts), reading.time_of_day(@ends))
    else fail Mistake("Write the times as 20:30 or 20:30:15.")
  length = RunningTime.of((ends - starts).floor_mod(whole_day))
    else fail Mistake("It can't end as soon as it starts.")
  days = Day.all.filter(day => @is_on[Int(day)])
  if days.is_empty() { fail Mistake("Choose at least one day.") }
  Event { title, kind: @kind, language: @language, days, starts, length }
}

// Adds an event, or else replaces the one that has the id. Programs give way to it, but other
// events don't.
pub fn save(edit plan: Plan, id: Int?, take event: Event) {
  if event.runs_past_the_week() {
    fail Mistake("The week ends at 06:00 on Monday, and this runs past it.")
  }

  for other_id, other in plan.events {
    if other_id != id and event.clash_with(other) is some(day) {
      fail Mistake(
        "On {day.label} it overlaps {other.title}, which starts at {wording.time_text(other.starts)}."
      )
    }
  }

  if id is some(known) { plan.events[known] = event } else { plan.add_event(event) }
}

pub fn delete(edit plan: Plan, id: Int) { plan.events.retain((other_id, _) => other_id != id) }
