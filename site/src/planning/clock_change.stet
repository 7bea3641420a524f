// What the week's clock change does to the fixed events, in words.
import time { Date }
import ../rules/timetable { Occurrence }
import ../rules/week { Week, clock_on }
import ./plan { Plan }
import ./wording

pub fn announcement(week: Week) -> Text {
  jump = if week.clock_shift() > 0 {
    "forward from 03:00 to 04:00"
  } else {
    "back from 04:00 to 03:00"
  }

  "The clocks go {jump} on {wording.full_date(week.date_of(:sunday))}."
}

// A line for each event that it removes, shortens or lengthens, in order of time. The length is the
// one on the schedule, so it counts any overrun.
pub fn effects(plan: Plan) -> List<Text> {
  (week, timetable) = (plan.week, plan.timetable())
  var lines = List<(Int, Text)>()
  for id, event in plan.events {
    for day in event.days {
      due = event.span_on(week, day)
      if due.length() == event.length { continue }
      outcome = match timetable.span_of(Occurrence { event: id, day }) {
        some(span) => "lasts {wording.amount(span.length())}"
        none => "isn't on"
      }

      date = wording.full_date(Date.from_day_number(week.date_number_at(due.start)))
      line = "{event.title} ({wording.entered_hours(event)}) {outcome} on {date}."
      lines.push((clock_on(day, event.starts), line))
    }
  }

  lines.sorted().map(((_, line)) => line)
}
