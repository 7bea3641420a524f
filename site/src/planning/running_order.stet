// The running order, which lists every slot to the second, for the control room.
import csv
import fields
import time { Date }
import ../rules/week { Day, Second, Span, Week, whole_day }
import ./listing
import ./plan { Plan }
import ./wording

pub data Line {
  second: Second,
  date: Date,
  starts: Text,
  ends: Text,
  length: Text,
  kind: Text,
  title: Text,
  language: Text,
  age_limit: Text,
}

pub Line is fields.Fields

// A slot that's only partly inside the span is listed whole.
pub fn lines(plan: Plan, span: Span) -> List<Line> {
  week = plan.week
  listing.during(plan.entries(), span).map(entry => {
    (start, end) = (entry.span().start, entry.span().end)
    program = if entry.booking() is some(booking) {
      plan.library.get(booking.program)
    } else {
      none
    }

    Line {
      second: start,
      date: Date.from_day_number(week.date_number_at(start)),
      starts: wording.marked_exact_time(week, start),
      ends: wording.marked_exact_time(week, end),
      length: wording.hours_minutes_seconds(end - start),
      kind: entry.kind.label,
      title: entry.name,
      language: entry.language?.label else "",
      age_limit: program?.rating.label else "",
    }
  })
}

// The day on which the clocks go back has one, and so has any other whose lines have a B.
pub fn legend(week: Week, day: Day, listed: [Line]) -> Text? {
  has_mark = listed.any(line => line.starts.ends_with("B") or line.ends.ends_with("B"))
  if week.span_of(day).length() <= whole_day and not has_mark { return none }
  "B marks a time in the second 03:00 to 03:59, after the clocks have gone back."
}

pub fn sheet(plan: Plan, span: Span) -> Text {
  var out = csv.Writer.for_people(',')
  out.write_row(["Date", "Starts", "Ends", "Length", "Kind", "Title", "Language", "Age limit"])
  for it in lines(plan, span) {
    out.write_row([
      "{it.date}",
      it.starts,
      it.ends,
      it.length,
      it.kind,
      it.title,
      it.language,
      it.age_limit,
    ])
  }

  out.take_text()
}
