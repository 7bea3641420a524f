import ../fixtures { event, week_of }
import ../rules/timetable { Occurrence }
import ../rules/week { hour }

type HourOfDay = Int where 0 <= it < 24
type Hours = Int where 1 <= it < 24
data Wish { kind: EventKind, days: (Day, Day), starts: HourOfDay, hours: Hours }

// Counted from 06:00 on Monday, by the clock.
fn hours_of(wish: Wish, days: [Day]) -> List<Int> {
  days.flat_map(day => List.filled_by(wish.hours, i => 24 * Int(day) + (wish.starts + 18) % 24 + i))
}

// The proof that no event is late or cut rests on this refusing every clash.
test "an event is saved just when its hours are free, and then keeps them" (wishes: List<Wish>) {
  var plan = Plan { week: week_of(each("2027-01-11", "2027-03-22", "2027-10-25")) }
  var taken = List<Int>()
  for wish in wishes {
    days = Day.all.filter(day => day == wish.days.0 or day == wish.days.1)
    wanted = event("Event", wish.kind, days, starts: (wish.starts, 0), minutes: 60 * wish.hours)
    is_free = hours_of(wish, days).all(it => it < 168 and not taken.has(it))
    save(edit plan, none, wanted) catch _ {
      expect not is_free
      continue
    }

    expect is_free
    taken.extend(hours_of(wish, days))
  }

  timetable = plan.timetable()
  for id, saved in plan.events {
    for day in saved.days {
      span = saved.span_on(plan.week, day)
      is_skipped = plan.week.length() == 167 * hour
        and (day, saved.starts, saved.length) == (:saturday, 3 * hour, hour)
      expect timetable.span_of(Occurrence { event: id, day })
        == if is_skipped { none } else { some(span) }
    }
  }
}
