import ../fixtures { at, episode, event, library_of, plain_week, show, trailer, week_of }
import ../rules/program { Program }
import ../rules/week { Day, hour }
import ./drawn { DrawnPlan }
import ./sample
import ./targets { Targets }
import ./weekends { Weekend }

test "the sample fills to the second and meets its targets, also when the clocks change" {
  set_time_limit(120s)
  var plan = sample.plan_for(week_of(each("2027-01-11", "2027-03-22", "2027-10-25")))
  fill(edit plan, plan.week.span(), each(1, 2, 3))
  expect plan.schedule().refused.is_empty()
  expect flaws_of(plan, Scope.unaired(plan, plan.week.span())) == (0, 0)
}

test "a target brings in a program that would otherwise lose out" {
  var programs = List.filled_by(9, i => show("Suomi {i}", 60))
  programs.push(Program { ..show("Sápmi", 60), language: :sami, genre: :children })
  var plan = Plan { week: plain_week(), library: library_of(programs) }

  // Only Monday from 19:00 to 23:00 is open.
  plan.add_event(event("Day", :feed, Day.all, starts: (6, 0), minutes: 13 * 60))
  plan.add_event(event("Night", :feed, Day.all, starts: (23, 0), minutes: 7 * 60))
  plan.add_event(event("Off", :feed, Day.all[1..], starts: (19, 0), minutes: 4 * 60))
  fill(edit plan, plan.week.span(), 1)
  expect not plan.bookings.any(booking => booking.program == 10)

  plan.targets = Targets { sami: 1 }
  refill(edit plan, plan.week.span(), 1)
  expect plan.bookings.any(booking => booking.program == 10)
}

test "clearing keeps a pin, and the first showings that it has to follow" {
  series = [1, 2, 3].map(n => Program { ..episode("Routa", n, 30), showings_left: 2 })
  first = Booking { program: 1, start: 0 }
  pinned = Booking { program: 2, start: 2 * hour, is_pinned: true }
  bookings = [
    first,
    Booking { ..first, start: hour },
    pinned,
    Booking { program: 3, start: 3 * hour },
  ]
  var plan = Plan { week: plain_week(), library: library_of(series), bookings }
  clear(edit plan, plan.week.span())
  expect plan.bookings == [first, pinned]
}

test "trailers beside a gap give their seconds back to it" {
  library = library_of([show("Hour", 60), trailer("Ident", 10)])
  var plan = Plan { week: plain_week(), library, bookings: [Booking { program: 2, start: 0 }] }
  fill(edit plan, Span { start: 0, end: hour }, 1)
  expect plan.bookings == [Booking { program: 1, start: 0 }]
}

test "a day's refill leaves the program that runs on into the next day" {
  film = Booking { program: 1, start: at(:monday, 5) }
  library = library_of([show("Film", 120), show("Hour", 60)])
  var plan = Plan { week: plain_week(), library, bookings: [film] }
  refill(edit plan, plan.week.span_of(:monday), 1)
  expect plan.schedule().slot_at(at(:tuesday, 6))?.booking() == film
}

test "a day's refill leaves a trailer that runs on into the next day, though it's beside a gap" {
  ident = Booking { program: 1, start: at(:tuesday, 6) - 10 }
  var plan = Plan {
    week: plain_week(),
    library: library_of([trailer("Ident", 30)]),
    bookings: [ident],
  }

  refill(edit plan, plan.week.span_of(:monday), 1)
  expect plan.bookings.has(ident)
}

test "a refill breaks no rule, and keeps the pins and the other days" (
  drawn: DrawnPlan,
  pins: u8,
  day: Day,
) {
  set_time_limit(120s)
  var plan = drawn.plan()
  fill(edit plan, plan.week.span(), 1)
  expect plan.settle().is_empty()

  for i in 0..plan.bookings.size { plan.bookings[i].is_pinned = (pins >> (i % 8)) & 1 == 1 }
  check_refill(plan, day)
}

// A drawn week has little left to show by Saturday, and few series that cross from day to day.
test "a refill of a busy weekend's day keeps the rules, the pins and the other days" {
  check_refill(Weekend(each(0..300)).plan, each(Day.saturday, Day.sunday))
}

test "a day's refill keeps the other days, on a channel that shows programs through 06:00" {
  set_time_limit(120s)
  var plan = sample.plan_for(week_of(each("2027-01-11", "2027-03-22", "2027-10-25")))
  plan.events.retain((_, it) => it.kind != :feed and it.starts != 6 * hour)
  for _, edit program in plan.library { program.showings_left *= 3 }
  fill(edit plan, plan.week.span(), 1)
  expect plan.settle().is_empty()
  for day in Day.all { check_refill(plan, day) }
}

// What's on the air at each second before and after the window.
fn outside(window: Span, plan: Plan) -> List<Slot> {
  sides = [
    Span { start: 0, end: window.start },
    Span { start: window.end, end: plan.week.length() },
  ]
  sides
    .flat_map(side => plan.schedule().slots.map(it => Slot { ..it, span: it.span.within(side) }))
    .filter(slot => slot.span.length() > 0)
}

fn check_refill(take plan: Plan, day: Day) {
  window = plan.week.span_of(day)
  other_days = outside(window, plan)
  kept = plan.bookings.filter(booking => booking.is_pinned or not window.has(booking.start))
  refill(edit plan, window, 2)
  expect plan.settle().is_empty()
  expect outside(window, plan) == other_days
  expect kept.all(booking => plan.bookings.has(booking))
  expect plan.bookings.all(booking => window.has(booking.start) or kept.has(booking))
}
