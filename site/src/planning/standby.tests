import ../fixtures { at, episode, event, plain_week, show }
import ../plan_fixtures { saturday_game, saturday_overrun }
import ../rules/program { Program }
import ../rules/slots { Booking }
import ../rules/timetable { ExtraMinutes }
import ../rules/week { Day }
import ./drawn { DrawnPlan }
import ./filler
import ./sample
import ./weekends { Weekend }
import ./wording

fn rerun(title: Str, minutes: Int) -> Program {
  Program { ..show(title, minutes), is_shown_before: true }
}

// The game ends at 20:00 on Saturday, and the night feed starts at 23:00. The programs are booked
// an hour apart from 20:00, and the library also has a spare half hour.
fn saturday(programs: List<Program>) -> Plan {
  var plan = saturday_game()
  plan.add_event(event("Night", :feed, Day.all, starts: (23, 0), minutes: 7 * 60))
  for i, program in programs {
    plan.add_program(program)
    plan.bookings.push(Booking { program: plan.last_id, start: at(:saturday, 20 + i) })
  }

  plan.add_program(rerun("Spare", 30))
  plan
}

fn evening(plan: Plan, minutes: ExtraMinutes) -> List<Text> {
  standby = prepare(plan, saturday_overrun(minutes)) else panic("the game is on the air")
  shown = standby.plan.entries().filter(entry => entry.booking() is not none)
  shown.map(it => "{wording.short_day_and_time(plan.week, it.span().start)} {it.name}")
}

test "a rerun gives way, and the evening is back on time straight after" {
  expect evening(saturday([rerun("A", 60), rerun("B", 60), rerun("C", 60)]), 30)
    == ["Sat 20:30 Spare", "Sat 21:00 B", "Sat 22:00 C"]
}

test "a first showing is moved, at the cost of a later rerun" {
  expect evening(saturday([show("New", 60), rerun("B", 60), rerun("C", 60)]), 30)
    == ["Sat 20:30 New", "Sat 21:30 Spare", "Sat 22:00 C"]
}

test "a pin stays at its time if it can, and otherwise moves and stays pinned" {
  var plan = saturday([rerun("A", 60), rerun("B", 60), rerun("C", 60)])
  plan.bookings[0].is_pinned = true
  plan.bookings[2].is_pinned = true
  expect evening(plan, 30) == ["Sat 20:30 A", "Sat 21:30 Spare", "Sat 22:00 C"]
  expect prepare(plan, saturday_overrun(30))?.plan.bookings.count(it => it.is_pinned) == 2
}

test "pins are moved even where dropping them would fit exactly" {
  var plan = saturday([rerun("A", 50), rerun("B", 55), rerun("C", 60)])
  plan.bookings[0].is_pinned = true
  expect evening(plan, 30) == ["Sat 20:30 A", "Sat 21:20 Spare", "Sat 22:00 C"]

  plan.bookings[1].is_pinned = true
  plan.add_program(rerun("Filler", 50))
  expect evening(plan, 70) == ["Sat 21:10 A", "Sat 22:00 B"]
}

test "a pinned episode isn't moved for an exact fit, but the one that it follows may be" {
  var plan = saturday([rerun("A", 60), episode("Routa", 1, 60), episode("Routa", 2, 50)])
  plan.bookings[2].is_pinned = true
  expect evening(plan, 40) == ["Sat 21:00 Routa, ep. 1", "Sat 22:00 Routa, ep. 2"]

  plan.library[plan.bookings[1].program] = episode("Routa", 1, 50)
  expect evening(plan, 40)
    == ["Sat 20:40 Routa, ep. 1", "Sat 21:30 Spare", "Sat 22:00 Routa, ep. 2"]
}

test "a first showing is saved for the pin that follows it on a later day" {
  var plan = saturday([episode("Routa", 1, 50), rerun("B", 60), rerun("C", 60)])
  plan.add_program(episode("Routa", 2, 30))
  plan.bookings.push(Booking { program: plan.last_id, start: at(:sunday, 20), is_pinned: true })
  plan.library[plan.last_id].licensed_from = plan.week.date_of(:sunday)
  expect evening(plan, 30)
    == ["Sat 20:30 Routa, ep. 1", "Sat 21:20 Spare", "Sat 22:00 C", "Sun 20:00 Routa, ep. 2"]
}

test "a later day's pin that drops out and comes back is still pinned" {
  var plan = saturday([episode("Routa", 1, 60)])
  plan.add_program(Program { ..episode("Routa", 2, 60), showings_left: 2 })
  pin = Booking { program: plan.last_id, start: at(:sunday, 22), is_pinned: true }
  plan.bookings.extend([Booking { program: pin.program, start: at(:sunday, 18) }, pin])
  plan.add_event(event("Day", :feed, [:sunday], starts: (6, 0), minutes: 12 * 60))
  plan.add_event(event("Evening", :feed, [:sunday], starts: (19, 0), minutes: 180))
  expect evening(plan, 150)
    == ["Sat 22:30 Spare", "Sun 18:00 Routa, ep. 1", "Sun 22:00 Routa, ep. 2"]
  expect prepare(plan, saturday_overrun(150))?.plan.bookings.last() == pin
}

test "an episode that's lost takes the next one's place, so the series stays in order" {
  var plan = saturday([episode("Routa", 1, 60)])
  plan.add_program(episode("Routa", 2, 60))
  plan.bookings.push(Booking { program: plan.last_id, start: at(:sunday, 20) })
  plan.add_event(event("Day", :feed, [:sunday], starts: (6, 0), minutes: 14 * 60))
  plan.add_event(event("Evening", :feed, [:sunday], starts: (21, 0), minutes: 120))
  expect evening(plan, 120) == ["Sat 22:00 Routa, ep. 1", "Sun 20:00 Routa, ep. 2"]
  expect evening(plan, 150) == ["Sat 22:30 Spare", "Sun 20:00 Routa, ep. 1"]
}

test "a program that ran over into the morning leaves no hole there" {
  var plan = Plan { week: plain_week() }
  plan.add_event(event("Game", :live, [:saturday], starts: (3, 0), minutes: 150))
  plan.add_program(rerun("Hour", 60))
  plan.bookings.push(Booking { program: plan.last_id, start: at(:saturday, 5, minutes: 30) })
  plan.add_program(rerun("Shorter", 50))
  expect evening(plan, 10) == ["Sat 05:40 Shorter"]
}

test "a saved booking that has no showing left is no part of a standby" {
  var plan = saturday([rerun("A", 60), rerun("B", 60), rerun("C", 60)])
  plan.add_program(Program { ..rerun("Spent", 60), showings_left: 0 })
  plan.bookings.push(Booking { program: plan.last_id, start: at(:sunday, 20) })
  expect evening(plan, 30) == ["Sat 20:30 Spare", "Sat 21:00 B", "Sat 22:00 C"]
}

test "the sample's games have standbys that fit to the second" {
  set_time_limit(120s)
  var plan = sample.plan_for(plain_week())
  filler.fill(edit plan, plan.week.span(), 1)
  for entry in plan.entries().filter(entry => entry.kind == :live) {
    :event(occurrence) = entry.slot.content else panic("a game is an event")
    for minutes in [5, 30, 90] {
      expect prepare(plan, Overrun { occurrence, minutes })?.plan.schedule().gaps() == some([])
    }
  }
}

test "a standby leaves what has aired alone, and the library too" (
  drawn: DrawnPlan,
  minutes: ExtraMinutes,
) {
  set_time_limit(120s)
  var plan = drawn.plan()
  filler.fill(edit plan, plan.week.span(), 1)
  standby = prepare(plan, saturday_overrun(minutes)) else panic("the game is on the air")
  aired = plan.schedule().bookings().filter(it => it.start < standby.window.start)
  schedule = standby.plan.schedule()
  expect schedule.refused.is_empty() and standby.plan.library == plan.library
  expect schedule.bookings().filter(it => it.start < standby.window.start) == aired
}

fn check_outside_the_window(seed: Int) {
  weekend = Weekend(seed)
  (planned, Standby { plan, window }) = (weekend.plan, weekend.standby())
  expect plan.schedule().refused.is_empty()
  expect plan == Plan { ..planned, bookings: plan.bookings, overruns: [weekend.overrun] }

  (before, after) = (planned.schedule().slots, plan.schedule().slots)
  expect window.start == planned.timetable().span_of(weekend.overrun.occurrence)?.end
  expect after.filter(it => it.span.end < window.start)
    == before.filter(it => it.span.end < window.start)

  // Only a first showing that isn't over by the return to the plan can change what comes after.
  shown = after.filter(it => it.span.end <= window.end)
  is_in_order = planned.entries().all(entry => {
    booking = entry.booking() else return true
    entry.kind != :premiere
      or not window.has(booking.start)
      or shown.any(it => it.shows(booking.program))
  })

  if is_in_order {
    expect plan.schedule().bookings().filter(it => it.start >= window.end)
      == planned.bookings.filter(it => it.start >= window.end)
  }
}

test "a busy weekend's standby changes only its evening, unless a series is held up" {
  check_outside_the_window(each(0..1000))
}

// The standby moves Routa 1 to 20:30, so it runs on through the return at 20:45, which was Routa
// 2's.
const episode_past_the_return = 576

// This weekend had such a move too, until the filler changed.
const once_past_the_return = 2624

test "an episode with no room before the return may run on into the next one's time" {
  Standby { plan, window } = Weekend(episode_past_the_return).standby()
  across = plan.entries().filter(it => it.span().start < window.end < it.span().end)
  expect across.map(it => it.kind) == [:premiere]
  check_outside_the_window(each(episode_past_the_return, once_past_the_return))
}

test "a standby changes only its evening unless a series is held up, from any seed" (seed: Int) {
  check_outside_the_window(seed)
}

// The control room can switch back then, since the two have the same thing on, at the same point.
fn check_return(seed: Int) {
  weekend = Weekend(seed)
  standby = weekend.standby()
  end = standby.time_off(weekend.plan).end
  (planned, actual) = (weekend.plan.schedule().slot_at(end), standby.plan.schedule().slot_at(end))
  expect actual == planned or (actual?.content == :gap and planned?.content == :gap)
}

test "a standby is on the plan at the time of its return" { check_return(each(0..1000)) }

test "a standby is on the plan at its return, on a weekend from any seed" (seed: Int) {
  check_return(seed)
}
