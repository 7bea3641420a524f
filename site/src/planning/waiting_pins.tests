// A pin that the overrun doesn't reach keeps its time, though it has to wait for an episode that
// the overrun does push out.
import random
import ../fixtures { at, episode, show }
import ../plan_fixtures { evenings, late_by, showings, with_game }
import ../rules/program { Program }
import ../rules/slots { Booking }
import ./plan { Plan }
import ./weekends { Weekend, of_each_kind, with_regular_slots }

// Routa 1 follows Saturday's game, and Routa 2 is pinned on Sunday at 21:00.
fn routa_weekend() -> Plan {
  series = [episode("Routa", 1, 60), episode("Routa", 2, 60)]
  var plan = with_game(evenings(series), :saturday, 120)
  plan.bookings = [
    Booking { program: 1, start: at(:saturday, 20) },
    Booking { program: 2, start: at(:sunday, 21), is_pinned: true },
  ]

  plan
}

test "a later day's pin stays at its time, once the episode that it follows has moved ahead of it" {
  expect showings(late_by(routa_weekend(), 90)) == ["Sun 18:00 new 1", "Sun 21:00 new 2, pinned"]
}

test "a later day's pin isn't given up for a film that would fit exactly" {
  var plan = routa_weekend()
  plan.add_program(Program { ..show("Film", each(180, 240)), is_shown_before: true })
  expect showings(late_by(plan, 90)) == ["Sun 18:00 new 1", "Sun 21:00 new 2, pinned"]
}

test "the episodes before the pin make room, and those after it stay" {
  var plan = routa_weekend()
  plan.add_program(episode("Routa", 3, 60))
  plan.add_program(episode("Routa", 4, 30))
  plan.bookings = [
    Booking { program: 1, start: at(:saturday, 20) },
    Booking { program: 2, start: at(:sunday, 18) },
    Booking { program: 6, start: at(:sunday, 20), is_pinned: true },
    Booking { program: 7, start: at(:sunday, 21, minutes: 30) },
  ]

  expect showings(late_by(plan, 90))
    == ["Sun 18:00 new 1", "Sun 19:00 new 2", "Sun 20:00 new 3, pinned", "Sun 21:30 new 4"]
}

test "the rest of the time that another series has freed is filled" {
  var plan = routa_weekend()
  plan.library[1].length = 40 * 60
  plan.add_program(episode("Kaamos", 1, 60))
  plan.add_program(episode("Kaamos", 2, 60))
  plan.add_program(Program { ..show("Short", 20), licensed_from: plan.week.date_of(:sunday) })
  plan.bookings[1].start = at(:sunday, 19)
  plan.bookings.push(Booking { program: 6, start: at(:saturday, 21) })
  plan.bookings.push(Booking { program: 7, start: at(:sunday, 18) })
  expect showings(late_by(plan, 120))
    == ["Sun 18:00 new 1", "Sun 18:40 Short", "Sun 19:00 new 2, pinned"]
}

test "a pin still gives way to an episode that has no room ahead of it" {
  var plan = routa_weekend()
  plan.bookings[1].start = at(:sunday, 18, minutes: 30)
  expect showings(late_by(plan, 90)) == ["Sun 18:00 new 1", "Sun 19:00 new 2, pinned"]
}

// The later episodes are often pinned, and other showings are taken off to leave room around them.
fn with_pinned_episodes(take weekend: Weekend, seed: Int) -> Weekend {
  var rng = random.new(seed)
  for edit booking in weekend.plan.bookings {
    number = weekend.plan.library[booking.program].episode else continue
    booking.is_pinned = rng.chance(if number > 1 { 0.5 } else { 0.2 })
  }

  library = copy weekend.plan.library
  weekend.plan.bookings.retain(it => library[it.program].is_episode() or rng.chance(0.7))
  weekend
}

fn weekends_of(seed: Int) -> List<Weekend> {
  usual = of_each_kind(seed) + [with_regular_slots(seed, :tuesday)]
  usual + usual.map(it => with_pinned_episodes(it, seed))
}

// The pins that have to keep their times. It goes by the standby's schedule, and none of its code.
fn pins_in_order(planned: Plan, late: Plan) -> List<Booking> {
  slots = late.schedule().slots
  planned.schedule().bookings().filter(pin => {
    (program, span) = (planned.library[pin.program], planned.span_of(pin))
    pin.is_pinned
      and not slots.any(it => it.content is :event(_) and it.span.overlaps(span))
      and planned.library.all((id, other) => {
        other.is_shown_before
          or not other.precedes(program)
          or slots.any(it => it.shows(id) and it.span.end <= pin.start)
      })
  })
}

// Returns how many of them would have been out of order, if the standby had moved nothing.
fn check_pins(weekend: Weekend) -> Int {
  late = weekend.standby().plan
  (pins, kept) = (pins_in_order(weekend.plan, late), late.schedule().bookings())
  expect pins.filter(pin => not kept.has(pin)) == [] and late.schedule().refused == []

  left_alone = Plan { ..weekend.plan, overruns: late.overruns }.schedule().bookings()
  pins.count(pin => not left_alone.has(pin))
}

test "a pin that isn't reached keeps its time, if the episodes that it follows air ahead of it" {
  set_time_limit(120s)
  for weekend in weekends_of(each(0..600)) { _ = check_pins(weekend) }
}

// The game runs 4 hours long, and pushes out two pins and Routa 1, which the pinned Routa 2 and 3
// wait for. One of the two is first saved at their time, and has to move again when they come back.
fn pin_saved_at_a_waiting_pins_time() -> Weekend {
  seed = 205
  with_pinned_episodes(with_regular_slots(seed, :tuesday), seed)
}

test "a pin that was saved at a waiting pin's time is given another" {
  weekend = pin_saved_at_a_waiting_pins_time()
  expect weekend.standby().plan.bookings.count(it => it.is_pinned)
    == weekend.plan.bookings.count(it => it.is_pinned)
}

test "the drawn weekends have many pins that wait for an episode" {
  set_time_limit(120s)
  expect List.filled_by(100, seed => weekends_of(seed).sum(check_pins)).sum() >= 50
}

test "a pin that's in order keeps its time, on a weekend from any seed" (seed: Int) {
  set_time_limit(120s)
  for weekend in weekends_of(seed) { _ = check_pins(weekend) }
}
