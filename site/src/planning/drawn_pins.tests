// A standby keeps the pins that it can. What it can is worked out here by asking the proved
// schedule, with none of the standby's or the filler's code.
import ../rules/slots { Booking }
import ../rules/week { Second }
import ./plan { Plan }
import ./weekends { Weekend, of_each_kind }

fn pins_of(plan: Plan) -> List<Booking> { plan.schedule().bookings().filter(it => it.is_pinned) }

// The week if the game ran long and nobody did anything about it, but for taking off the unpinned
// reruns that would be new episodes of a series that has a slot for those.
fn left_alone(weekend: Weekend) -> Plan {
  var late = Plan { ..weekend.plan, overruns: weekend.plan.overruns + [weekend.overrun] }
  for entry in weekend.plan.entries().filter(it => it.kind == :rerun and not it.is_pinned()) {
    if late.regulars.any(
      (_, slot) => slot.kind == :new_episodes and entry.name.starts_with(slot.series)
    ) and late.entries().any(it => it.slot == entry.slot and it.kind == :premiere) {
      late.bookings.retain(it => it != entry.booking())
    }
  }

  Plan { ..late, bookings: late.schedule().bookings() }
}

fn is_first_showing_before_a_pin(plan: Plan, booking: Booking) -> Bool {
  program = plan.library[booking.program]
  not program.is_shown_before
    and plan.bookings.first_where(it => it.program == booking.program) == booking
    and pins_of(plan).any(pin => program.precedes(plan.library[pin.program]))
}

// Whether a pin could start on a five-minute mark before morning, if all that's unpinned gave way.
fn has_room_for(pin: Booking, weekend: Weekend) -> Bool {
  late = left_alone(weekend)
  whistle = weekend.plan.timetable().span_of(weekend.overrun.occurrence)?.end else return false
  morning = late.week.span_of(late.week.day_at(whistle)).end
  fixed = late.bookings.filter(it => {
    it.start < whistle or it.is_pinned or is_first_showing_before_a_pin(late, it)
  })

  neighbors = fixed + weekend.plan.bookings.filter(it => it.start >= morning)
  for start in whistle.ceil_div(300) * 300..=morning - late.library[pin.program].length by 300 {
    moved = Booking { ..pin, start }
    if is_well_spaced(moved, neighbors, late)
        and keeps_first_showing(moved, fixed, weekend.plan)
        and Plan { ..late, bookings: fixed + [moved] }.schedule().refused.is_empty() {
      return true
    }
  }

  false
}

// A pin can't go ahead of its program's first showing. If that was pinned and has gone, the first
// pin to be saved is taken for it, and so can't follow a rerun.
fn keeps_first_showing(moved: Booking, fixed: [Booking], planned: Plan) -> Bool {
  first = planned.entries()
      .first_where(it => it.kind == :premiere and it.slot.shows(moved.program))
      ?.booking()
    else return true
  if fixed.has(first) { return first.start < moved.start }
  not first.is_pinned or fixed.all(it => it.program != moved.program or it.start > moved.start)
}

fn is_well_spaced(moved: Booking, others: [Booking], plan: Plan) -> Bool {
  if not plan.library[moved.program].is_trailer() {
    return others.all(it => it.program != moved.program or (it.start - moved.start).abs() >= 10_800)
  }

  others.all(
    it => not plan.library[it.program].is_trailer() or (it.start - moved.start).abs() > 180
  )
}

fn check_untouched_pins(weekend: Weekend) {
  kept = pins_of(weekend.standby().plan)
  expect pins_of(left_alone(weekend)).filter(pin => not kept.has(pin)) == []
}

fn check_displaced_pins(weekend: Weekend) {
  untouched = pins_of(left_alone(weekend))
  morning = weekend.plan.week.span_of(:saturday).end
  displaced = pins_of(weekend.plan).filter(pin => pin.start < morning and not untouched.has(pin))
  if displaced.any(pin => has_room_for(pin, weekend)) {
    expect pins_of(weekend.standby().plan).size > untouched.size
  }
}

fn check_pinned_programs(weekend: Weekend) {
  (before, after) = (weekend.plan.bookings, weekend.standby().plan.schedule().bookings())
  for id, _ in weekend.plan.library {
    lost = before.count(it => it.program == id and it.is_pinned)
      - after.count(it => it.program == id and it.is_pinned)
    expect lost >= 0
    expect lost == 0 or after.all(it => it.program != id or it.is_pinned or before.has(it))
  }
}

test "a pin that the overrun leaves alone stays at its time" {
  set_time_limit(120s)
  for weekend in of_each_kind(each(0..1000)) { check_untouched_pins(weekend) }
}

test "where a displaced pin has room, one is saved" {
  set_time_limit(120s)
  for weekend in of_each_kind(each(0..1000)) { check_displaced_pins(weekend) }
}

test "no pin is made up, and none comes back unpinned" {
  set_time_limit(120s)
  for weekend in of_each_kind(each(0..1000)) { check_pinned_programs(weekend) }
}

test "a standby keeps the pins that it can, on a weekend from any seed" (seed: Int) {
  set_time_limit(120s)
  for weekend in of_each_kind(seed) {
    check_untouched_pins(weekend)
    check_displaced_pins(weekend)
    check_pinned_programs(weekend)
  }
}
