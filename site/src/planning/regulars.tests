// Regular slots on drawn weeks. What's right is worked out here from the rules' words, by asking
// the proved schedule, with none of the code that serves them.
import ../rules/week { Second, clock_on, hour }
import ./filler
import ./listing { Entry }
import ./plan { Plan }
import ./serving
import ./weekends { Weekend, with_regular_slots }

// A slot on one of its days. It has no start if the clocks skip that.
data Date { id: Int, slot: Regular, start: Second? }

fn dates_of(plan: Plan) -> List<Date> {
  plan.regulars.keys()
    .flat_map(id => plan.regulars[id].days.map(day => {
      slot = plan.regulars[id]
      second = plan.week.second_at(clock_on(day, slot.starts))
      Date { id, slot, start: if plan.week.time_at(second) == slot.starts { second } else { none } }
    }))
    .sorted_by(date => date.start else 0)
}

fn matches(slot: Regular, entry: Entry, plan: Plan) -> Bool {
  booking = entry.booking() else return false
  plan.library[booking.program].title == slot.series
    and (entry.kind == :premiere) == (slot.kind == :new_episodes)
}

fn on_time(date: Date, plan: Plan) -> Int? {
  plan.entries()
    .first_where(it => it.span().start == date.start and matches(date.slot, it, plan))
    ?.booking()?.program
}

fn due_at(start: Second, slot: Regular, from: Int, plan: Plan) -> Int? {
  ids = plan.library.keys().filter(id => plan.library[id].title == slot.series)
  shown = ids.filter(
    id => plan.library[id].is_shown_before
      or plan.bookings.any(it => it.program == id and it.start < start)
  )
  if slot.kind == :new_episodes {
    return ids.filter(id => not shown.has(id)).min_by(id => plan.library[id].episode else 0)
  }

  shown
    .filter(id => {
      program = plan.library[id]
      plan.bookings.count(it => it.program == id) < program.showings_left
        and program.licensed_from.day_number() <= plan.week.date_number_at(start)
        and plan.week.date_number_at(min(start + program.length, plan.week.length()) - 1)
          <= program.licensed_until.day_number()
    })
    .min_by(id => ((plan.library[id].episode else 0) - from).floor_mod(100))
}

// The episodes that a fill should give the slots. It takes only the first showings that no slot is
// for from the real one.
fn check_episodes(unfilled: Plan, filled: Plan) {
  var model = copy unfilled, next = Map<Int, Int>()
  free = filled.entries()
    .filter(
      it => it.kind == :premiere and not filled.regulars.any((_, slot) => matches(slot, it, filled))
    )
    .filter_map(it => it.booking())
  for date in dates_of(filled) {
    start = date.start else continue
    model.bookings.extend(free.filter(it => it.start < start and not model.bookings.has(it)))
    if due_at(start, date.slot, next.get(date.id) else date.slot.first_rerun, model) is some(id) {
      others = model.bookings.filter(it => it.program == id)
      model.bookings.push(Booking { program: id, start })
      if not model.schedule().refused.is_empty()
          or others.any(
            it => date.slot.kind == :new_episodes or (it.start - start).abs() < 3 * hour
          ) {
        _ = model.bookings.pop()
      }
    }

    expect on_time(date, filled) == on_time(date, model)
    if on_time(date, model) is some(id) { next[date.id] = (model.library[id].episode else 0) + 1 }
  }
}

// The unpinned showings that are new, and of a kind that their series has slots for, but not in
// one.
fn off_time(before: Plan, after: Plan) -> List<Entry> {
  known = before.entries()
  after.entries().filter(entry => {
    dates = dates_of(after).filter(date => matches(date.slot, entry, after))
    not (dates.is_empty() or entry.is_pinned() or known.has(entry))
      and dates.all(it => it.start != entry.span().start)
  })
}

fn check_fills(seed: Int) {
  planned = with_regular_slots(seed, :tuesday).plan
  var cleared = copy planned
  filler.clear(edit cleared, planned.week.span())
  var filled = copy cleared
  filler.fill(edit filled, planned.week.span(), seed)
  check_episodes(cleared, filled)
  expect off_time(cleared, filled) == [] and filled.schedule().refused == []
  expect cleared.bookings.all(it => filled.bookings.has(it))

  for window in [planned.week.span(), planned.week.span_of(Day.all[seed.floor_mod(7)])] {
    var plan = copy planned
    filler.refill(edit plan, window, seed)
    expect off_time(planned, plan) == [] and plan.schedule().refused == []
    expect planned.bookings.all(
      it => plan.bookings.has(it) or (window.has(it.start) and not it.is_pinned)
    )
    if window == planned.week.span() {
      unserved = dates_of(plan).filter(date => on_time(date, plan) is none)
      expect serving.outlook(plan).missed.map(it => it.0.id).sorted()
        == unserved.map(it => it.id).sorted()
    }
  }
}

// Returns how many episodes it delays, and whether it serves a later day's slot with another.
fn check_standby(weekend: Weekend) -> (Int, Bool) {
  (planned, standby) = (weekend.plan, weekend.standby())
  (plan, week) = (standby.plan, planned.week)
  expect plan.schedule().refused == []
  expect plan.schedule().bookings().filter(it => it.start < standby.window.start)
    == planned.schedule().bookings().filter(it => it.start < standby.window.start)

  delayed = off_time(planned, plan)
  for entry in delayed {
    expect dates_of(plan).any(date => {
      date.start is some(due)
        and due < entry.span().start
        and week.day_at(due) == week.day_at(entry.span().start)
        and matches(date.slot, entry, plan)
        and on_time(date, planned) == entry.booking()?.program
    })
  }

  // Only a first showing that's dropped can change what comes after the return. It
  // may be back that day, in a later slot or, if its series has none for it, in the time it freed.
  end = standby.window.end
  firsts = planned.entries().filter(it => it.kind == :premiere and it.span().start < end)
  is_back = firsts.any(first => {
    kinds =
      plan.regulars.values().filter(it => first.name.starts_with(it.series)).map(it => it.kind)
    is_in_later_slot = dates_of(plan)
      .any(it => it.slot.kind == :new_episodes and on_time(it, plan) == first.booking()?.program)
    not plan.entries().has(first)
      and (is_in_later_slot or (kinds.has(:reruns) and not kinds.has(:new_episodes)))
  })

  if not is_back
      and firsts.all(
        first => plan.bookings.any(
          it => plan.span_of(it).end <= end
            and first.slot.shows(it.program)
            and week.day_at(it.start) == week.day_at(first.span().start)
        )
      ) {
    expect plan.schedule().bookings().filter(it => it.start >= end)
      == planned.bookings.filter(it => it.start >= end)
  }

  later = dates_of(plan).filter(date => (date.start else 0) >= end)
  (delayed.size, later.any(it => on_time(it, plan) is some(id) and id != on_time(it, planned)))
}

test "fills give each slot the episode that's due, and a refill leaves each served or missed" {
  set_time_limit(120s)
  check_fills(each(0..400))
}

test "standbys keep series to their slots, apart from delays within the day" {
  set_time_limit(120s)
  _ = check_standby(with_regular_slots(each(0..400), each(Day.tuesday, Day.saturday)))
}

test "the drawn standbys do delay episodes, and serve slots afresh" {
  set_time_limit(120s)
  results = List.filled_by(200, seed => check_standby(with_regular_slots(seed, :tuesday)))
  expect results.count(it => it.0 > 0) >= 10 and results.count(it => it.1) >= 5
}

test "fills and standbys keep the regular slots' rules, in a week from any seed" (
  seed: Int,
  game_day: Day,
) {
  set_time_limit(120s)
  check_fills(seed)
  _ = check_standby(with_regular_slots(seed, game_day))
}
