// Fills, clears and refills a part of the week, which is called the window. `fill`, `clear` and
// `refill` leave out of it what has aired.
import ../rules/program { Language, Library, Program }
import ../rules/schedule { Schedule }
import ../rules/slots { Booking, Slot, is_first_showing, no_two_start_together }
import ../rules/week { Second, Span }
import ./listing
import ./plan { Plan }
import ./premieres { Premiere }
import ./regulars
import ./scope { Scope }
import ./search { Search }
import ./serving
import ./stock { Stock }
import ./strays
import ./targets
import ./taste { Pace }
import ./wishes { Wishes }

// Each try at a fill presses harder for the language targets than the one before.
const leads = [10, 40, 100]

// The plan doesn't have the slot's program at any earlier time.
spec fn has_nothing_ahead_of(slot: Slot, plan: Plan) -> Bool {
  every booking in plan.bookings {
    not slot.shows(booking.program) or booking.start >= slot.span.start
  }
}

// It's pinned, or isn't wholly inside the window.
spec fn is_out_of_reach(slot: Slot, window: Span) -> Bool {
  slot.content is :program(_, true) or slot.span.start < window.start or window.end < slot.span.end
}

spec fn adds_nothing_before(second: Second, before: [Booking], after: [Booking]) -> Bool {
  every booking in after { booking.start >= second or before.has(booking) }
}

// Keeps every program that's there.
pub fn fill(edit plan: Plan, window: Span, seed: Int) {
  spec before = (old plan).schedule()
  claim every i, slot in before.slots {
    if is_first_showing(slot, before.slots[..i], before.library) {
      has_nothing_ahead_of(slot, plan)
    }
  }

  claim strays.keeps_new_episodes_to_slots((old plan).entries(), plan)
  claim adds_nothing_before((old plan).aired_until(), old plan.bookings, plan.bookings)

  entries = plan.entries()
  wishes = Wishes { premieres: premieres_of(plan) }
  fill_as_wished(edit plan, Scope.unaired(plan, window), seed, wishes)
  _ = strays.remove(edit plan, entries)
}

pub fn fill_as_wished(edit plan: Plan, scope: Scope, seed: Int, wishes: Wishes) {
  claim every first in wishes.premieres {
    if (old plan).bookings.has(first.booking) {
      every booking in plan.bookings { not booking.is_ahead_of(first.booking) }
    }
  }

  claim adds_nothing_before(scope.window.start, old plan.bookings, plan.bookings)

  booked = Set.of(plan.bookings)
  loose = trailers_beside_gaps(plan.schedule())
  release(edit plan, scope.window, booking => loose.has(booking.start))

  var best = try_filling(plan, scope, seed, wishes, leads[0]), next_seed = seed
  for lead in leads[1..] {
    invariant adds_nothing_before(scope.window.start, old plan.bookings, best.bookings)

    flaws = flaws_of(best, scope)
    if flaws == (0, 0) { break }
    other = try_filling(copy plan, scope, next_seed, wishes, lead)

    // Where pressing harder makes no difference, the same seed would only repeat a bad fit.
    if other.bookings == best.bookings { next_seed = seed +% 1 }
    if flaws_of(other, scope) < flaws { best = other }
  }

  // The search only proposes, and a schedule doesn't know which showing was meant to be the first.
  plan = best
  kept = wishes.premieres.map(it => it.booking).filter(first => booked.has(first))
  plan.bookings.retain(booking => not kept.any(first => booking.is_ahead_of(first)))
}

pub fn clear(edit plan: Plan, window: Span) {
  claim adds_nothing_before((old plan).aired_until(), old plan.bookings, plan.bookings)
  claim every slot in (old plan).schedule().slots {
    if slot.booking() is some(booking) and booking.start < (old plan).aired_until() {
      plan.bookings.has(booking)
    }
  }

  release(edit plan, plan.unaired(window), _ => true)
}

// The pins, and the first showings that they follow, whether or not those have aired.
pub fn pins_and_their_episodes(take plan: Plan) -> List<Booking> {
  release(edit plan, plan.week.span(), _ => true)
  plan.bookings
}

pub fn refill(edit plan: Plan, window: Span, seed: Int) {
  spec before = (old plan).schedule()
  claim every i, slot in before.slots {
    if is_first_showing(slot, before.slots[..i], before.library) and is_out_of_reach(slot, window) {
      has_nothing_ahead_of(slot, plan)
    }
  }

  claim strays.keeps_new_episodes_to_slots((old plan).entries(), plan)
  claim adds_nothing_before((old plan).aired_until(), old plan.bookings, plan.bookings)

  (entries, planned) = (plan.entries(), premieres_of(plan))
  scope = Scope.unaired(plan, window)
  spared = needed_by_reruns(plan, scope.window, planned)
  release(edit plan, scope.window, booking => not spared.has(booking))
  kept = planned.filter(it => plan.bookings.has(it.booking))
  fill_as_wished(edit plan, scope, seed, Wishes { premieres: kept })
  _ = strays.remove(edit plan, entries)
}

// Where a series has regular slots, a refill doesn't let another day's unpinned rerun become a
// first showing. These are the first showings that it has to keep for that, since no slot puts them
// back.
fn needed_by_reruns(plan: Plan, window: Span, planned: [Premiere]) -> List<Booking> {
  var at_risk =
    planned.filter(it => regulars.has_slot(plan.library[it.booking.program], plan.regulars))
  var needed = List<Booking>()
  while not at_risk.is_empty() {
    var trial = copy plan
    release(edit trial, window, booking => not needed.has(booking))
    kept = planned.filter(it => trial.bookings.has(it.booking))
    trial.bookings.extend(serving.episodes_for(trial, window, Wishes { premieres: kept }))
    firsts = Set.of(premieres_of(trial).map(it => it.booking).filter(it => not it.is_pinned))

    // Keeping the last one keeps the earlier episodes too.
    last = at_risk.find_last_where(it => it.reruns.any(rerun => firsts.has(rerun))) else break
    needed.push(at_risk.remove(last).booking)
  }

  needed
}

fn premieres_of(plan: Plan) -> List<Premiere> {
  spec schedule = plan.schedule()
  claim every i, slot in schedule.slots {
    if is_first_showing(slot, schedule.slots[..i], schedule.library)
        and slot.booking() is some(booking) {
      plan.bookings.has(booking) and any premiere in result { premiere.booking == booking }
    }
  }

  premieres.among(plan.entries())
}

// Removes the chosen bookings that are wholly inside the window, apart from pins and the first
// showings that those left must follow.
fn release(edit plan: Plan, window: Span, is_chosen: fn(Booking) -> Bool) {
  claim every slot in (old plan).schedule().slots {
    if slot.booking() is some(booking) and is_out_of_reach(slot, window) {
      plan.bookings.has(booking)
    }
  }

  claim every booking in plan.bookings { (old plan.bookings).has(booking) }

  schedule = plan.schedule()
  inside = schedule.slots.filter(slot => slot.span.within(window) == slot.span)
  going = Set.of(
    inside.filter_map(slot => slot.booking()).filter(it => not it.is_pinned and is_chosen(it))
  )
  bookings = schedule.bookings()
  prove every slot in schedule.slots {
    if slot.booking() is some(booking) { bookings.has(booking) }
  }

  proof no_two_start_together(schedule.slots, plan.week.length())
  prove every booking in going {
    not booking.is_pinned and any slot in inside { slot.span.start == booking.start }
  }

  prove every slot in inside {
    schedule.slots.has(slot) and window.start <= slot.span.start and slot.span.end <= window.end
  }

  var needed = episodes_leading_to(bookings.filter(booking => not going.has(booking)), plan.library)

  // The bookings are in order, so it's an episode's first showing that takes it out of `needed`.
  plan.bookings = []
  for at, booking in bookings {
    invariant every done in bookings[..at] { going.has(done) or plan.bookings.has(done) }
    invariant every kept in plan.bookings { bookings.has(kept) }

    if needed.swap_remove(booking.program) or not going.has(booking) { plan.bookings.push(booking) }
  }
}

// The ids of the episodes that have to be shown this week, ahead of these bookings.
pub fn episodes_leading_to(bookings: [Booking], library: Library) -> Set<Int> {
  var latest = Map<Text, Program>()
  for booking in bookings {
    program = library[booking.program]
    if program.is_shown_before or not program.is_episode() { continue }
    edit known = latest.get_or_insert(program.title, program)
    if known.precedes(program) { known = program }
  }

  var leading = Set<Int>()
  for id, program in library {
    last = latest.get(program.title) else continue
    if not program.is_shown_before and program.precedes(last) { _ = leading.add(id) }
  }

  leading
}

// The starts of the trailers that touch a gap, even through others. They were cut to a length that
// no longer matters, so their seconds are better added to the gap.
pub fn trailers_beside_gaps(schedule: Schedule) -> Set<Int> {
  var starts = Set<Int>()
  for slots in [schedule.slots, schedule.slots.reversed()] {
    var is_beside_gap = false
    for slot in slots {
      is_beside_gap = slot.is_gap() or (is_beside_gap and is_trailer(slot, schedule.library))
      if is_beside_gap and not slot.is_gap() { _ = starts.add(slot.span.start) }
    }
  }

  starts
}

fn is_trailer(slot: Slot, library: Library) -> Bool {
  slot.content is :program(id, _) and library.get(id) is some(program) and program.is_trailer()
}

// The regular slots are served first. But a first showing that the search places gives its series'
// later slots another episode to rerun, so what follows one is worked out again.
fn try_filling(take plan: Plan, scope: Scope, seed: Int, wishes: Wishes, lead: Int) -> Plan {
  claim adds_nothing_before(scope.window.start, old plan.bookings, result.bookings)

  var rest = scope.window
  while rest.length() > 0 {
    booked = plan.bookings.size
    episodes = serving.episodes_for(plan, rest, wishes)
    plan.bookings.extend(episodes)
    (picks, end) = search_gaps(plan, Scope { ..scope, window: rest }, seed, wishes, lead)
    plan.bookings.truncate(booked)
    plan.bookings.extend((episodes + picks).filter(it => scope.window.start <= it.start < end))
    rest.start = end
  }

  plan
}

// It stops at such a first showing, and returns how far it has come.
fn search_gaps(
  plan: Plan,
  scope: Scope,
  seed: Int,
  wishes: Wishes,
  lead: Int,
) -> (List<Booking>, Second) {
  schedule = plan.schedule()
  entries = listing.entries_of(schedule, plan.events)
  owed = Language.all.map(language => plan.targets.shortfall(entries, language))
  pace = Pace(owed, scope.open_seconds(schedule), lead)

  stock = Stock(schedule, plan.regulars, wishes)
  var search = Search(stock, pace, wishes.favorites, seed)
  for gap in schedule.gaps() {
    search.fill(gap.within(scope.window))
    if search.end_of_new_episode() is some(end) { return (search.bookings(), end) }
  }

  (search.bookings(), scope.window.end)
}

// The seconds that are left unfilled, and then those by which the targets are out of reach.
fn flaws_of(plan: Plan, scope: Scope) -> (Int, Int) {
  schedule = plan.schedule()
  entries = listing.entries_of(schedule, plan.events)
  unfilled = schedule.gap_seconds(scope.window)
  open_elsewhere = scope.open_seconds(schedule) - unfilled
  shortfall = targets.languages.sum(language => plan.targets.shortfall(entries, language))
  (unfilled, max(0, shortfall - open_elsewhere))
}
