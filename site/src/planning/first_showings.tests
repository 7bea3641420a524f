// No fill, refill or standby turns a first showing into a rerun. These tests call the planning
// code, and go by what the listing calls each slot, before and after.
// ../first_showings_on_page.tests has those of the page's buttons and notices.
import ../fixtures { at, library_of, plain_week, show, trailer }
import ../plan_fixtures { late_by, saturday_game }
import ../rules/program { Program }
import ../rules/slots { Booking }
import ../rules/week { Span }
import ./filler
import ./listing { Entry }
import ./plan { Plan }
import ./turns
import ./weekends { of_each_kind }
import ./wording

fn gala(showings: Int) -> Program { Program { ..show("Gala", 60), showings_left: showings } }

fn showings(plan: Plan) -> List<Text> {
  plan.entries().filter(it => it.booking() is not none).map(it => {
    pin = if it.is_pinned() { ", pinned" } else { "" }
    "{wording.short_day_and_time(plan.week, it.span().start)} {it.kind.label}{pin}"
  })
}

test "a refill may put a first showing back, ahead of a rerun that's pinned" {
  bookings = [
    Booking { program: 1, start: at(:tuesday, 20) },
    Booking { program: 1, start: at(:saturday, 20), is_pinned: true },
  ]
  var plan = Plan { week: plain_week(), library: library_of([gala(2)]), bookings }
  filler.refill(edit plan, plan.week.span_of(:tuesday), 1)
  expect showings(plan) == ["Tue 06:00 First showing", "Sat 20:00 Rerun, pinned"]
}

test "a trailer may run before its pinned showing" {
  bookings = [Booking { program: 1, start: at(:saturday, 20), is_pinned: true }]
  var plan = Plan { week: plain_week(), library: library_of([trailer("Ident", 30)]), bookings }
  filler.fill(edit plan, Span { start: 0, end: 30 }, 1)
  expect showings(plan) == ["Mon 06:00 Trailer", "Sat 20:00 Trailer, pinned"]
}

// The game ends at 20:00 on Saturday, and then Gala is on at these hours, pinned or not.
fn after_overrun(minutes: Int, program: Program, planned: [(Int, Bool)]) -> List<Text> {
  var plan = saturday_game()
  plan.add_program(program)
  plan.bookings = planned.map(((hours, is_pinned)) => Booking {
    program: 2,
    start: at(:saturday, hours),
    is_pinned,
  })

  showings(late_by(plan, minutes))
}

test "a standby drops a first showing that has room only after its rerun" {
  expect after_overrun(30, gala(2), [(20, each(false, true)), (21, true)])
    == ["Sat 21:00 First showing, pinned"]
}

test "a first showing that's moved takes its pin along, and may still be repeated" {
  expect after_overrun(30, gala(2), [(20, true)])
    == ["Sat 20:30 First showing, pinned", "Sat 00:00 Rerun"]
}

test "a pinned rerun that's moved may follow another" {
  expect after_overrun(120, gala(3), [(20, false), (21, true), (22, true)])
    == ["Sat 22:00 First showing, pinned", "Sat 01:00 Rerun, pinned"]
}

fn first_showings(plan: Plan) -> List<Entry> { plan.entries().filter(it => it.kind == :premiere) }

// Those of these first showings that are still at their times, but as reruns.
fn made_reruns(firsts: [Entry], after: Plan) -> List<Entry> {
  reruns = after.entries().filter(it => it.kind == :rerun)
  firsts.filter(first => reruns.any(it => it.name == first.name and it.span() == first.span()))
}

fn check_fill_and_refills(seed: Int) {
  for weekend in of_each_kind(seed) {
    (planned, week) = (weekend.plan, weekend.plan.week)
    for window in [week.span(), week.span_of(:saturday), week.span_of(:sunday)] {
      var cleared = copy planned
      filler.clear(edit cleared, window)
      var (filled, refilled) = (copy cleared, copy planned)
      filler.fill(edit filled, window, seed)
      expect made_reruns(first_showings(cleared), filled) == []

      filler.refill(edit refilled, window, seed)
      kept = first_showings(planned).filter(it => cleared.schedule().slots.has(it.slot))
      expect made_reruns(kept, refilled) == []
    }
  }
}

fn check_standby(seed: Int) {
  for weekend in of_each_kind(seed) {
    late = weekend.standby().plan
    expect made_reruns(first_showings(weekend.plan), late) == []

    // One that has moved is the earliest new slot that has its program and its pin, unless that's a
    // rerun which a regular slot has called for.
    in_slots = turns.of(late, late.entries())
      .filter(it => it.regular.kind == :reruns)
      .filter_map(it => it.showing?.start)
    (before, after) = (weekend.plan.schedule().slots, late.schedule().slots)
    arrivals =
      late.entries().filter(it => not (before.has(it.slot) or in_slots.has(it.span().start)))
    for first in first_showings(weekend.plan).filter(it => not after.has(it.slot)) {
      expect arrivals.first_where(it => it.slot.content == first.slot.content)?.kind != :rerun
    }
  }
}

test "a fill or a refill of a busy weekend keeps its first showings first" {
  set_time_limit(120s)
  check_fill_and_refills(each(0..200))
}

test "a first showing that a standby leaves or moves is still the first" {
  set_time_limit(120s)
  check_standby(each(0..1000))
}

test "fills, refills and standbys keep first showings first, on a weekend from any seed" (
  seed: Int,
) {
  set_time_limit(120s)
  check_fill_and_refills(seed)
  check_standby(seed)
}
