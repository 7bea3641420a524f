// No fill, refill or standby turns a first showing into a rerun. This goes by what the listing
// calls each slot, before and after.
import random
import ../rules/week { Day }
import ./filler
import ./listing { Entry }
import ./plan { Plan }
import ./weekends { Weekend }

// A weekend on which every program is new, and many are shown more than once in an evening.
fn new_season(seed: Int) -> Weekend {
  Weekend { plan: usual, overrun } = Weekend(seed)
  var plan = Plan { ..usual, bookings: [] }, rng = random.new(seed)
  for _, edit program in plan.library {
    program.is_shown_before = false
    program.showings_left += rng.below(3)
  }

  days = if rng.chance(0.5) { [Day.saturday, :sunday] } else { [Day.sunday, :saturday] }
  for day in days { filler.fill(edit plan, plan.week.span_of(day), seed) }
  share_pinned = 0.2 * F64(rng.below(4))
  for edit booking in plan.bookings { booking.is_pinned = rng.chance(share_pinned) }
  Weekend { plan, overrun }
}

fn weekends(seed: Int) -> List<Weekend> { [Weekend(seed), new_season(seed)] }

fn first_showings(plan: Plan) -> List<Entry> { plan.entries().filter(it => it.kind == :premiere) }

// Those of these first showings that are still at their times, but as reruns.
fn made_reruns(firsts: [Entry], after: Plan) -> List<Entry> {
  reruns = after.entries().filter(it => it.kind == :rerun)
  firsts.filter(first => reruns.any(it => it.name == first.name and it.span() == first.span()))
}

fn check_fill_and_refills(seed: Int) {
  for weekend in weekends(seed) {
    (planned, week) = (weekend.plan, weekend.plan.week)
    for window in [week.span(), week.span_of(:saturday), week.span_of(:sunday)] {
      var cleared = copy planned
      filler.clear(edit cleared, window)
      var (filled, refilled) = (copy cleared, copy planned)
      filler.fill(edit filled, window, seed)
      expect made_reruns(first_showings(cleared), filled) == []

      filler.refill(edit refilled, window, seed)
      kept = first_showings(planned).filter(it => cleared.schedule().slots.has(it.slot))
      expect made_reruns(kept, refilled) == []
    }
  }
}

fn check_standby(seed: Int) {
  for weekend in weekends(seed) {
    late = weekend.standby().plan
    expect made_reruns(first_showings(weekend.plan), late) == []

    // One that has moved is the earliest new slot that has its program and its pin.
    (before, after) = (weekend.plan.schedule().slots, late.schedule().slots)
    arrivals = late.entries().filter(it => not before.has(it.slot))
    for first in first_showings(weekend.plan).filter(it => not after.has(it.slot)) {
      expect arrivals.first_where(it => it.slot.content == first.slot.content)?.kind != :rerun
    }
  }
}

test "a fill or a refill of a busy weekend keeps its first showings first" {
  set_time_limit(120s)
  check_fill_and_refills(each(0..200))
}

test "a standby keeps first those that it leaves, and those that it moves" {
  set_time_limit(120s)
  check_standby(each(0..1000))
}

test "so they do on any other weekend" (seed: Int) {
  set_time_limit(120s)
  check_fill_and_refills(seed)
  check_standby(seed)
}
