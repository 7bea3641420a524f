// Libraries of thousands of programs. test/large_library.mjs times them on the built page.
import ../fixtures { episode, plain_week, trailer }
import ../plan_fixtures { late_by }
import ../regular_fixtures { regular }
import ../rules/program { Program }
import ../rules/week { Day, hour, minute }
import ./filler
import ./plan { Plan }
import ./regulars { RegularKind }
import ./sample

// The sample's events, targets and trailers, with drama series of 15, 30, 45 and 60 minutes in
// turn. The first 100 episodes of each have been shown.
fn with_series(count: Int, episodes: Int) -> Plan {
  var plan = Plan { ..sample.plan_for(plain_week()), regulars: Map() }
  plan.library.retain((_, program) => program.is_trailer())
  for series in 0..count {
    for number in 1..=episodes {
      plan.add_program(Program {
        ..episode("Sarja {series + 1}", number, 1),
        length: 15 * minute * (series % 4 + 1) - ((number - 1) % 100 + 1),
        genre: :drama,
        showings_left: 2,
        is_shown_before: number <= 100,
      })
    }
  }

  plan
}

test "thousands of episodes fill a week, and its standby, to within 2 hours" {
  (count, episodes) = each((20, 100), (10, 500))
  var plan = with_series(count, episodes)
  filler.fill(edit plan, plan.week.span(), 1)
  for week in [plan, late_by(plan, 30)] {
    expect week.schedule().refused == []
      and week.schedule().gap_seconds(plan.week.span()) < 2 * hour
  }
}

// Of 300 seeds, only this one leaves over 2 hours of gaps if all three tries use it.
const badly_fitting_seed = 107

test "a fill that starts badly gets a fresh try" {
  var plan = with_series(20, 100)
  filler.fill(edit plan, plan.week.span(), badly_fitting_seed)
  expect plan.schedule().gap_seconds(plan.week.span()) < 2 * hour
}

type Shape = all_lengths | all_new | regular_slots | many_trailers | no_trailers

// Libraries of about 5,000 programs, each of which makes a different part of the work large.
fn large(shape: Shape) -> Plan {
  var plan = if shape == :all_new { with_series(5, 1000) } else { with_series(10, 500) }
  match shape {
    :all_lengths => for id, edit program in plan.library {
      if program.is_trailer() { continue }
      program.length = 20 * minute + id
      program.is_shown_before = true
    }
    :all_new => for _, edit program in plan.library { program.is_shown_before = false }
    :regular_slots => for series, hours in [10, 11, 13, 14, 16, 17, 19, 20, 22, 23] {
      kind = RegularKind.all[series % 2]
      plan.add_regular(regular("Sarja {series + 1}", kind, Day.all, hours))
    }
    :many_trailers => for i in 0..200 {
      plan.add_program(Program { ..trailer("Promo {i}", 10 + 5 * (i % 11)), showings_left: 5 })
    }
    :no_trailers => plan.library.retain((_, program) => not program.is_trailer())
  }

  plan
}

// With no time limit of its own, a test is held to a count of steps, which is the same on any
// machine.
test "no large library makes a fill, a refill or a standby slow" {
  var plan = large(each(Shape.all))
  filler.fill(edit plan, plan.week.span(), 1)
  for i in 0..plan.bookings.size by 5 { plan.bookings[i].is_pinned = true }
  filler.refill(edit plan, plan.week.span(), 2)
  expect late_by(plan, 120).schedule().refused == []
}
