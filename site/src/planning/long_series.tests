// Libraries of thousands of programs. test/large_library.mjs times them on the built page.
import ../fixtures { episode, plain_week }
import ../regular_fixtures { late_by }
import ../rules/program { Program }
import ../rules/week { hour, minute }
import ./filler
import ./plan { Plan }
import ./sample

// The sample's events, targets and trailers, with drama series of 15, 30, 45 and 60 minutes in
// turn. The first 100 episodes of each have been shown.
fn with_series(count: Int, episodes: Int) -> Plan {
  var plan = Plan { ..sample.plan_for(plain_week()), regulars: Map() }
  plan.library.retain((_, program) => program.is_trailer())
  for series in 0..count {
    for number in 1..=episodes {
      plan.add_program(Program {
        ..episode("Sarja {series + 1}", number, 1),
        length: 15 * minute * (series % 4 + 1) - ((number - 1) % 100 + 1),
        genre: :drama,
        showings_left: 2,
        is_shown_before: number <= 100,
      })
    }
  }

  plan
}

test "thousands of episodes fill a week, and its standby, to within 2 hours" {
  (count, episodes) = each((20, 100), (10, 500))
  var plan = with_series(count, episodes)
  filler.fill(edit plan, plan.week.span(), 1)
  for week in [plan, late_by(plan, 30)] {
    expect week.schedule().refused == []
      and week.schedule().gap_seconds(plan.week.span()) < 2 * hour
  }
}
