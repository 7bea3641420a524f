import ../fixtures { at }
import ../plan_fixtures { closed, filled, late_by, showings, with_film, with_game }
import ../regular_fixtures { missed_days, regular, routa, routa_with_reruns }
import ../rules/week { Day }

fn after_monday_game(plan: Plan) -> Plan { filled(with_game(plan, :monday, 120)) }

test "a new episode that's dropped takes the next slot" {
  plan = late_by(after_monday_game(routa()), 90)
  expect showings(plan) == ["Wed 20:00 new 1", "Fri 20:00 new 2"] and missed_days(plan) == ["Mon"]
  expect plan.schedule().gaps()[0]
    == Span { start: at(:monday, 21, minutes: 30), end: at(:monday, 22) }
  expect showings(filled(closed(plan)))[0] == "Mon 20:00 new 3"
}

test "a series' reruns follow the new episode that's been dropped" {
  plan = late_by(after_monday_game(routa_with_reruns()), 90)
  expect showings(plan) == ["Wed 20:00 new 1", "Thu 18:00 rerun 1", "Fri 20:00 new 2"]
  expect missed_days(plan) == ["Mon", "Tue"]
}

// The three slots are served, and episode 1 is rerun at 18:00 on these days.
fn with_reruns(days: [Day], is_pinned: Bool = false) -> Plan {
  var plan = after_monday_game(routa())
  plan.library[1].showings_left = 1 + days.size
  plan.bookings.extend(days.map(day => Booking { program: 1, start: at(day, 18), is_pinned }))
  plan
}

test "the reruns that would be first showings go, their time is filled, and the others stay" {
  var plan = with_film(with_reruns([:tuesday, :wednesday, :thursday]), 0, false)
  _ = plan.settle()
  expect showings(late_by(plan, 90))
    == ["Tue 18:00 Film", "Wed 20:00 new 1", "Thu 18:00 rerun 1", "Fri 20:00 new 2"]
}

test "a pinned rerun stays, and the slots go on from it" {
  expect showings(late_by(with_reruns([:tuesday], is_pinned: true), 90))
    == ["Tue 18:00 new 1, pinned", "Wed 20:00 new 2", "Fri 20:00 new 3"]
}

test "a pinned episode that's held up takes its pin along" {
  var plan = after_monday_game(routa_with_reruns())
  plan.bookings[2].is_pinned = true
  expect showings(late_by(plan, 90))
    == ["Wed 20:00 new 1", "Thu 18:00 rerun 1", "Fri 20:00 new 2, pinned"]
}

test "an episode is delayed for the pin that follows it, though dropping it would fit exactly" {
  var plan = with_film(after_monday_game(routa_with_reruns()), 0, false)
  plan.library[plan.last_id].length = 90 * 60
  plan.bookings[2].is_pinned = true
  expect showings(late_by(plan, 30)) == ["Mon 20:30 new 1"] + showings(plan)[1..]
}

test "a longer episode pushes out what follows its slot, unless that's pinned" {
  var plan = routa()
  plan.library[1].length += 1
  (is_pinned, shown) = each(
    (false, "Wed 20:00 new 1; Fri 20:00 new 2"),
    (true, "Wed 21:00 Film, pinned; Fri 20:00 new 1"),
  )
  expect showings(late_by(with_film(after_monday_game(plan), at(:wednesday, 21), is_pinned), 90))
      .join("; ")
    == shown
}

test "a series with only a slot for reruns doesn't have its first showing left in that" {
  var plan = with_game(Plan { ..routa(showings: 2), regulars: Map() }, :monday, 120)
  plan.library.retain((id, _) => id == 1)
  plan.add_regular(regular("Routa", :reruns, [:tuesday, :thursday], 18))
  expect showings(filled(plan)) == ["Mon 20:00 new 1", "Tue 18:00 rerun 1"]

  // The freed time is filled last, so Thursday then awaits a fill.
  late = late_by(filled(plan), 90)
  expect showings(late) == ["Tue 19:00 new 1"] and missed_days(late) == ["Tue"]
}
