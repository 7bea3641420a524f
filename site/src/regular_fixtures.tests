// The series that the tests of regular slots start from, on plan_fixtures.tests's `evenings`.
import ./fixtures { episode }
import ./plan_fixtures { evenings }
import ./planning/plan { Plan }
import ./planning/regulars { Regular, RegularKind }
import ./planning/serving
import ./rules/program { Program }
import ./rules/week { Day, hour, minute }

pub fn regular(
  series: Str,
  kind: RegularKind,
  days: [Day],
  hours: Int,
  minutes: Int = 0,
) -> Regular {
  Regular { series, kind, days, starts: hours * hour + minutes * minute }
}

// Six new episodes of an hour, with a slot on Monday, Wednesday and Friday at 20:00.
pub fn routa(showings: Int = 1) -> Plan {
  var plan = evenings(List.filled_by(6, i => Program {
    ..episode("Routa", i + 1, 60),
    showings_left: showings,
  }))

  plan.add_regular(regular("Routa", :new_episodes, [:monday, :wednesday, :friday], 20))
  plan
}

// Four old episodes of half an hour, rerun on weekdays at 19:00 from the second. The third has no
// showings left.
pub fn arkisto() -> Plan {
  var plan = evenings([1, 2, 3, 4].map(number => Program {
    ..episode("Arkisto", number, 30),
    showings_left: if number == 3 { 0 } else { 3 },
    is_shown_before: true,
  }))

  plan.add_regular(Regular { ..regular("Arkisto", :reruns, Day.all[..5], 19), first_rerun: 2 })
  plan
}

// Each episode has a second showing, and there's a slot for it on Tuesday and Thursday at 18:00.
pub fn routa_with_reruns() -> Plan {
  var plan = routa(showings: 2)
  plan.add_regular(regular("Routa", :reruns, [:tuesday, :thursday], 18))
  plan
}

pub fn missed_days(plan: Plan) -> List<Text> {
  serving.outlook(plan).missed.map(((turn, _)) => "{turn.day.short}")
}
