// Changes to the regular slots.
import ../rules/program { EpisodeNumber, Library }
import ../rules/week { Day }
import ./plan { Plan }
import ./reading { Mistake }
import ./regulars { Regular, RegularKind }
import ./wording

pub data RegularForm {
  series: Text = "",
  kind: RegularKind = :new_episodes,
  // Whether it's on, for each of `Day.all`.
  is_on: List<Bool> = List.filled(7, false),
  starts: Text = "",
  first_rerun: EpisodeNumber = 1,
}

pub fn RegularForm.of(regular: Regular) -> RegularForm {
  RegularForm {
    series: regular.series,
    kind: regular.kind,
    is_on: Day.all.map(day => regular.days.has(day)),
    starts: wording.time_text(regular.starts),
    first_rerun: regular.first_rerun,
  }
}

pub fn RegularForm.regular(self) -> Regular {
  if @series.is_empty() { fail Mistake("Choose a series.") }
  starts = reading.time_of_day(@starts) else fail Mistake("Write the time as 20:30 or 20:30:15.")
  days = Day.all.filter(day => @is_on[Int(day)])
  if days.is_empty() { fail Mistake("Choose at least one day.") }
  Regular { series: @series, kind: @kind, days, starts, first_rerun: @first_rerun }
}

// Adds a slot, or else replaces the one that has the id.
pub fn save(edit plan: Plan, id: Int?, take regular: Regular) {
  claim fails == any other_id, other in old plan.regulars {
    other_id != id
      and other.starts == regular.starts
      and any day in other.days { regular.days.has(day) }
  }

  claim if fails { identical(plan, old plan) }
  claim identical(plan, Plan { ..old plan, regulars: plan.regulars, last_id: plan.last_id })

  for other_id, other in plan.regulars {
    if other_id == id or other.starts != regular.starts { continue }
    day = regular.days.first_where(day => other.days.has(day)) else continue
    fail Mistake(
      "{other.series} has the slot on {day.label} at {wording.time_text(other.starts)} already."
    )
  }

  if id is some(known) { plan.regulars[known] = regular } else { plan.add_regular(regular) }
}

pub fn delete(edit plan: Plan, id: Int) {
  claim identical(plan, Plan { ..old plan, regulars: plan.regulars })

  plan.regulars.retain((other_id, _) => other_id != id)
}
