// How far a fill reaches. This is all that the search for programs knows of what has aired.
import ../rules/schedule { Schedule }
import ../rules/week { Span }
import ./plan { Plan }

pub data Scope {
  // The part of the week that this fill may change.
  window: Span,
  // The part that any fill may change, so that its gaps can still help a target.
  fillable: Span,
}

// The scheduler's fills and refills leave out what has aired.
pub fn Scope.unaired(plan: Plan, window: Span) -> Scope {
  Scope { window: plan.unaired(window), fillable: plan.unaired(plan.week.span()) }
}

// A standby doesn't, since it may be for an earlier game than one that has run long already.
pub fn Scope.of_standby(plan: Plan, window: Span) -> Scope {
  Scope { window, fillable: plan.week.span() }
}

pub fn Scope.open_seconds(self, schedule: Schedule) -> Int { schedule.gap_seconds(@fillable) }
