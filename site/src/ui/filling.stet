// The commands that run the filler, and what they tell the scheduler afterward.
import widgets/toasts
import ../planning/filler
import ../planning/wording
import ../rules/week { Span }
import ./desk

pub fn fill(window: Span) {
  seed = Random.below(1 << 30)
  desk.change(plan => filler.fill(edit plan, window, seed))
  report(window)
}

pub fn refill(window: Span) {
  seed = Random.below(1 << 30)
  desk.change(plan => filler.refill(edit plan, window, seed))
  report(window)
}

pub fn clear(window: Span) { desk.change(plan => filler.clear(edit plan, window)) }

fn report(window: Span) {
  unaired = desk.plan.unaired(window)
  left = desk.schedule.gap_seconds(unaired)
  if unaired.length() == 0 {
    toasts.show("That time has aired, so it stays as it is.")
  } else if left == 0 {
    toasts.show("Filled to the second.", kind: :success, duration: 3s)
  } else {
    toasts.show("No fit was found for {wording.amount(left)}, which stays marked as a gap.")
  }
}
