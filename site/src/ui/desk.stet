// The plan that's being worked on. It's saved in the browser, and every change to it can be undone.
import storage
import time
import extra/undo
import ../planning/listing
import ../planning/plan { Plan }
import ../planning/premieres
import ../planning/reasons
import ../planning/sample
import ../planning/turns
import ../rules/schedule { Refused }
import ../rules/week { Week }

var first_plan = sample.plan_for(coming_week())
var history = undo.History<Plan>.new(max_steps: 100)

// What the latest change took off the schedule, and why.
pub var losses: List<Text> = []

// The pinned first showings that it made into reruns.
pub var new_reruns: List<Text> = []

// How often another tab has changed the plan. A question about the plan is withdrawn at each.
pub var outside_changes = 0

live store = storage.slot("plan", @first_plan, on.outside_change: note_outside_change())

pub live plan: Plan = @store.value
pub live week = @plan.week
pub live schedule = @plan.schedule()
pub live entries = listing.entries_of(@schedule, @plan.events)
pub live regular_showings = turns.of(@plan, @entries).filter_map(turn => turn.showing)
pub live is_unreadable = @store.is_unreadable
pub live can_undo = @history.can_undo()
pub live can_redo = @history.can_redo()

fn coming_week() -> Week {
  Week.containing(time.date(Clock.now()))?.next() else panic("this device's clock is centuries out")
}

// Makes a change as one step. If it fails, nothing has changed.
pub fn change<E>(make_change: fn(edit Plan) fails E) fails E {
  change_with_losses(next => {
    make_change(edit next)
    []
  })
}

// The same, for a change that returns the bookings that it has had to take off.
pub fn change_with_losses<E>(make_change: fn(edit Plan) -> List<Refused> fails E) fails E {
  var next = copy @plan
  taken_off = make_change(edit next)
  refused = next.settle()
  if next == @plan { return }
  @losses = reasons.of_losses(@plan, next, taken_off, @week)
    + reasons.of_losses(@plan, next, refused, next.week)

  // Another week's seconds can't be compared with this one's.
  pins = if next.week == @week { premieres.overtaken_pins(@entries, next.bookings) } else { [] }
  @new_reruns = pins.map(pin => reasons.of_overtaken_pin(next, pin))
  @history.record(@plan)
  @store.set(next)
}

// Puts an unrelated plan in this one's place, as one step. Their ids stand for different things, so
// nothing is compared.
pub fn replace_plan(take next: Plan) {
  refused = next.settle()
  (@losses, @new_reruns) = (reasons.of_losses(next, next, refused, next.week), [])
  @history.record(@plan)
  @store.set(next)
}

pub fn undo_change() {
  var restored = copy @plan
  if @history.undo(edit restored) { @store.set(restored) }
  dismiss_losses()
}

pub fn redo_change() {
  var restored = copy @plan
  if @history.redo(edit restored) { @store.set(restored) }
  dismiss_losses()
}

pub fn dismiss_losses() { (@losses, @new_reruns) = ([], []) }

fn note_outside_change() {
  @outside_changes += 1

  // Undoing would now erase the other tab's work.
  @history.clear()
  dismiss_losses()
}
