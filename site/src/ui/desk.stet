// The plan that's being worked on, which is saved in the browser.
import storage
import time
import ../planning/listing
import ../planning/plan { Plan }
import ../planning/sample
import ../rules/week { Week }

var first_plan = sample.plan_for(coming_week())
live store = storage.slot("plan", @first_plan)

pub live plan: Plan = @store.value
pub live week = @plan.week
pub live schedule = @plan.schedule()
pub live entries = listing.entries_of(@schedule, @plan.events)

fn coming_week() -> Week {
  Week.containing(time.date(Clock.now()))?.next() else panic("this device's clock is centuries out")
}
