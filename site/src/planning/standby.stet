// Works out what to do if a game runs long. The answer is a whole plan, so the rest of the week has
// to keep the rules with it, and it returns to the planned schedule as soon as it can.
//
// disruption.stet finds what the game does to the week, attempt.stet rearranges that by one tactic,
// and standby_cost.stet judges the outcome. standby_pins.stet says what happens to each pin.
import ../rules/timetable { Overrun }
import ../rules/week { Span }
import ./attempt { Attempt, Tactic }
import ./disruption { Disruption, Evening }
import ./plan { Plan }
import ./standby_cost { Cost }
import ./strays

pub data Standby {
  plan: Plan,
  // What it rearranges, from the game's planned end to the return that it aims for.
  window: Span,
}

// From the game's planned end until it really is back on the plan. That's after the window if a
// series that's held up has cost the slots that come next.
pub fn Standby.time_off(self, planned: Plan) -> Span {
  (ours, theirs) = (@plan.schedule(), planned.schedule())
  starts = (ours.slots + theirs.slots).map(slot => slot.span.start).filter(it => it > @window.end)
  for end in [@window.end] + starts.sorted() {
    (some(a), some(b)) = (ours.slot_at(end), theirs.slot_at(end)) else break
    if a == b or (a.is_gap() and b.is_gap()) { return Span { ..@window, end } }
  }

  Span { ..@window, end: planned.week.length() }
}

// It takes the first attempt that costs nothing, or else the cheapest. Returns none if the game
// isn't on the air.
pub fn prepare(planned: Plan, overrun: Overrun) -> Standby? {
  claim if result is some(standby) {
    strays.keeps_new_episodes_to_slots(planned.entries(), standby.plan)
  }

  disruption = try Disruption.of(planned, overrun)
  var tried = List<(Cost, Standby)>(), needs_pins_first = true
  for tactic in tactics_for(disruption.evenings) {
    invariant every (_, it) in tried {
      strays.keeps_new_episodes_to_slots(disruption.planned, it.plan)
    }

    // The filler gets a free hand, and the pins come first only if that always goes badly for them.
    if tactic.are_pins_first and not needs_pins_first { break }

    attempt = Attempt(disruption, tactic)
    cost = Cost.of(attempt, tactic.evening, disruption)
    standby = Standby { plan: attempt.plan, window: tactic.evening.window }
    if cost.is_nothing() { return standby }
    if cost.spares_the_pins() and not tactic.are_pins_first { needs_pins_first = false }
    tried.push((cost, standby))
  }

  tried.min_by(((cost, _)) => cost)?.1
}

// In the order in which they're tried, which also settles a tie.
fn tactics_for(evenings: [Evening]) -> List<Tactic> {
  var free_hand = List<Tactic>()
  for evening in evenings {
    punctual = Tactic { evening, are_pins_first: false, is_punctual: true }
    free_hand.push(punctual)

    // The slots that the game leaves alone stay on time, unless a delay makes room for another.
    if evening.is_slot_hit and not evening.spared.is_empty() {
      free_hand.push(Tactic { ..punctual, is_punctual: false })
    }
  }

  free_hand + free_hand.map(tactic => Tactic { ..tactic, are_pins_first: true })
}
