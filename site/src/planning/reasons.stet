// Says why a program can't be where it was wanted, in words that can follow its name and a colon.
import ../rules/ledger { Refusal }
import ../rules/schedule { Refused }
import ../rules/slots { Booking }
import ../rules/week { Week, hour }
import ./edits { Obstacle }
import ./plan { Plan }
import ./serving { Hindrance, Miss }
import ./spacing { soonest_repeat }
import ./turns { Turn }
import ./wording

pub fn name_of(plan: Plan, id: Int) -> Text {
  plan.library.get(id)?.name() else "A deleted program"
}

pub fn of_refusal(plan: Plan, id: Int, refusal: Refusal) -> Text {
  program = plan.library.get(id) else return "it's no longer in the library"
  match refusal {
    :not_in_library | :no_room => "there's no room for it"
    :not_licensed => "its license is for {wording.license(program)}"
    :too_early => "it's rated {program.rating.label}, for {wording.allowed_hours(program.rating)}"
    :no_showings_left => "it has no showings left"
    :waits_for(other) => "{name_of(plan, other)} has to be shown first"
    :overtaken_by(other) =>
      "{name_of(plan, other)} has gone out already, so this would be out of order"
  }
}

pub fn of_obstacle(plan: Plan, id: Int, obstacle: Obstacle) -> Text {
  match obstacle {
    :rule(refusal) => of_refusal(plan, id, refusal)
    :event(event) => "it would run into {plan.events.get(event)?.title else "a fixed event"}"
    :pin(other) => "it would run into {name_of(plan, other)}, which is pinned"
    :needed_by_pin(other) => "that would put {name_of(plan, other)}, which is pinned, out of order"
  }
}

// A line for each showing that a change has cost. It leaves out the filler's trailers, which nobody
// would miss. `week` is the one whose seconds the losses are in.
pub fn of_losses(before: Plan, after: Plan, losses: [Refused], week: Week) -> List<Text> {
  var lines = List<Text>()
  for loss in losses {
    (id, is_pinned) = (loss.booking.program, loss.booking.is_pinned)
    if not is_pinned and (before.library.get(id)?.is_trailer() else false) { continue }
    name = if is_pinned { "{name_of(before, id)} (pinned)" } else { name_of(before, id) }
    when = wording.short_day_and_time(week, loss.booking.start)
    lines.push("{when} {name}: {of_refusal(after, id, loss.reason)}.")
  }

  lines
}

pub fn of_overtaken_pin(plan: Plan, pin: Booking) -> Text {
  day = plan.week.day_at(pin.start).label
  time = wording.time_text(plan.week.time_at(pin.start))
  "The pinned showing of {name_of(plan, pin.program)} on {day} at {time} is now a rerun."
}

pub fn of_miss(plan: Plan, miss: Miss) -> Text {
  match miss {
    :skipped_by_the_clocks => "The clocks skip that time."
    :aired => "That time has aired already."
    :no_episodes => "The library has no episodes of it."
    :none_new => "No new episode is left."
    :none_shown => "No episode has been shown by then."
    :none_to_spare => "No episode that's been shown by then has a showing to spare."
    :none_licensed => "No episode that could be rerun is licensed then."
    :hindered(id, by) => "{name_of(plan, id)} can't go there: {of_hindrance(plan, id, by)}."
  }
}

fn of_hindrance(plan: Plan, id: Int, hindrance: Hindrance) -> Text {
  match hindrance {
    :obstacle(obstacle) => of_obstacle(plan, id, obstacle)
    :past_the_week => "it would run past the end of the week"
    :first_shown_at(start) =>
      "it has its first showing on {wording.marked_full_day_at_time(plan.week, start)}"
    :too_near(start) => {
      when = wording.marked_full_day_at_time(plan.week, start)
      "that's within {soonest_repeat / hour} hours of its showing on {when}"
    }
    :taken_by(others) => {
      programs = others.filter(other => not plan.library[other].is_trailer())
      names = programs.map(other => name_of(plan, other)).join(" and ")
      "the time is taken by {if programs.is_empty() { "trailers" } else { names }}"
    }
  }
}
