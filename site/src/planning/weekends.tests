// Busy weekends with a game on Saturday, drawn from a seed. The filler spends a small library on
// the first days of an open week, so here the weekdays are shut, and the evening after the game is
// filled first. A test passes both a run of fixed seeds and a generated one to `Weekend`.
import random { Rng }
import ../fixtures { event, show, trailer, week_of }
import ../plan_fixtures { saturday_game }
import ../regular_fixtures { regular }
import ../rules/program { Program, Rating }
import ../rules/timetable { Occurrence, Overrun }
import ../rules/week { Day, Span, Week, minute }
import ./differences
import ./filler
import ./plan { Plan }
import ./regular_form
import ./regulars { Regular, RegularKind }
import ./standby { Standby }

pub data Weekend { plan: Plan, overrun: Overrun }

const game = Occurrence { event: 1, day: :saturday }
const relay = 3

pub fn Weekend.new(seed: Int) -> Weekend {
  var rng = random.new(seed)
  week = week_of(one_of(edit rng, ["2027-01-11", "2027-03-22", "2027-10-25"]))
  var plan = Plan { ..saturday_game(), week }
  add_other_events(edit plan, edit rng)
  add_library(edit plan, edit rng)

  final_whistle = plan.timetable().span_of(game)?.end else panic("the game is on the air")
  evening = Span { start: final_whistle, end: plan.week.span_of(:saturday).end }
  filler.fill(edit plan, evening, seed)
  filler.fill(edit plan, plan.week.span(), seed)
  expect plan.settle().is_empty()

  share_pinned = one_of(edit rng, [0.0, 0.1, 0.3])
  for edit booking in plan.bookings { booking.is_pinned = rng.chance(share_pinned) }
  minutes = one_of(edit rng, [1, 5, 15, 30, 30, 45, 60, 60, 90, 120, 240, 720])
  Weekend { plan, overrun: Overrun { occurrence: game, minutes } }
}

// A weekend on which every program is new, and many are shown more than once in an evening.
fn new_season(seed: Int) -> Weekend {
  Weekend { plan: usual, overrun } = Weekend(seed)
  var plan = Plan { ..usual, bookings: [] }, rng = random.new(seed)
  for _, edit program in plan.library {
    program.is_shown_before = false
    program.showings_left += rng.below(3)
  }

  days = if rng.chance(0.5) { [Day.saturday, :sunday] } else { [Day.sunday, :saturday] }
  for day in days { filler.fill(edit plan, plan.week.span_of(day), seed) }
  share_pinned = 0.2 * F64(rng.below(4))
  for edit booking in plan.bookings { booking.is_pinned = rng.chance(share_pinned) }
  Weekend { plan, overrun }
}

pub fn of_each_kind(seed: Int) -> List<Weekend> {
  [Weekend(seed), new_season(seed), with_regular_slots(seed, :saturday)]
}

// A week that's open from the game's day on, and whose series have regular slots. Some are added
// only after it's been filled.
pub fn with_regular_slots(seed: Int, game_day: Day) -> Weekend {
  Weekend { plan: usual, overrun } = Weekend(seed)
  var plan = Plan { ..usual, bookings: [] }, rng = random.new(seed +% 1)
  plan.events[game.event].days = [game_day]
  plan.events[relay].days = Day.all[..min(Int(game_day), 5)]
  for _ in 0..2 + rng.below(5) { add_slot(edit plan, edit rng) }
  filler.fill(edit plan, plan.week.span(), seed)
  expect plan.settle().is_empty()
  if rng.chance(0.3) { add_slot(edit plan, edit rng) }

  share_pinned = one_of(edit rng, [0.0, 0.1, 0.3])
  for edit booking in plan.bookings { booking.is_pinned = rng.chance(share_pinned) }
  Weekend { plan, overrun: Overrun { ..overrun, occurrence: Occurrence { ..game, day: game_day } } }
}

fn add_slot(edit plan: Plan, edit rng: Rng) {
  (series, kind) = (one_of(edit rng, ["Routa", "Kaamos"]), one_of(edit rng, RegularKind.all))
  days = Day.all.filter(_ => rng.chance(0.6))
  (hours, minutes) = (one_of(edit rng, [16, 20, 20, 20, 21, 21, 22, 23, 3, 5]), 30 * rng.below(2))
  slot = Regular {
    ..regular(series, kind, days, hours, minutes: minutes),
    first_rerun: 1 + rng.below(5),
  }

  // One that shares a day and time with another is refused.
  regular_form.save(edit plan, none, slot) catch _ {}
}

pub fn Weekend.standby(self) -> Standby {
  standby.prepare(@plan, @overrun) else panic("the game is on the air")
}

fn one_of<T: Copy>(edit rng: Rng, choices: [T]) -> T { choices[rng.below(choices.size)] }

fn add_other_events(edit plan: Plan, edit rng: Rng) {
  plan.add_event(event("Daytime", :feed, Day.all, starts: (6, 4), minutes: 9 * 60 + 56))
  plan.add_event(event("Relay", :feed, Day.all[..5], starts: (16, 0), minutes: 14 * 60))
  plan.add_event(event("Sunday night", :feed, [:sunday], starts: (23, 0), minutes: 7 * 60))
  if rng.chance(0.6) {
    starts = one_of(edit rng, [(20, 0), (20, 30), (21, 0)])
    plan.add_event(event("News", :news, [:saturday, :sunday], starts: starts, minutes: 15))
  }

  if rng.chance(0.2) {
    plan.add_event(event("Late game", :live, [:saturday], starts: (22, 0), minutes: 60))
  }

  if rng.chance(0.6) {
    plan.add_event(event("Night", :feed, [:saturday], starts: (0, 0), minutes: 6 * 60))
  }
}

fn add_library(edit plan: Plan, edit rng: Rng) {
  for seconds in [10, 20, 30, 60, 90] { plan.add_program(trailer("Trailer {seconds}", seconds)) }
  plan.add_program(Program { ..trailer("Scary", 40), rating: :sixteen, showings_left: 3 })
  for title in ["Routa", "Kaamos"] {
    shown = rng.below(2)
    for number in 1..=2 + rng.below(3) {
      program = draw_program(title, plan.week, edit rng)
      plan.add_program(Program { ..program, episode: number, is_shown_before: number <= shown })
    }
  }

  for i in 0..3 + rng.below(10) {
    plan.add_program(draw_program("Single {i}", plan.week, edit rng))
  }
}

// Some licenses begin or end at the midnight that follows the game.
fn draw_program(title: Str, week: Week, edit rng: Rng) -> Program {
  minutes = one_of(edit rng, [15, 30, 30, 45, 60, 60, 90])
  var program = Program {
    ..show(title, minutes),
    length: minutes * minute - one_of(edit rng, [0, 0, 30, 100, 170]),
    rating: one_of(edit rng, [Rating.all_ages, :all_ages, :seven, :twelve, :sixteen, :eighteen]),
    showings_left: 1 + rng.below(3),
    is_shown_before: rng.chance(0.6),
  }

  match rng.below(10) {
    0 => program.licensed_until = week.date_of(:saturday)
    1 => program.licensed_from = week.date_of(:sunday)
    else => {}
  }

  program
}

// The tests that use them would pass on empty evenings, so this makes sure that they have work to
// do.
test "the weekends' standbys move and drop pins, and reach into the next day" {
  var moved_pins = 0, dropped_pins = 0, later_changes = 0
  for seed in 0..200 {
    weekend = Weekend(seed)
    Standby { plan, window } = weekend.standby()
    lines = differences.between(weekend.plan.entries(), plan.entries(), plan.week)
    moved_pins += Int(lines.any(it => it.verb == :moved and it.name.ends_with("(pinned)")))
    dropped_pins += Int(lines.any(it => it.verb == :dropped and it.name.ends_with("(pinned)")))
    later_changes += Int(lines.any(it => it.when >= window.end))
  }

  expect [moved_pins, dropped_pins, later_changes].all(count => count >= 10)
}
