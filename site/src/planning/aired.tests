// What has aired stays as it is, on drawn weeks with one or two standbys on air. These tests call
// the planning code, and ../aired_on_page.tests has those of the page's buttons and notices.
import random
import ../fixtures { at, show }
import ../plan_fixtures { evenings, late_by, showings, with_game }
import ../rules/program { Program }
import ../rules/slots { Booking }
import ../rules/timetable { Occurrence, Overrun }
import ../rules/week { Day, Second, Span }
import ./filler
import ./listing { Entry }
import ./plan { Plan }
import ./serving
import ./targets { Targets }
import ./turns
import ./weekends { Weekend, of_each_kind, with_regular_slots }

// It goes by the games' times on the schedule.
fn latest_whistle(plan: Plan) -> Second {
  late =
    plan.entries().filter(entry => plan.overruns.any(it => it.occurrence == entry.occurrence()))
  late.last()?.span().end else 0
}

fn aired(plan: Plan) -> List<Entry> {
  listing.during(plan.entries(), Span { start: 0, end: latest_whistle(plan) })
}

// Some showings are taken off first, so that there are gaps and unserved slots to tempt a fill.
fn on_air(weekend: Weekend, seed: Int) -> Plan {
  var plan = copy weekend.plan, rng = random.new(seed)
  plan.bookings.retain(_ => rng.chance(0.8))
  _ = plan.settle()
  plan = Weekend { ..weekend, plan }.standby().plan
  games = plan.entries().filter(it => it.kind == :live).filter_map(it => it.occurrence())
  if rng.chance(0.5) {
    overrun = Overrun { occurrence: games[rng.below(games.size)], minutes: 20 }
    plan = Weekend { plan, overrun }.standby().plan
  }

  _ = plan.settle()
  plan
}

type Command = fill | refill | clear

fn check_commands(take plan: Plan, seed: Int) {
  var rng = random.new(seed)
  gone_out = aired(plan)
  for _ in 0..6 {
    gaps = plan.schedule().gaps().map(gap => listing.opening_around(plan.entries(), gap))
    windows = [plan.week.span(), plan.week.span_of(Day.all[rng.below(7)])] + gaps
    window = windows[rng.below(if rng.chance(0.7) { 2 } else { windows.size })]
    match Command.all[rng.below(3)] {
      :fill => filler.fill(edit plan, window, seed)
      :refill => filler.refill(edit plan, window, seed)
      :clear => filler.clear(edit plan, window)
    }

    expect plan.settle().is_empty()
    expect aired(plan) == gone_out
  }

  unserved = turns.of(plan, plan.entries()).filter(it => it.showing is none)
  missed = serving.outlook(plan).missed.map(it => it.0)
  expect unserved.all(it => it.start >= latest_whistle(plan) or missed.has(it))
}

fn check_weeks(seed: Int) {
  for weekend in of_each_kind(seed) + [with_regular_slots(seed, :wednesday)] {
    check_commands(on_air(weekend, seed), seed)
  }
}

test "no run of fills, refills and clearings changes a second that has aired" {
  set_time_limit(120s)
  check_weeks(each(0..150))
}

test "what has aired stays as it is, in a week from any seed" (seed: Int) {
  set_time_limit(120s)
  check_weeks(seed)
}

test "the gaps that have aired aren't counted on to meet a target" {
  var programs = List.filled_by(9, i => show("Suomi {i}", 60))
  programs.push(Program { ..show("Sápmi", 60), language: :sami, genre: :children })
  var plan = late_by(with_game(evenings(programs), :saturday, 120), 120)
  plan.targets = Targets { sami: 1 }
  filler.fill(edit plan, plan.week.span(), each(1, 2, 3))
  expect showings(plan).size == 4 and showings(plan).any(it => it.ends_with("Sápmi"))
}

test "a standby for an earlier game still rearranges its own evening" {
  var plan = with_game(with_game(evenings([show("Film", 60)]), :tuesday, 120), :saturday, 120)
  plan.bookings = [Booking { program: 1, start: at(:tuesday, 20) }]
  plan.overruns = [Overrun { occurrence: Occurrence { event: 5, day: :saturday }, minutes: 60 }]
  late = late_by(plan, 30)
  expect showings(late) == ["Tue 20:30 Film"] and late.aired_until() == at(:saturday, 21)
}
