import ../fixtures { at, episode, event, library_of, plain_week, show }
import ../rules/program { Program }
import ../rules/week { Day, hour, minute }
import ./drawn { DrawnPlan }
import ./filler

fn plan_of(programs: List<Program>, wishes: List<(Int, Second)>) -> Plan {
  bookings = wishes.map(((program, start)) => Booking { program, start })
  var plan = Plan { week: plain_week(), library: library_of(programs), bookings, last_id: 98 }
  plan.add_event(event("News", :news, [:monday], starts: (12, 0), minutes: 10))
  plan
}

fn order_of(plan: Plan) -> List<(Int, Second)> {
  plan.schedule().bookings().map(booking => (booking.program, booking.start))
}

test "a placed program is pinned, and pushes out just what it overlaps" {
  programs = [show("A", 60), show("B", 60), show("C", 60), show("D", 61)]
  var plan = plan_of(programs, [(1, 0), (2, hour), (3, 3 * hour)])
  expect place(edit plan, 4, hour) == []
  expect order_of(plan) == [(1, 0), (4, hour), (3, 3 * hour)]
  expect plan.schedule().bookings().map(booking => booking.is_pinned) == [false, true, false]
}

test "events, pins and the week's end don't give way" {
  var plan = plan_of([show("A", 60), show("B", 60)], [(1, hour)])
  set_pinned(edit plan, hour, true)
  expect place(edit plan, 2, 1) fails Obstacle.pin(1)
  expect place(edit plan, 2, 2 * hour - 1) fails Obstacle.pin(1)
  expect place(edit plan, 2, at(:monday, 11) + 1) fails Obstacle.event(99)
  expect place(edit plan, 2, 167 * hour + 1) fails Obstacle.rule(:no_room)
  _ = place(edit plan, 2, hour, replacing: hour)
  expect order_of(plan) == [(2, hour)]
}

test "a last showing is taken back from the filler, but not from a pin" {
  var plan = plan_of([show("A", 60)], [(1, 0)])
  expect place(edit plan, 1, 2 * hour)
    == [Refused { booking: Booking { program: 1, start: 0 }, reason: :no_showings_left }]
  expect order_of(plan) == [(1, 2 * hour)]
  expect place(edit plan, 1, 0) fails Obstacle.rule(:no_showings_left)
  _ = place(edit plan, 1, 2 * hour + minute, replacing: 2 * hour)
  expect order_of(plan) == [(1, 2 * hour + minute)]
}

test "an episode can't push out the one that it has to follow" {
  var plan = plan_of([episode("Routa", 1, 60), episode("Routa", 2, 60)], [(1, 0)])
  expect place(edit plan, 2, hour - 1) fails Obstacle.rule(:waits_for(1))
}

test "a first showing stays while a pinned episode follows it" {
  var plan = plan_of([episode("Routa", 1, 60), episode("Routa", 2, 60)], [(1, 0), (2, hour)])
  set_pinned(edit plan, hour, true)
  expect remove(edit plan, 0) fails Obstacle.needed_by_pin(2)
  expect place(edit plan, 1, 3 * hour, replacing: 0) fails Obstacle.needed_by_pin(2)

  set_pinned(edit plan, hour, false)
  remove(edit plan, 0)
  expect plan.settle().map(refused => refused.reason) == [:waits_for(1)]
}

test "moving a first showing keeps the episodes that still follow it" {
  var plan = plan_of([episode("Routa", 1, 60), episode("Routa", 2, 60)], [(1, 0), (2, 2 * hour)])
  _ = place(edit plan, 1, hour, replacing: 0)
  expect order_of(plan) == [(1, hour), (2, 2 * hour)]
}

data Move { program: u8, day: Day, evening_minute: u8, replaces: u8? }

test "a placing either changes nothing, or keeps every pin" (drawn: DrawnPlan, moves: List<Move>) {
  set_time_limit(120s)
  var plan = drawn.plan()
  filler.fill(edit plan, plan.week.span(), 1)
  for move in moves[..min(moves.size, 8)] {
    _ = plan.settle()
    before = copy plan
    id = before.library.keys()[move.program % before.library.size]
    start = plan.week.span_of(move.day).start + 13 * hour + Int(move.evening_minute) * minute
    replacing = if move.replaces is some(i) { before.bookings.get(i % 4)?.start } else { none }
    _ = place(edit plan, id, start, replacing: replacing) catch _ {
      expect plan == before
      continue
    }

    after = plan.schedule().bookings()
    expect after.has(Booking { program: id, start, is_pinned: true })
    expect before.bookings.all(it => not it.is_pinned or it.start == replacing or after.has(it))
  }
}
