import ../fixtures { at, episode, lasting, library_of, plain_week, trailer }
import ./plan { Plan }

fn stock_of(programs: List<Program>, bookings: List<Booking>) -> Stock {
  plan = Plan { week: plain_week(), library: library_of(programs), bookings }
  Stock(plan.schedule(), plan.regulars, Wishes { premieres: [] })
}

test "an episode is in turn only after the one before it, which may be booked already" {
  series = [episode("Routa", 1, 30), episode("Routa", 2, 30)]
  stock = stock_of(series, [Booking { program: 1, start: at(:tuesday, 12) }])
  expect not stock.allows(1, lasting(at(:tuesday, 11), 30))
  expect stock.allows(1, lasting(at(:tuesday, 13), 30))
  expect stock.series_distance(Pick { item: 1, start: at(:tuesday, 11) }) == 3600
}

test "a showing that's taken back can be handed out again" {
  var stock = stock_of([episode("Routa", 1, 30)], [])
  stock.hand_out(Pick { item: 0, start: 0 })
  expect not stock.allows(0, lasting(at(:friday, 12), 30))
  stock.take_back(Pick { item: 0, start: 0 })
  expect stock.allows(0, lasting(at(:friday, 12), 30))
}

test "an episode that has been overtaken is never in turn" {
  second = Program { ..episode("Routa", 2, 30), is_shown_before: true }
  expect not stock_of([episode("Routa", 1, 30), second], []).allows(0, lasting(0, 30))
}

test "the episodes after an overtaken one are never in turn, however the library is ordered" {
  series = [5, 1, 4, 2].map(n => Program { ..episode("Routa", n, 30), is_shown_before: n == 2 })
  expect not stock_of(series, []).allows(each(0, 1, 2), lasting(0, 30))

  stock = stock_of([series[0], series[2], series[3]], [])
  expect stock.allows(1, lasting(0, 30)) and not stock.allows(0, lasting(0, 30))
}

test "two episodes with one number don't wait for each other, and the next waits for both" {
  series = [1, 1, 2].map(number => episode("Routa", number, 30))
  expect stock_of(series, []).allows(each(0, 1), lasting(0, 30))

  both = [1, 2].map(id => Booking { program: id, start: at(:monday, 6 + id) })
  noon = lasting(at(:monday, 12), 30)
  expect not stock_of(series, [each(both)]).allows(2, noon)
    and stock_of(series, both).allows(2, noon)
}

test "a trailer that's taken back is no longer part of a break" {
  var stock = stock_of([trailer("Ident", 60)], [Booking { program: 1, start: 0 }])
  stock.hand_out(Pick { item: 0, start: 60 })
  expect stock.break_around(lasting(120, 1)) == lasting(0, 3)
  stock.take_back(Pick { item: 0, start: 60 })
  expect stock.break_around(lasting(120, 1)) == lasting(120, 1)
  expect stock.break_around(lasting(0, 1)) == lasting(0, 1)
}
