import ../fixtures { library_of, plain_week, show }
import ../rules/week { hour }

const pin = Booking { program: 2, start: 5 * hour, is_pinned: true }

test "a program that has grown longer gives way to the pin after it" {
  grown = Booking { program: 1, start: 4 * hour }
  library = library_of([show("Grown", 61), show("Pinned", 60)])
  var plan = Plan { week: plain_week(), library, bookings: [grown, pin] }
  expect plan.settle() == [Refused { booking: grown, reason: :no_room }]
  expect plan.bookings == [pin]
}

test "when showings are cut, a pin keeps its own, and the earliest of the rest stay" {
  others = [0, 1, 2].map(i => Booking { program: 2, start: i * hour })
  library = library_of([show("Other", 60), Program { ..show("Pinned", 60), showings_left: 2 }])
  var plan = Plan { week: plain_week(), library, bookings: others + [pin] }
  expect plan.settle().map(loss => loss.booking) == others[1..]
  expect plan.bookings == [others[0], pin]
}

test "nothing gives way to a pin that would be lost anyway" {
  grown = Booking { program: 1, start: 4 * hour }
  library = library_of([show("Grown", 61), Program { ..show("Pinned", 60), rating: :eighteen }])
  var plan = Plan { week: plain_week(), library, bookings: [grown, pin] }
  expect plan.settle().map(loss => loss.booking) == [pin]
}
