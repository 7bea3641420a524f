import ../fixtures { week_of }
import ../rules/week { hour }

test "a showing in the repeated hour's second time stays there, in a week that has one" {
  booking = Booking { program: 1, start: 142 * hour }
  var plan = Plan { week: week_of("2027-10-25"), bookings: [booking] }
  expect move_to(edit plan, week_of("2028-10-23")) == [] and plan.bookings == [booking]
  expect move_to(edit plan, week_of("2028-10-30")) == []
  expect plan.bookings == [Booking { ..booking, start: 141 * hour }]
}
