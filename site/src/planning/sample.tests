import json
import ../fixtures { plain_week, week_of }
import ./filler
import ./serving { Outlook }

test "none of the sample's events clash" {
  for id, event in plan_for(plain_week()).events {
    expect not event.runs_past_the_week()
    expect plan_for(plain_week()).events
      .all((other_id, other) => { other_id == id or event.clash_with(other) is none })
  }
}

test "a plan reads back as it was saved" {
  plan = plan_for(plain_week())
  expect json.try_decode<Plan>(json.encode(plan)) == plan
}

test "a fill serves all of the sample's regular slots" {
  set_time_limit(120s)
  var plan = plan_for(week_of(each("2027-01-11", "2027-03-22", "2027-10-25")))
  expect serving.outlook(plan) == Outlook { awaiting: 11 }
  filler.fill(edit plan, plan.week.span(), 1)
  expect serving.outlook(plan) == Outlook { served: 11 }
}
