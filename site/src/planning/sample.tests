import json
import ../fixtures { plain_week }

test "none of the sample's events clash" {
  for id, event in plan_for(plain_week()).events {
    expect not event.runs_past_the_week()
    expect plan_for(plain_week()).events
      .all((other_id, other) => { other_id == id or event.clash_with(other) is none })
  }
}

test "a plan reads back as it was saved" {
  plan = plan_for(plain_week())
  expect json.try_decode<Plan>(json.encode(plan)) == plan
}
