// The whole plan as a file, so that it can be kept, or taken to another computer.
import json
import ./plan { Plan }

pub fn write(plan: Plan) -> Text {
  claim json.means_strictly(result, plan)

  json.pretty(json.encode(plan))
}
