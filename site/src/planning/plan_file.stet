// The whole plan as a file, so that it can be kept, or taken to another computer.
import json
import ./plan { Plan }
import ./reading { Mistake }
import ./revisions { Revision, Unagreed }
import ./vetting

pub fn write(plan: Plan) -> Text {
  claim json.means_strictly(result, plan)

  json.pretty(json.encode(plan))
}

// Replaces the plan with a file's. It changes nothing unless the file is sound, and she has agreed
// to any rights that it gives back.
pub fn import_into(edit plan: Plan, text: Str, agreed: [Revision] = []) {
  claim if fails { identical(plan, old plan) }

  imported = read(text)
  found = revisions.rights_back(plan.library, imported.library)
  if not found.is_empty() and found != agreed { fail Unagreed { revisions: found } }
  plan = imported
}

fn read(text: Str) -> Plan {
  if text.is_blank() { fail Mistake("That file is empty.") }
  plan = decode(text) catch e {
    if e.cause == :not_json {
      fail Mistake("That file isn't a plan, or it's been cut short.")
    }

    fail Mistake("That file isn't a complete plan ({e}).")
  }

  vetting.check(plan)
  plan
}

// Many of a plan's fields have defaults, so a file that had lost its pins or its library would
// still decode. It has to have all that an export would.
fn decode(text: Str) -> Plan {
  plan = json.decode_strict<Plan>(text)
  (given, whole) = (json.parse(text), json.parse(json.encode(plan)))
  check_has_all(given.root(), whole.root())
  plan
}

fn check_has_all(given: json.Node, whole: json.Node) fails json.Error {
  match whole.value() {
    :object(members) => for member in members {
      part = given.get(member.name) else fail given.at(member.name).error("is needed")
      check_has_all(part, member.value)
    }
    :list(items) => for i, item in items { check_has_all(given.item(i), item) }
    else => {}
  }
}
