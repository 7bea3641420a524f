// The whole plan as a file, so that it can be kept, or taken to another computer.
import json
import ./plan { Plan }
import ./reading { Mistake }
import ./revisions { Revision, Unagreed, gets_no_rights_back }
import ./titles { key_of }
import ./vetting

pub fn write(plan: Plan) -> Text {
  claim json.spells(result, plan)

  json.encode(plan)
}

// Replaces the plan with a file's. It changes nothing unless the file is sound, and she has agreed
// to any rights that it gives back.
pub fn import_into(edit plan: Plan, text: Str, agreed: [Revision] = []) {
  claim if fails { identical(plan, old plan) }

  // It's the very plan that was exported, with nothing of the old one.
  claim every exported: Plan {
    if succeeds and json.spells(text, exported) { json.is_copy(some(plan), exported) }
  }

  claim if succeeds { vetting.has_no_collisions(plan) }
  claim if succeeds {
    every id, was in old plan.library {
      every _, now in plan.library {
        if key_of(now) == key_of(was) and not gets_no_rights_back(was, now) {
          agreed.has(Revision { id, was, now })
        }
      }
    }
  }

  imported = read(text)
  found = revisions.rights_back(plan.library, imported.library)
  if not found.is_empty() and found != agreed { fail Unagreed { revisions: found } }
  plan = imported
}

fn read(text: Str) -> Plan {
  if text.is_blank() { fail Mistake("That file is empty.") }
  plan = decode(text) catch e {
    if e.cause == :not_json {
      fail Mistake("That file isn't a plan, or it's been cut short.")
    }

    fail Mistake("That file isn't a complete plan ({e}).")
  }

  vetting.check(plan)
  plan
}

// Many of a plan's fields have defaults, so a file that had lost its pins or its library would
// still decode. It has to have all that an export would.
fn decode(text: Str) -> Plan {
  claim every exported: Plan {
    if succeeds and json.spells(text, exported) { json.is_copy(some(result), exported) }
  }

  plan = json.decode_strict<Plan>(text)
  (given, whole) = (json.parse(text), json.parse(write(plan)))
  check_has_all(given.root(), whole.root())
  plan
}

fn check_has_all(given: json.Node, whole: json.Node) fails json.Error {
  match whole.value() {
    :object(members) => for member in members {
      part = given.get(member.name) else fail given.at(member.name).error("is needed")
      check_has_all(part, member.value)
    }
    :list(items) => for i, item in items { check_has_all(given.item(i), item) }
    else => {}
  }
}
