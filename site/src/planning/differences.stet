// What a standby changes, in words.
import ../rules/slots { Content }
import ../rules/week { Second, Span, Week }
import ./listing { Entry }
import ./wording

pub table Verb | label: Str {
  longer       | "Longer"
  moved        | "Moved"
  shorter      | "Shorter"
  dropped      | "Dropped"
  added        | "Added"
}

pub data Difference { verb: Verb, name: Text, detail: Text, when: Second }

// It leaves out trailers and gaps, and goes in order of time.
pub fn between(planned: [Entry], standby: [Entry], week: Week) -> List<Difference> {
  var arrivals = only_in(standby, planned)
  var differences = List<Difference>()
  for entry in only_in(planned, standby) {
    name = if entry.is_pinned() { "{entry.name} (pinned)" } else { entry.name }
    (was, when) = (entry.span(), entry.span().start)
    (verb, detail) = match arrivals.find_where(
      other => is_same_thing(entry.slot.content, other.slot.content)
    ) {
      some(position) => compare(was, arrivals.remove(position).span(), week)
      none => (Verb.dropped, "was {wording.day_and_time(week, when)}")
    }

    differences.push(Difference { verb, name, detail, when })
  }

  for entry in arrivals {
    when = entry.span().start
    differences.push(Difference {
      verb: :added,
      name: entry.name,
      detail: wording.day_and_time(week, when),
      when,
    })
  }

  differences.sorted_by(difference => difference.when)
}

fn only_in(these: [Entry], those: [Entry]) -> List<Entry> {
  slots = Set.of(those.map(entry => entry.slot))
  these.filter(entry => entry.kind is not (:trailer | :gap) and not slots.has(entry.slot))
}

fn is_same_thing(a: Content, b: Content) -> Bool {
  if a is :program(id, _) { b is :program(other, _) and id == other } else { a == b }
}

fn compare(was: Span, now: Span, week: Week) -> (Verb, Text) {
  if now.length() == was.length() {
    return (
      :moved,
      "{wording.day_and_time(week, was.start)} → {wording.day_and_time(week, now.start)}",
    )
  }

  verb: Verb = if now.length() > was.length() { :longer } else { :shorter }
  (verb, "{wording.from_and_to(week, was)} → {wording.from_and_to(week, now)}")
}
