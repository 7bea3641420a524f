// What a standby changes, in words.
import ../rules/week { Second, Span, Week }
import ./listing { Entry }
import ./wording

pub table Verb | label: Str {
  longer       | "Longer"
  moved        | "Moved"
  shorter      | "Shorter"
  dropped      | "Dropped"
  added        | "Added"
}

pub data Difference { verb: Verb, name: Text, detail: Text, when: Second }

// It leaves out gaps and unpinned trailers, and goes in order of time. A pin that moves stays
// pinned, so it's never taken for another showing of its program.
pub fn between(planned: [Entry], standby: [Entry], week: Week) -> List<Difference> {
  var arrivals = only_in(standby, planned)
  var differences = List<Difference>()
  for entry in only_in(planned, standby) {
    name = if entry.is_pinned() { "{entry.name} (pinned)" } else { entry.name }
    (was, when) = (entry.span(), entry.span().start)
    (verb, detail) = match arrivals.find_where(other => other.slot.content == entry.slot.content) {
      some(position) => compare(was, arrivals.remove(position).span(), week)
      none => (Verb.dropped, "was {wording.marked_short_day_and_time(week, when)}")
    }

    differences.push(Difference { verb, name, detail, when })
  }

  for entry in arrivals {
    when = entry.span().start
    differences.push(Difference {
      verb: :added,
      name: entry.name,
      detail: wording.marked_short_day_and_time(week, when),
      when,
    })
  }

  differences.sorted_by(difference => difference.when)
}

fn only_in(these: [Entry], those: [Entry]) -> List<Entry> {
  slots = Set.of(those.map(entry => entry.slot))
  listed = these.filter(entry => entry.kind is not (:trailer | :gap) or entry.is_pinned())
  listed.filter(entry => not slots.has(entry.slot))
}

fn compare(was: Span, now: Span, week: Week) -> (Verb, Text) {
  if now.length() == was.length() {
    starts = [was, now].map(span => wording.marked_short_day_and_time(week, span.start))
    return (:moved, starts.join(" → "))
  }

  verb: Verb = if now.length() > was.length() { :longer } else { :shorter }
  (verb, "{wording.marked_from_and_to(week, was)} → {wording.marked_from_and_to(week, now)}")
}
