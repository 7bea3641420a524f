// The changes to a program that an import may make only once the scheduler has agreed. A file can't
// tell renewed rights from old figures, or a new cut from a remake.
import ../rules/program { Library, Program }

pub data Revision { id: Int, was: Program, now: Program }

pub spec fn needs_no_consent(was: Program, now: Program) -> Bool {
  now.showings_left <= was.showings_left
    and (now.is_shown_before or not was.is_shown_before)
    and now.length == was.length
}

pub fn Revision.gives_rights_back(self) -> Bool {
  @now.showings_left > @was.showings_left or (@was.is_shown_before and not @now.is_shown_before)
}

// Those that give rights back come first, and otherwise they go by title and episode.
pub fn between(before: Library, after: Library) -> List<Revision> {
  claim every id, now in after {
    if before.get(id) is some(was) {
      needs_no_consent(was, now) or result.has(Revision { id, was, now })
    }
  }

  claim every it in result {
    before.get(it.id) == it.was
      and after.get(it.id) == it.now
      and not needs_no_consent(it.was, it.now)
  }

  var found = List<Revision>()
  for id, now in after {
    revision = Revision { id, was: before.get(id) else continue, now }
    if revision.gives_rights_back() or now.length != revision.was.length { found.push(revision) }
  }

  found.sorted_by(it => (not it.gives_rights_back(), it.was.title[..], it.was.episode else 0))
}
