// The changes to a program that an import may make only once the scheduler has agreed. A file can't
// tell renewed rights from old figures, or a new cut from a remake.
import ../rules/program { Library, Program }
import ./titles { key_of }

pub data Revision { id: Int, was: Program, now: Program }

// What the scheduler has to agree to before a file can be imported.
pub data Unagreed { revisions: List<Revision> }

pub spec fn gets_no_rights_back(was: Program, now: Program) -> Bool {
  now.showings_left <= was.showings_left and (now.is_shown_before or not was.is_shown_before)
}

pub spec fn needs_no_consent(was: Program, now: Program) -> Bool {
  gets_no_rights_back(was, now) and now.length == was.length
}

pub spec fn has_no_twins(library: Library) -> Bool {
  every id, program in library {
    every other_id, other in library { id == other_id or key_of(program) != key_of(other) }
  }
}

pub fn Revision.gives_rights_back(self) -> Bool {
  @now.showings_left > @was.showings_left or (@was.is_shown_before and not @now.is_shown_before)
}

// Those that give rights back come first, and otherwise they go by title and episode.
pub fn between(before: Library, after: Library) -> List<Revision> {
  claim every id, now in after {
    if before.get(id) is some(was) {
      needs_no_consent(was, now) or result.has(Revision { id, was, now })
    }
  }

  claim every it in result {
    before.get(it.id) == it.was
      and after.get(it.id) == it.now
      and not needs_no_consent(it.was, it.now)
  }

  var found = List<Revision>()
  for id, now in after {
    revision = Revision { id, was: before.get(id) else continue, now }
    if revision.gives_rights_back() or now.length != revision.was.length { found.push(revision) }
  }

  found.sorted_by(it => (not it.gives_rights_back(), it.was.title[..], it.was.episode else 0))
}

// The programs that would get rights back if another library took this one's place. Its ids may be
// from another computer, so they say nothing.
pub fn rights_back(before: Library, other: Library) -> List<Revision> {
  proved require has_no_twins(other)
  claim every id, was in before {
    every _, now in other {
      if key_of(now) == key_of(was) and not gets_no_rights_back(was, now) {
        result.has(Revision { id, was, now })
      }
    }
  }

  var by_key = Map<(Text, Int?), Program>(), after = Library()
  for _, now in other {
    invariant every id, it in other { _rest.has(id) or by_key.get(key_of(it)) == it }

    by_key[key_of(now)] = now
  }

  for id, was in before {
    invariant every done, it in before {
      _rest.has(done) or after.get(done) == by_key.get(key_of(it))
    }

    invariant every done, _ in after { not _rest.has(done) }

    after[id] = by_key.get(key_of(was)) else continue
  }

  between(before, after).filter(it => it.gives_rights_back())
}
