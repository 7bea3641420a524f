// A program is known by its title and episode, however the title is capitalized. A series goes by
// its exact title, so the library spells each in one way, and "routa" has to become "Routa" to be
// kept in order with it.
import unicode
import ../rules/program { Library, Program }

// Two programs that have the same key are the same program.
pub fn key_of(program: Program) -> (Text, Int?) {
  (unicode.name_key(program.title), program.episode)
}

// The keys and spellings of some programs, since there may be thousands to look up.
pub type Index { pub readonly ids: Map<(Text, Int?), Int>, spellings: Map<Text, Text> }

pub data Match {
  // The program that has the same title and episode.
  id: Int?,
  // The index's spelling of the title, or the given one if it's new.
  title: Text,
}

pub fn Index.new() -> Index { Index { ids: Map(), spellings: Map() } }

pub fn Index.of(library: Library, except: Int? = none) -> Index {
  var index = Index()
  for id, program in library {
    if id != except { index.add(id, program) }
  }

  index
}

pub fn Index.add(edit self, id: Int, program: Program) {
  key = key_of(program)
  @spellings[key.0] = program.title
  @ids[key] = id
}

pub fn Index.look_up(self, program: Program) -> Match {
  key = key_of(program)
  Match { id: @ids.get(key), title: @spellings.get(key.0) else program.title }
}
