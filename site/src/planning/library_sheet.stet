// The library as a spreadsheet, so that it needn't be typed in a program at a time.
import csv
import unicode
import ../rules/program { Genre, Language, Library, Program, Rating }
import ./catalog { ProgramForm }
import ./plan { Plan }
import ./reading { Mistake }
import ./revisions { Revision, Unagreed, needs_no_consent }
import ./titles { key_of }
import ./wording

const headings: List<Text> = [
  "Title", "Episode", "Length", "Genre", "Language", "Age limit", "Licensed from", "Licensed until",
  "Showings left", "Shown before",
]

// A length always has its hours, since a spreadsheet takes 9:10 for nine hours and ten minutes.
pub fn write(library: Library) -> Text {
  var out = csv.Writer.for_people(',')
  out.write_row(headings)
  for _, program in library {
    form = ProgramForm.of(program)
    out.write_row([
      form.title,
      form.episode,
      wording.hours_minutes_seconds(program.length),
      form.genre.label,
      form.language.label,
      form.rating.label,
      form.licensed_from,
      form.licensed_until,
      form.showings_left,
      if form.is_shown_before { "yes" } else { "no" },
    ])
  }

  out.take_text()
}

// A row replaces the program that has its title and episode, or else is added. It returns the
// number of rows, and changes nothing unless they can all be read and she has agreed to the
// revisions that they make.
pub fn import_into(edit plan: Plan, text: Str, agreed: [Revision] = []) -> Size {
  claim every id, now in plan.library {
    if (old plan).library.get(id) is some(was) {
      needs_no_consent(was, now) or agreed.has(Revision { id, was, now })
    }
  }

  claim if fails { identical(plan, old plan) }

  programs = read(text, plan.library)
  var merged = copy plan
  catalog.merge(edit merged, programs)
  found = revisions.between(plan.library, merged.library)
  if not found.is_empty() and found != agreed { fail Unagreed { revisions: found } }
  plan = merged
  programs.size
}

fn read(text: Str, library: Library) -> List<Program> {
  var reader = csv.reader(text, csv.guess_separator(text))
  if not read_row(edit reader) { fail Mistake("That file is empty.") }
  columns = columns_in(reader.row)
  is_trailer = Map.of(library.values(), program => (key_of(program), program.is_trailer()))
  var programs = List<Program>(), seen = Set<(Text, Int?)>()
  while read_row(edit reader) {
    (row, number) = (reader.row, reader.row_number)
    if row.all(cell => cell.is_blank()) { continue }
    cells = columns.map(column => csv.unescape_formula(row.get(column) else ""))
    program = program_in(cells) catch mistake { fail Mistake("Row {number}: {mistake.message}") }
    if not seen.add(key_of(program)) {
      fail Mistake("Row {number}: {program.name()} is in the file twice.")
    }

    // A trailer is often named after its film, which it would replace.
    if is_trailer.get(key_of(program)) == (not program.is_trailer()) {
      fail Mistake(
        "Row {number}: {program.name()} would be both a program and a trailer. Give the trailer its own title."
      )
    }

    programs.push(program)
  }

  programs
}

fn read_row(edit reader: csv.Reader) -> Bool {
  reader.next() catch _ { fail Mistake("That isn't a CSV file.") }
}

// Where each of the headings is.
fn columns_in(first_row: [Text]) -> List<Size> {
  headings.map(heading => {
    first_row.find_where(cell => is_same_word(cell, heading))
      else fail Mistake("There's no “{heading}” column. Export the library to see them all.")
  })
}

// The cells are in the order of `headings`.
fn program_in(cells: [Text]) -> Program {
  [
    title,
    episode,
    length,
    genre,
    language,
    rating,
    licensed_from,
    licensed_until,
    showings_left,
    shown,
  ] = cells else panic("there's a cell for each heading")
  form = ProgramForm {
    title,
    episode,
    length,
    licensed_from,
    licensed_until,
    showings_left,
    genre: Genre.all[choose("The genre", genre, Genre.all.map(it => it.label))],
    language: Language.all[choose("The language", language, Language.all.map(it => it.label))],
    rating: Rating.all[choose("The age limit", rating, Rating.all.map(it => it.label))],
    is_shown_before: choose("“Shown before”", shown, ["no", "yes"]) == 1,
  }

  form.program()
}

fn choose(subject: Str, cell: Str, labels: [Str]) -> Size {
  labels.find_where(label => is_same_word(label, cell))
    else fail Mistake("{subject} has to be one of these: {labels.join(", ")}.")
}

fn is_same_word(a: Str, b: Str) -> Bool { unicode.name_key(a) == unicode.name_key(b) }
