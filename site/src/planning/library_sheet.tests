import ../fixtures { date, episode, library_of, plain_week, show }
import ./sample

const first_row = "Title;Episode;Length;Genre;Language;Age limit;Licensed from;Licensed until;Showings left;Shown before\n"
const good_row = "routa;2;0:54:10;drama;SÁMI;16;1.1.2027;31.12.2027;3;Yes\n"

fn import_agreeing(edit plan: Plan, text: Str) -> Size {
  import_into(edit plan, text) catch Unagreed(it) {
    import_into(edit plan, text, agreed: it.revisions)
  }
}

fn mistake_in(text: Str) -> Text {
  var plan = Plan { week: plain_week() }
  _ = import_into(edit plan, text) catch Mistake(mistake) {
    return if plan.library.is_empty() { mistake.message } else { "a part was imported" }
  }

  "none"
}

test "an exported library reads back, with awkward titles too" {
  var original = sample.plan_for(plain_week())
  original.add_program(show(`=1+1, "kaksi"; två`, 9))
  var plan = Plan { week: plain_week() }
  expect import_into(edit plan, write(original.library)) == original.library.size
  expect plan.library.values() == original.library.values()
}

test "a Finnish spreadsheet's row updates the episode that's there" {
  var plan = Plan { week: plain_week() }
  plan.add_program(episode("Routa", 1, 50))
  plan.add_program(episode("Routa", 2, 50))
  expect import_agreeing(edit plan, "{first_row}{good_row};;;;;;;;;\n") == 1
  expect plan.library.size == 2
  expect plan.library.get(2) == Program {
    title: "Routa",
    episode: 2,
    length: 3250,
    genre: :drama,
    language: :sami,
    rating: :sixteen,
    licensed_from: date("2027-01-01"),
    licensed_until: date("2027-12-31"),
    showings_left: 3,
    is_shown_before: true,
  }
}

test "a new series that's spelled in two ways becomes one" {
  var plan = Plan { week: plain_week() }
  _ = import_into(edit plan, "{first_row}{good_row}{good_row.replace("routa;2", "ROUTA;3")}")
  expect plan.library.values().map(it => it.name()) == ["routa, ep. 2", "routa, ep. 3"]
}

test "a trailer that's named after its film doesn't replace the film" {
  var plan = Plan { week: plain_week() }
  plan.add_program(show("Viimeinen lossi", 105))
  row = "Viimeinen lossi;;0:00:30;Trailer;Finnish;S;1.1.2027;31.12.2027;50;no"
  expect import_into(edit plan, "{first_row}{row}") fails Mistake {
    message: "Row 2: Viimeinen lossi would be both a program and a trailer. Give the trailer its own title.",
  }

  expect plan.library.get(1) == show("Viimeinen lossi", 105)
}

test "a row updates a program or a trailer, but never turns one into the other" {
  number: Int? = each(none, 1)
  there = Program { ..show("Routa", 50), episode: number, genre: each(Genre.all) }
  row = Program { ..there, title: each("Routa", "ROUTA"), length: 30, genre: each(Genre.all) }
  var plan = Plan { week: plain_week() }
  plan.add_program(there)
  is_imported = (import_agreeing(edit plan, write(library_of([row]))) catch _ { 0 }) == 1
  expect is_imported == ((there.genre == :trailer) == (row.genre == :trailer))
  expect plan.library.values()
    == [if is_imported { Program { ..row, title: "Routa" } } else { there }]
}

test "one bad row stops the import, and is named" {
  expect mistake_in("") == "That file is empty."
  expect mistake_in("Title,Length\n").starts_with("There's no “Episode” column.")
  expect mistake_in("{first_row}{good_row}{good_row}")
    == "Row 3: routa, ep. 2 is in the file twice."
  expect mistake_in("{first_row}{good_row}{good_row.replace(";16;", ";;")}")
    == "Row 3: The age limit has to be one of these: S, 7, 12, 16, 18."
  expect mistake_in("{first_row}Short;;5:00\n").starts_with("Row 2: The genre")
}

test "a bad row has the number that a spreadsheet shows, counting empty lines" {
  expect mistake_in("{first_row}\n{good_row}\n\n{good_row}")
    == "Row 6: routa, ep. 2 is in the file twice."
}

type Few = Int where 0 <= it <= 2

data Figures { showings: Few, is_shown_before: Bool, extra_seconds: Few }

fn with_figures(number: Int, it: Figures) -> Program {
  Program {
    ..episode("Routa", number + 1, 1),
    length: 60 + it.extra_seconds,
    showings_left: it.showings,
    is_shown_before: it.is_shown_before,
  }
}

test "an import asks about just the rights that grow and lengths that change, rights first" (
  drawn: List<(Figures, Figures)>,
) {
  var plan = Plan { week: plain_week() }, rows = List<Program>()
  var rights = List<Int>(), lengths = List<Int>()
  for i, (was, now) in drawn {
    plan.add_program(with_figures(i, was))
    rows.push(with_figures(i, now))
    if now.showings > was.showings or (was.is_shown_before, now.is_shown_before) == (true, false) {
      rights.push(i + 1)
    } else if now.extra_seconds != was.extra_seconds {
      lengths.push(i + 1)
    }
  }

  rows.push(show("Gala", 60))
  text = write(library_of(rows)).replace("Routa", "ROUTA")
  var asked = List<Int>()
  _ = import_into(edit plan, text) catch Unagreed(it) {
    asked = it.revisions.map(revision => revision.id)
    import_into(edit plan, text, agreed: it.revisions)
  }

  expect asked == rights + lengths
  expect plan.library.values() == rows
}

test "her agreement doesn't cover what has changed since she was asked" {
  var plan = Plan { week: plain_week() }
  plan.add_program(show("Gala", 60))
  (was, now) = (show("Gala", 60), show("Gala", 61))
  plan.library[1].showings_left = 0
  expect import_into(edit plan, write(library_of([now])), agreed: [
    Revision { id: 1, was, now },
  ]) fails Unagreed { .. }
}
