// Imports a library, and first asks about any rights that it gives back or running times that it
// changes.
import fields
import extra/data_table { column }
import widgets/dialog
import widgets/toasts
import ../planning/library_sheet
import ../planning/reading { Mistake }
import ../planning/revisions { Revision, Unagreed }
import ../planning/wording
import ../rules/program { Program }
import ./desk

data Question { sheet: Text, revisions: List<Revision> }

data Row { id: Int, name: Text, showings_left: Text, shown: Text, length: Text }

Row is fields.Fields

var question: Question? = none

task withdraw_question {
  restart on desk.outside_changes

  @question = none
}

pub action import_file(file: File) {
  queue if running

  sheet = await Files.read_text(file)
    else return toasts.show("Nothing was imported. Save the file as CSV in UTF-8.", kind: :error)
  try_importing(sheet, [])
}

fn try_importing(sheet: Str, agreed: [Revision]) {
  var count = 0
  desk.change(plan => count = library_sheet.import_into(edit plan, sheet, agreed: agreed)) catch e {
    match e {
      Unagreed(it) => @question = Question { sheet, revisions: it.revisions }
      Mistake(it) => toasts.show("Nothing was imported. {it.message}", kind: :error, duration: 0s)
    }

    return
  }

  toasts.show("Imported {count.with_noun("program", "programs")}.", kind: :success)
}

fn agree() {
  Question { sheet, revisions: agreed } = @question.take() else return
  try_importing(sheet, agreed)
}

// It's drawn on every screen, since she may have left the library while the file was read.
pub view ImportQuestion() {
  if @question is some(it) { <Dialog revisions={it.revisions}/> }
}

view Dialog(revisions: [Revision]) {
  live rows = revisions.map(row_for)
  live columns = [
    column("name", "Title", sortable: false),
    column("showings_left", "Showings left", sortable: false, searchable: false),
    column("shown", "Shown before", sortable: false, searchable: false),
    column("length", "Running time", sortable: false, searchable: false),
  ]
  live table = data_table.table(@rows, row => "{row.id}", @columns)

  <dialog.AlertDialog aria-label="Import" class="import-question" on.close={@question = none}>
    <h2>
      "Change the rights or running time of {revisions.size.with_noun("program", "programs")}?"
    </h2>
    <p>
      "An old export gives back showings that have been used, and a remake's row replaces the older program. Any that get rights back are listed first."
    </p>
    <data_table.Search table={@table} label="Search these programs"/>
    <data_table.Table table={@table} label="Old and new values" class="revisions"/>
    <data_table.Footer table={@table}/>
    <footer>
      <button autofocus on.click={@question = none}>"Cancel"</button>
      <button class="primary" on.click={agree()}>"Import the file"</button>
    </footer>
  </dialog.AlertDialog>
}

fn row_for(revision: Revision) -> Row {
  Row {
    id: revision.id,
    name: revision.was.name(),
    showings_left: old_and_new(revision, it => "{it.showings_left}"),
    shown: old_and_new(revision, it => if it.is_shown_before { "Shown" } else { "Not shown" }),
    length: old_and_new(revision, it => wording.running_time(it.length)),
  }
}

fn old_and_new(revision: Revision, value: fn(Program) -> Text) -> Text {
  (was, now) = (value(revision.was), value(revision.now))
  if was == now { was } else { "{was} → {now}" }
}
