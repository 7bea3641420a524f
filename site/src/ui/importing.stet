// Imports a library or a whole plan. It first asks about any rights that the file gives back, and
// any running times that a library changes.
import fields
import uploads
import extra/data_table { column }
import widgets/dialog
import widgets/toasts
import ../planning/library_sheet
import ../planning/plan_file
import ../planning/reading { Mistake }
import ../planning/revisions { Revision, Unagreed }
import ../planning/wording
import ../rules/program { Program }
import ./desk
import ./navigation

pub table Subject | if_unreadable: Str {
  library         | "Save the file as CSV in UTF-8."
  plan            | "That file couldn't be read as UTF-8 text."
}

data Question { subject: Subject, text: Text, revisions: List<Revision> }

data Row { id: Int, name: Text, showings_left: Text, shown: Text, length: Text }

Row is fields.Fields

var question: Question? = none

task withdraw_question {
  restart on desk.outside_changes

  @question = none
}

pub action import_file(subject: Subject, file: File) {
  queue if running

  text = await Files.read_text(file)
    else return toasts.show("Nothing was imported. {subject.if_unreadable}", kind: :error)
  try_importing(subject, text, [])
}

fn try_importing(subject: Subject, text: Str, agreed: [Revision]) {
  match subject {
    :library => import_library(text, agreed)
    :plan => import_plan(text, agreed)
  } catch e {
    match e {
      Unagreed(it) => @question = Question { subject, text, revisions: it.revisions }
      Mistake(it) => toasts.show("Nothing was imported. {it.message}", kind: :error, duration: 0s)
    }
  }
}

fn import_library(sheet: Str, agreed: [Revision]) {
  var count = 0
  desk.change(plan => count = library_sheet.import_into(edit plan, sheet, agreed: agreed))
  toasts.show("Imported {count.with_noun("program", "programs")}.", kind: :success)
}

fn import_plan(text: Str, agreed: [Revision]) {
  var next = copy desk.plan
  plan_file.import_into(edit next, text, agreed: agreed)
  desk.replace_plan(next)
  navigation.open(:week)
  toasts.show("Imported the plan for {wording.week_name(next.week)}.", kind: :success)
}

fn agree() {
  Question { subject, text, revisions: agreed } = @question.take() else return
  try_importing(subject, text, agreed)
}

// A menu is gone by the time that a file has been chosen, so its item presses a button outside it.
pub fn choose_plan() { Window.click_match("#plan-chooser button", 0) }

pub view PlanChooser() {
  <div id="plan-chooser">
    <uploads.FileButton
      hidden
      accept=".json,application/json"
      multiple={false}
      on.files={for file in value { import_file(:plan, file) }}
    >
      "Choose a plan"
    </uploads.FileButton>
  </div>
}

// It's drawn on every screen, since she may have left the library while the file was read.
pub view ImportQuestion() {
  if @question is some(it) { <Dialog subject={it.subject} revisions={it.revisions}/> }
}

view Dialog(subject: Subject, revisions: [Revision]) {
  live rows = revisions.map(row_for)
  live columns = [
    column("name", "Title", sortable: false),
    column("showings_left", "Showings left", sortable: false, searchable: false),
    column("shown", "Shown before", sortable: false, searchable: false),
    column("length", "Running time", sortable: false, searchable: false),
  ]
  live table = data_table.table(@rows, row => "{row.id}", @columns)

  <dialog.AlertDialog aria-label="Import" class="import-question" on.close={@question = none}>
    programs = revisions.size.with_noun("program", "programs")
    match subject {
      :library => {
        <h2>"Change the rights or running time of {programs}?"</h2>
        <p>
          "An old export gives back showings that have been used, and a remake's row replaces the older program. Any that get rights back are listed first."
        </p>
      }
      :plan => {
        <h2>"Give rights back to {programs}?"</h2>
        <p>
          "The file replaces the whole plan. If it's from before a week was closed, it gives back showings that have been used."
        </p>
      }
    }
    <data_table.Search table={@table} label="Search these programs"/>
    <data_table.Table table={@table} label="Old and new values" class="revisions"/>
    <data_table.Footer table={@table}/>
    <footer>
      <button autofocus on.click={@question = none}>"Cancel"</button>
      <button class="primary" on.click={agree()}>"Import the file"</button>
    </footer>
  </dialog.AlertDialog>
}

fn row_for(revision: Revision) -> Row {
  Row {
    id: revision.id,
    name: revision.was.name(),
    showings_left: old_and_new(revision, it => "{it.showings_left}"),
    shown: old_and_new(revision, it => if it.is_shown_before { "Shown" } else { "Not shown" }),
    length: old_and_new(revision, it => wording.running_time(it.length)),
  }
}

fn old_and_new(revision: Revision, value: fn(Program) -> Text) -> Text {
  (was, now) = (value(revision.was), value(revision.now))
  if was == now { was } else { "{was} → {now}" }
}
