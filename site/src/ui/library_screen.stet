// The library as a table, with how much use this week makes of each program.
import fields
import icons { Icon }
import time { Date }
import uploads
import extra/data_table { DataTable, column }
import ../planning/catalog
import ../planning/library_sheet
import ../planning/wording
import ../rules/program { Program }
import ./desk
import ./downloads
import ./forms { Editing }
import ./importing
import ./program_dialog { ProgramDialog }

data Row {
  id: Int,
  name: Text,
  length: Int,
  genre: Text,
  language: Text,
  rating: Text,
  licensed_from: Date,
  licensed_until: Date,
  showings_left: Int,
  this_week: Int,
  status: Text,
  is_off_air: Bool,
}

Row is fields.Fields

pub view LibraryScreen() {
  var editing: Editing? = none

  live bookings = desk.schedule.bookings()
  live rows = desk.plan.library.map(
    (id, program) => row_for(id, program, @bookings.count(booking => booking.program == id))
  )
  live columns = [
    column("name", "Title"),
    column("length", "Length", numeric: true, searchable: false),
    column("genre", "Genre", filter: true),
    column("language", "Language", filter: true),
    column("rating", "Age limit", filter: true, searchable: false),
    column("licensed_from", "Licensed from", searchable: false),
    column("licensed_until", "Until", searchable: false),
    column("showings_left", "Showings left", numeric: true, searchable: false),
    column("this_week", "Used this week", numeric: true, searchable: false),
    column("status", "Status", filter: true),
  ]
  live table = data_table.table(@rows, row => "{row.id}", @columns, default_sort: "name")

  <div class="sheet">
    <header>
      <hgroup>
        <h2>"Library"</h2>
        <p>"The programs and trailers that the gaps are filled from."</p>
      </hgroup>
      <uploads.FileButton
        accept=".csv,text/csv"
        multiple={false}
        on.files={for file in value { importing.import_file(:library, file) }}
      >
        <Icon name={icons.upload}/>"Import CSV"
      </uploads.FileButton>
      <button on.click={downloads.save_sheet("library", library_sheet.write(desk.plan.library))}>
        <Icon name={icons.download}/>"Export CSV"
      </button>
      <button class="primary" on.click={@editing = :new}>
        <Icon name={icons.plus}/>"Add a program"
      </button>
    </header>
    <DataTable table={@table} label="Library" empty="There's nothing to fill the week with yet.">
      view cell(row, field) {
        match field {
          "name" => <button class="link" on.click={@editing = :existing(row.id)}>{row.name}</button>
          "length" => "{wording.running_time(row.length)}"
          "licensed_from" => "{wording.full_date(row.licensed_from)}"
          "licensed_until" => "{wording.full_date(row.licensed_until)}"
          "status" => <span
            class="badge"
            class.warning={row.is_off_air}
            class.primary={row.status == "New"}
          >
            {row.status}
          </span>
          else => "{@table.cell_text(row, field)}"
        }
      }
    </DataTable>
    if @editing is some(editing) {
      <ProgramDialog editing={editing} on.close={@editing = none}/>
    }
  </div>
}

fn row_for(id: Int, program: Program, this_week: Int) -> Row {
  why_off_air = catalog.why_off_air(desk.plan, program)
  Row {
    id,
    name: program.name(),
    length: program.length,
    genre: program.genre.label,
    language: program.language.label,
    rating: program.rating.label,
    licensed_from: program.licensed_from,
    licensed_until: program.licensed_until,
    showings_left: program.showings_left,
    this_week,
    status: why_off_air else if program.is_shown_before { "Shown before" } else { "New" },
    is_off_air: why_off_air is not none,
  }
}
