// The news, games and feeds that the week is built around, as a table.
import fields
import icons { Icon }
import extra/data_table { column }
import ../planning/wording
import ../rules/timetable { Event }
import ../rules/week { clock_on }
import ./desk
import ./event_dialog { EventDialog }
import ./forms { Editing }

// `starts` counts from 06:00, so that the rows sort as the day runs.
data Row {
  id: Int,
  title: Text,
  kind: Text,
  days: Text,
  starts: Int,
  hours: Text,
  length: Int,
  language: Text,
}

Row is fields.Fields

pub view EventsScreen() {
  var editing: Editing? = none

  live rows = desk.plan.events.map((id, event) => row_for(id, event))
  live columns = [
    column("title", "Title", width: 260),
    column("kind", "Kind"),
    column("days", "Days", sortable: false, width: 220),
    column("starts", "On air"),
    column("length", "Length", numeric: true),
    column("language", "Language"),
  ]
  live table =
    data_table.table(@rows, row => "{row.id}", @columns, default_sort: "starts", is_paged: false)

  <div class="sheet">
    <header>
      <hgroup>
        <h2>"Fixed events"</h2>
        <p>"The bulletins, live events and feeds that everything else has to fit around."</p>
      </hgroup>
      <button class="primary" on.click={@editing = :new}>
        <Icon name={icons.plus}/>"Add an event"
      </button>
    </header>
    <data_table.Table
      table={@table}
      label="Fixed events"
      empty="Nothing is fixed, so the whole week is open."
    >
      view cell(row, field) {
        match field {
          "title" => <button class="link" on.click={@editing = :existing(row.id)}>
            {row.title}
          </button>
          "starts" => "{row.hours}"
          "length" => "{wording.amount(row.length)}"
          else => "{@table.cell_text(row, field)}"
        }
      }
    </data_table.Table>
    if @editing is some(editing) {
      <EventDialog editing={editing} on.close={@editing = none}/>
    }
  </div>
}

fn row_for(id: Int, event: Event) -> Row {
  Row {
    id,
    title: event.title,
    kind: event.kind.label,
    days: wording.day_list(event.days),
    starts: clock_on(:monday, event.starts),
    hours: wording.entered_hours(event),
    length: event.length,
    language: event.language.label,
  }
}
