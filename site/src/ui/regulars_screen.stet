// The regular slots, as a table.
import fields
import icons { Icon }
import extra/data_table { column }
import ../planning/regulars { Regular }
import ../planning/wording
import ../rules/week { clock_on }
import ./desk
import ./forms { Editing }
import ./regular_dialog { RegularDialog }

// `starts` counts from 06:00, so that the rows sort as the day runs.
data Row { id: Int, series: Text, kind: Text, days: Text, starts: Int, time: Text, first: Text }

Row is fields.Fields

pub view RegularsScreen() {
  var editing: Editing? = none

  live rows = desk.plan.regulars.map((id, regular) => row_for(id, regular))
  live columns = [
    column("series", "Series", width: 260),
    column("kind", "Kind"),
    column("days", "Days", sortable: false, width: 220),
    column("starts", "Starts"),
    column("first", "This week starts from", sortable: false),
  ]
  live table =
    data_table.table(@rows, row => "{row.id}", @columns, default_sort: "starts", is_paged: false)

  <div class="sheet">
    <header>
      <hgroup>
        <h2>"Regular slots"</h2>
        <p>"The times that a series has every week. A fill or a refill serves them first."</p>
      </hgroup>
      <button class="primary" on.click={@editing = :new}>
        <Icon name={icons.plus}/>"Add a regular slot"
      </button>
    </header>
    <data_table.Table
      table={@table}
      label="Regular slots"
      empty="No series has a regular slot. A series is the programs that share a title and have episode numbers."
    >
      view cell(row, field) {
        match field {
          "series" => <button class="link" on.click={@editing = :existing(row.id)}>
            {row.series}
          </button>
          "starts" => "{row.time}"
          else => "{@table.cell_text(row, field)}"
        }
      }
    </data_table.Table>
    if @editing is some(editing) {
      <RegularDialog editing={editing} on.close={@editing = none}/>
    }
  </div>
}

fn row_for(id: Int, regular: Regular) -> Row {
  first = regulars.episode_from(desk.plan.library, regular.series, regular.first_rerun)
  Row {
    id,
    series: regular.series,
    kind: regular.kind.label,
    days: wording.day_list(regular.days),
    starts: clock_on(:monday, regular.starts),
    time: wording.time_text(regular.starts),
    first: if regular.kind == :reruns and first is some(number) { "Episode {number}" } else { "" },
  }
}
