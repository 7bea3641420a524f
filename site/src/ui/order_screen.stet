// One day's running order, to read, print or download.
import icons { Icon }
import extra/data_table { column }
import ../planning/running_order
import ../planning/wording
import ../rules/week { Day }
import ./desk
import ./downloads

var day = Day.monday

pub view OrderScreen() {
  live lines = running_order.lines(desk.plan, desk.week.span_of(@day))
  live columns = [
    column("starts", "Starts", sortable: false, width: 100),
    column("title", "Title", sortable: false, width: 320),
    column("kind", "Kind", sortable: false, width: 140),
    column("language", "Language", sortable: false, width: 110),
    column("age_limit", "Age limit", sortable: false, width: 100),
    column("length", "Length", sortable: false, width: 100, numeric: true),
    column("ends", "Ends", sortable: false, width: 100, numeric: true),
  ]
  live table = data_table.table(@lines, line => "{line.second}", @columns, is_paged: false)

  fn download() {
    downloads.save_sheet(
      "week-of-{desk.week.monday}",
      running_order.sheet(desk.plan, desk.week.span()),
    )
  }

  <div class="sheet">
    <header>
      <hgroup>
        <h2>"{@day.label} {wording.full_date(desk.week.date_of(@day))}"</h2>
        <p>"The running order from 06:00 to 06:00, with every trailer."</p>
        if running_order.legend(desk.week, @day, @lines) is some(legend) { <p><b>{legend}</b></p> }
      </hgroup>
      <button class="no-print" on.click={Window.print()}>
        <Icon name={icons.printer}/>"Print the day"
      </button>
      <button class="primary no-print" on.click={download()}>
        <Icon name={icons.download}/>"Download the week"
      </button>
    </header>
    <div class="segmented no-print" role="group" aria-label="Day">
      for choice in Day.all {
        <button aria-pressed={@day == choice} on.click={@day = choice}>{choice.short}</button>
      }
    </div>
    <data_table.Table table={@table} label="Running order" cards={false} class="order">
      view cell(line, field) {
        if field == "title" {
          <span data-kind={line.kind}>{line.title}</span>
        } else {
          {@table.cell_text(line, field)}
        }
      }
    </data_table.Table>
  </div>
}
