// The main screen, which has the grid, the buttons that fill it, and the figures beside it.
import icons { Icon }
import ../rules/week { Second }
import ./desk
import ./filling
import ./grid { Grid, Zoom }
import ./summary

var zoom = Zoom.small
var selected: Second? = none

pub view WeekScreen() {
  <div class="week-screen">
    <Toolbar/>
    <Grid zoom={@zoom} selected={@selected} on.select={@selected = value}/>
    <aside aria-label="About the week">
      <summary.Seconds/>
      <summary.Targets/>
    </aside>
  </div>
}

view Toolbar() {
  live whole_week = desk.week.span()
  live has_gaps = not desk.schedule.gaps().is_empty()
  live has_unpinned = desk.schedule.bookings().any(booking => not booking.is_pinned)

  <div class="toolbar">
    <button class.primary={@has_gaps} disabled={not @has_gaps} on.click={filling.fill(@whole_week)}>
      <Icon name={icons.wand_sparkles}/>"Fill the gaps"
    </button>
    <button disabled={not @has_unpinned} on.click={filling.refill(@whole_week)}>
      <Icon name={icons.shuffle}/>"Refill around pins"
    </button>
    <button class="ghost" disabled={not @has_unpinned} on.click={filling.clear(@whole_week)}>
      <Icon name={icons.eraser}/>"Clear unpinned"
    </button>
    <div class="segmented end" role="group" aria-label="Zoom">
      for choice in Zoom.all {
        <button class="small" aria-pressed={@zoom == choice} on.click={@zoom = choice}>
          {choice.label}
        </button>
      }
    </div>
  </div>
}
