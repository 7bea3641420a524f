// The main screen, which has the grid, the buttons that fill it, and the figures beside it.
import icons { Icon }
import ../planning/clock_change
import ../planning/wording
import ../rules/week { Second }
import ./desk
import ./filling
import ./grid { Grid, Zoom }
import ./inspector { Inspector }
import ./summary

var zoom = Zoom.small
var selected: Second? = none

fn reveal_slot(second: Second) {
  @selected = second
  Window.focus("slot-{second}")
}

pub view WeekScreen() {
  <div class="week-screen">
    <div><Toolbar/><AiredUntil/><ClockChange/></div>
    <Grid
      zoom={@zoom}
      selected={@selected}
      on.select={@selected = if @selected == value { none } else { value }}
    />
    <aside aria-label="About the week">
      if @selected is some(second) {
        <Inspector second={second} on.select={@selected = value}/>
      }
      <summary.Seconds on.select={reveal_slot(value)}/>
      if not desk.plan.regulars.is_empty() { <summary.RegularSlots/> }
      <summary.Targets/>
      if @selected is none { <Guide/> }
    </aside>
  </div>
}

view Toolbar() {
  live whole_week = desk.week.span()
  live has_gaps = not desk.schedule.gaps().is_empty()
  live has_unpinned = desk.schedule.bookings().any(booking => not booking.is_pinned)

  <div class="toolbar">
    <button class.primary={@has_gaps} disabled={not @has_gaps} on.click={filling.fill(@whole_week)}>
      <Icon name={icons.wand_sparkles}/>"Fill the gaps"
    </button>
    <button disabled={not @has_unpinned} on.click={filling.refill(@whole_week)}>
      <Icon name={icons.shuffle}/>"Refill around pins"
    </button>
    <button class="ghost" disabled={not @has_unpinned} on.click={filling.clear(@whole_week)}>
      <Icon name={icons.eraser}/>"Clear unpinned"
    </button>
    <div class="segmented end" role="group" aria-label="Zoom">
      for choice in Zoom.all {
        <button class="small" aria-pressed={@zoom == choice} on.click={@zoom = choice}>
          {choice.label}
        </button>
      }
    </div>
  </div>
}

view AiredUntil() {
  live end = desk.plan.aired_until()

  if @end == 0 { return }

  // The week's end would otherwise read as Sunday at 06:00.
  when = if @end == desk.week.length() {
    "its end"
  } else {
    wording.marked_full_day_at_time(desk.week, @end)
  }

  <p class="alert aired-until">
    <b>"The week has aired up to {when}."</b>
    " Filling and clearing leave that as it is."
  </p>
}

view ClockChange() {
  live effects = clock_change.effects(desk.plan)

  if @effects.is_empty() { return }

  <section class="alert warning clock-change" aria-label="Clock change">
    <p><b>{clock_change.announcement(desk.week)}</b></p>
    <ul>
      for i, line in @effects key i { <li>{line}</li> }
    </ul>
  </section>
}

view Guide() {
  <section class="guide">
    <h2>"How it works"</h2>
    <ol>
      <li><b>"Fill the gaps"</b>" with programs and trailers from the library."</li>
      <li><b>"Click a slot"</b>" to pin or replace it, or drag it to another time."</li>
      <li><b>"Refill"</b>" around your pins until you like what you see."</li>
      <li><b>"Click a game"</b>" to prepare a standby, in case it runs long."</li>
    </ol>
    <p>
      "A slot has its language's color, which is stronger for a first showing. Yellow and black mark a short gap, and two arrows a showing in its regular slot."
    </p>
  </section>
}
