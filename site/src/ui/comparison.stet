// A standby beside the evening that was planned, and a list of what it changes.
import ../planning/differences { Difference }
import ../planning/listing { Entry }
import ../planning/standby { Standby }
import ../planning/targets
import ../planning/wording
import ../rules/week { Span, hour, minute }
import ./column { Column, Hours }
import ./desk

const column_pixels = 640.0

pub view Comparison(ready: Standby) {
  live entries = ready.plan.entries()
  live changes = differences.between(desk.entries, @entries, desk.week)
  live time_off = ready.time_off(desk.plan)
  live span = with_margins(@time_off)
  live scale = (column_pixels / F64(@span.length() / minute)).clamp(0.8, 3.0)

  <div class="comparison">
    <div class="columns-of-time">
      <div><h3></h3><Hours week={desk.week} span={@span} scale={@scale}/></div>
      <section aria-label="As planned">
        <h3>"As planned"</h3>
        <Column week={desk.week} entries={desk.entries} span={@span} scale={@scale} has_b/>
      </section>
      <section aria-label="The standby">
        <h3>"The standby"</h3>
        <Column week={desk.week} entries={@entries} span={@span} scale={@scale} has_b/>
      </section>
    </div>
    <div class="account">
      <h3>"What changes"</h3>
      <Verdict entries={@entries} window={@time_off}/>
      <Changes changes={@changes.filter(change => change.when < @time_off.end)}/>
      later = @changes.filter(change => change.when >= @time_off.end)
      if not later.is_empty() {
        <h3>"Later in the week, to keep the rules"</h3>
        <Changes changes={later}/>
      }
    </div>
  </div>
}

// It's in whole hours, and shows the end of the game and the start of what follows the window.
fn with_margins(window: Span) -> Span {
  start = max(0, window.start - 20 * minute) / hour * hour
  Span { start, end: min((window.end + 20 * minute).ceil_div(hour) * hour, desk.week.length()) }
}

fn gap_seconds(entries: [Entry], span: Span) -> Int {
  listing.seconds_in(entries.filter(entry => entry.kind == :gap), span)
}

view Verdict(entries: [Entry], window: Span) {
  unfilled = gap_seconds(entries, window)
  afterward = Span { start: window.end, end: desk.week.length() }
  unfilled_later = gap_seconds(entries, afterward) - gap_seconds(desk.entries, afterward)

  <p class="alert verdict" class.success={unfilled == 0} class.warning={unfilled > 0}>
    if unfilled == 0 {
      "It fits to the second"
    } else {
      "It leaves {wording.amount(unfilled)} unfilled"
    }
    ", and is back on the plan at {wording.marked_time(desk.week, window.end)}."
  </p>
  if unfilled_later > 0 {
    <p class="alert warning">
      "It opens {wording.amount(unfilled_later)} of gaps later in the week."
    </p>
  }
  for language in targets.languages {
    shortfall = desk.plan.targets.shortfall(entries, language)
    if shortfall > desk.plan.targets.shortfall(desk.entries, language) {
      <p class="alert warning">
        "{language.label} would be {wording.amount(shortfall)} short of its target."
      </p>
    }
  }
}

view Changes(changes: [Difference]) {
  <ul class="changes">
    for i, change in changes key i {
      <li>
        <span class="badge verb-{change.verb.name}">{change.verb.label}</span>
        <b>{change.name}</b>
        <small>{change.detail}</small>
      </li>
    }
  </ul>
}
