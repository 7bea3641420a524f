// The screen on which the scheduler chooses a game and an overrun, and keeps or airs the standby.
import icons { Icon }
import widgets/toasts
import ../planning/listing { Entry }
import ../planning/running_order
import ../planning/standby { Standby }
import ../planning/wording
import ../rules/timetable { ExtraMinutes, Occurrence, Overrun }
import ../rules/week { Span }
import ./comparison { Comparison }
import ./desk
import ./downloads
import ./filling
import ./navigation

var minutes: ExtraMinutes = 30

pub view StandbyScreen() {
  live games = desk.entries.filter(entry => entry.kind == :live)
  live game = @games.first_where(it => it.occurrence() == navigation.game)?.occurrence()
    else @games.first()?.occurrence()

  <div class="sheet">
    <header>
      <hgroup>
        <h2>"Standby"</h2>
        <p>
          "The evening that you switch to if a game runs long. It follows every change to the week."
        </p>
      </hgroup>
    </header>
    if @game is some(occurrence) {
      if desk.plan.bookings.is_empty() {
        <p class="alert">
          <span>"The week has no programs yet, so there's little to rearrange."</span>
          <button class="link" on.click={filling.fill(desk.week.span())}>
            "Fill the gaps first"
          </button>
        </p>
      }
      <Workbench games={@games} overrun={Overrun { occurrence, minutes: @minutes }}/>
    } else {
      <div class="empty">
        <p>"There's no live event this week, so nothing can run long."</p>
        <button on.click={navigation.open(:events)}>"Go to the fixed events"</button>
      </div>
    }
  </div>
}

view Workbench(games: [Entry], overrun: Overrun) {
  live prepared = standby.prepare(desk.plan, overrun)

  <div class="workbench">
    <div class="choices">
      <ul class="games" aria-label="Live events">
        for game in games key game.span().start {
          occurrence = game.occurrence() else continue
          <Game entry={game} occurrence={occurrence} chosen={overrun}/>
        }
      </ul>
      if @prepared is some(ready) { <Controls overrun={overrun} ready={ready}/> }
    </div>
    if @prepared is some(ready) { <Comparison ready={ready}/> }
  </div>
}

view Game(entry: Entry, occurrence: Occurrence, chosen: Overrun) {
  live kept =
    desk.plan.standbys.filter(it => it.occurrence == occurrence).sorted_by(it => it.minutes)
  live late = desk.plan.overruns.filter(it => it.occurrence == occurrence).sum(it => it.minutes)

  fn show(overrun: Overrun) {
    navigation.open_standby(overrun.occurrence)
    @minutes = overrun.minutes
  }

  fn take_back_overrun() {
    desk.change(plan => plan.overruns.retain(it => it.occurrence != occurrence))
  }

  <li class.chosen={chosen.occurrence == occurrence}>
    <button
      class="plain"
      aria-pressed={chosen.occurrence == occurrence}
      on.click={navigation.open_standby(occurrence)}
    >
      <b>{entry.name}</b>
      <small>"{occurrence.day.label} {wording.marked_from_and_to(desk.week, entry.span())}"</small>
    </button>
    if not @kept.is_empty() {
      <div class="kept">
        for overrun in @kept key overrun.minutes {
          <button class="small" aria-pressed={overrun == chosen} on.click={show(overrun)}>
            "+{overrun.minutes} min"
          </button>
        }
      </div>
    }
    if @late > 0 {
      <p class="late">
        "Has run {@late} min long. "
        <button class="link" on.click={take_back_overrun()}>"Take that back"</button>
      </p>
    }
  </li>
}

view Controls(overrun: Overrun, ready: Standby) {
  live is_kept = desk.plan.standbys.has(overrun)

  fn toggle_keeping() {
    was_kept = @is_kept
    desk.change(plan => if was_kept {
      plan.standbys.retain(it => it != overrun)
    } else {
      plan.standbys.push(overrun)
    })
  }

  // It goes on to the week's end, since a standby can change a later day too.
  fn download() {
    rest_of_week = Span { start: ready.window.start, end: desk.week.length() }
    name = "standby-{desk.week.date_of(overrun.occurrence.day)}-plus-{overrun.minutes}"
    downloads.save_sheet(name, running_order.sheet(ready.plan, rest_of_week))
  }

  // Leaving the screen means that a double click can't make the game run long twice.
  fn put_on_air() {
    desk.change(plan => plan = ready.plan)
    navigation.open(:week)
    toasts.show("The standby is now the week's schedule.", kind: :success)
  }

  <label>
    <span>"If it runs " <b>"{@minutes} minutes"</b> " long"</span>
    <input
      type="range"
      aria-label="Overrun in minutes"
      min="5"
      max="120"
      step="5"
      value={edit @minutes}
    />
  </label>
  <button class.primary={not @is_kept} on.click={toggle_keeping()}>
    <Icon name={if @is_kept { icons.bookmark_x } else { icons.bookmark }}/>
    if @is_kept { "Forget this standby" } else { "Keep this standby" }
  </button>
  <button on.click={download()}><Icon name={icons.download}/>"Download its running order"</button>
  <button on.click={put_on_air()}><Icon name={icons.radio_tower}/>"It ran long: put on air"</button>
}
