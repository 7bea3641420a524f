// Where the week's seconds have gone, and how near each language is to its target.
import icons { Icon }
import ../planning/listing { Kind }
import ../planning/reasons
import ../planning/serving
import ../planning/targets { Hours }
import ../planning/wording
import ../rules/program { Language }
import ../rules/week { Second }
import ./desk

table Use  | label: Str {
  fixed    | "Fixed events"
  programs | "Programs"
  trailers | "Trailers"
  gaps     | "Gaps"
}

table use_of(kind: Kind) -> Use {
  :news or :live or :feed => :fixed
  :premiere or :rerun     => :programs
  :trailer                => :trailers
  :gap                    => :gaps
}

// A short gap is easy to miss in the grid, so they're listed once there are only this many.
const most_gaps_listed = 6

pub view Seconds(on.select: Second) {
  live totals = Use.all.map(use => {
    listing.seconds_in(desk.entries.filter(entry => use_of(entry.kind) == use), desk.week.span())
  })

  live gaps = desk.schedule.gaps()
  live open = @totals[Int(Use.gaps)]

  <section class="seconds" aria-label="Airtime">
    <h2 class.success={@open == 0}>
      if @open == 0 {
        <Icon name={icons.circle_check}/>
        "Every second is filled"
      } else {
        "{wording.amount(@open)} to fill"
      }
    </h2>
    <div class="shares" aria-hidden="true">
      for use in Use.all {
        <i class={use.name} style.flex-grow={@totals[Int(use)]}></i>
      }
    </div>
    <dl>
      for use in Use.all {
        <div>
          <dt><i class={use.name}></i>{use.label}</dt>
          <dd>{wording.hours_minutes_seconds(@totals[Int(use)])}</dd>
        </div>
      }
      <div class="total">
        <dt>"The week"</dt>
        <dd>{wording.hours_minutes_seconds(@totals.sum())}</dd>
      </div>
    </dl>
    if 0 < @gaps.size <= most_gaps_listed {
      <ul class="gap-list" aria-label="Gaps">
        for gap in @gaps key gap.start {
          <li>
            <button class="link" on.click={on.select(gap.start)}>
              "{wording.amount(gap.length())} at {wording.short_day_and_time(desk.week, gap.start)}"
            </button>
          </li>
        }
      </ul>
    }
  </section>
}

pub view RegularSlots() {
  live outlook = serving.outlook(desk.plan)

  <section class="regulars" aria-label="This week's regular slots">
    <h2><Icon name={icons.repeat}/>"Regular slots this week"</h2>
    <p>
      "{@outlook.served} served · {@outlook.awaiting} awaiting a fill · {@outlook.missed.size} missed"
    </p>
    if not @outlook.missed.is_empty() {
      <ul class="missed" aria-label="Missed slots">
        for i, (turn, miss) in @outlook.missed key i {
          regular = turn.regular
          <li>
            <b>
              "{turn.day.label} {wording.time_text(regular.starts)} · {regular.series} · {regular.kind.label}"
            </b>
            <span>{reasons.of_miss(desk.plan, miss)}</span>
          </li>
        }
      </ul>
    }
  </section>
}

pub view Targets() {
  <section class="targets" aria-label="Language targets">
    <h2>"Language targets"</h2>
    for language in targets.languages { <Target language={language}/> }
  </section>
}

view Target(language: Language) {
  live hours = desk.plan.targets.hours(language)
  live wanted = desk.plan.targets.seconds(language)
  live airtime = targets.airtime(desk.entries, language)

  // The target's mark stands at 80% of the bar, so that going past it shows too.
  live percent = min(100, 80 * @airtime / max(@wanted, 1))

  fn set_hours(hours: Hours) { desk.change(plan => plan.targets.set(language, hours)) }

  <div class="target" data-language={language}>
    <b>{language.label}</b>
    <label>
      "at least"
      <input
        inputmode="decimal"
        aria-label="{language.label} target in hours"
        value={@hours}
        on.change={set_hours(value)}
      />
      "h"
    </label>
    <div class="meter" aria-hidden="true"><i style.width="{@percent}%"></i></div>
    <small class="airtime">{wording.amount(@airtime)}</small>
    if @airtime >= @wanted {
      <small class="verdict success"><Icon name={icons.check}/>"Met"</small>
    } else {
      <small class="verdict">"{wording.amount(@wanted - @airtime)} short"</small>
    }
  </div>
}
