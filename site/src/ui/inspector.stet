// The facts about the selected slot, and what can be done with it.
import icons { Icon }
import widgets/toasts
import ../planning/edits
import ../planning/listing { Entry }
import ../planning/reasons
import ../planning/wording
import ../rules/slots { Booking }
import ../rules/week { Second }
import ./desk
import ./filling
import ./navigation
import ./placing { ChooseDialog, MoveDialog }

type Question = choose(replacing: Second?) | move(Booking)

// It shows whatever is on the air at `second`, so it follows every change to the plan.
pub view Inspector(second: Second, on.select: Second?) {
  var question: Question? = none

  task withdraw_question {
    restart on desk.outside_changes

    @question = none
  }

  fn finish(start: Second) {
    @question = none
    on.select(start)
  }

  entry = desk.entries.first_where(entry => entry.span().has(second)) else return

  <section class="inspector" aria-label="Selected slot" data-language={entry.language}>
    <header>
      <div>
        <small>"{entry.kind.label} · {desk.week.day_at(entry.span().start).label}"</small>
        <h2>{entry.name}</h2>
      </div>
      <button class="ghost icon small" aria-label="Close" on.click={on.select(none)}>
        <Icon name={icons.x}/>
      </button>
    </header>
    <dl>
      <Fact label="On air">{wording.marked_from_and_to(desk.week, entry.span())}</Fact>
      <Fact label="Length">{wording.amount(entry.span().length())}</Fact>
      if entry.language is some(language) { <Fact label="Language">{language.label}</Fact> }
      if entry.booking() is some(booking) { <Rights booking={booking}/> }
    </dl>
    <div class="buttons">
      if entry.booking() is some(booking) {
        <BookingButtons booking={booking} on.ask={@question = value}/>
      }
      if entry.kind == :live and entry.occurrence() is some(game) {
        <button class="small primary" on.click={navigation.open_standby(game)}>
          "Prepare a standby"
        </button>
      }
      if entry.kind == :gap {
        <button class="small primary" on.click={@question = :choose(none)}>
          "Choose a program…"
        </button>
        <button
          class="small"
          on.click={filling.fill(listing.opening_around(desk.entries, entry.span()))}
        >
          "Fill this gap"
        </button>
      }
    </div>
    <Break start={entry.span().end}/>
  </section>
  match @question {
    some(:choose(replacing)) => <ChooseDialog
      at={replacing else second}
      replacing={replacing}
      on.placed={finish(value)}
      on.close={@question = none}
    />
    some(:move(booking)) => <MoveDialog
      booking={booking}
      on.placed={finish(value)}
      on.close={@question = none}
    />
    none => {}
  }
}

view Fact(label: Str, children: view()) {
  <div><dt>{label}</dt><dd>children()</dd></div>
}

view Rights(booking: Booking) {
  program = desk.plan.library.get(booking.program) else return
  showings = desk.schedule.bookings().filter(other => other.program == booking.program)
  number = showings.count(other => other.start <= booking.start)

  <Fact label="Age limit">"{program.rating.label}, {wording.allowed_hours(program.rating)}"</Fact>
  <Fact label="License">{wording.license(program)}</Fact>
  <Fact label="Showing">
    "{number} of {showings.size} this week, {program.showings_left - showings.size} to spare"
  </Fact>
}

view BookingButtons(booking: Booking, on.ask: Question) {
  fn remove() {
    desk.change(plan => edits.remove(edit plan, booking.start)) catch obstacle {
      why = reasons.of_obstacle(desk.plan, booking.program, obstacle)
      toasts.show("{reasons.name_of(desk.plan, booking.program)} stays: {why}.")
    }
  }

  <button
    class="small"
    class.primary={not booking.is_pinned}
    on.click={desk.change(
      plan => edits.set_pinned(edit plan, booking.start, not booking.is_pinned)
    )}
  >
    <Icon name={if booking.is_pinned { icons.pin_off } else { icons.pin }}/>
    if booking.is_pinned { "Unpin" } else { "Pin" }
  </button>
  <button class="small" on.click={on.ask(:move(booking))}>"Move…"</button>
  <button class="small" on.click={on.ask(:choose(booking.start))}>"Replace…"</button>
  <button class="small icon" aria-label="Remove" data-tip="Remove" on.click={remove()}>
    <Icon name={icons.trash_2}/>
  </button>
}

view Break(start: Second) {
  trailers = listing.break_from(desk.entries, start)

  if trailers.is_empty() { return }

  <h3>"Then a break of {wording.amount(trailers.sum(entry => entry.span().length()))}"</h3>
  <ol class="break">
    for entry in trailers key entry.span().start {
      <li>
        <time>{wording.marked_exact_time(desk.week, entry.span().start)}</time>
        <span>{entry.name}</span>
        <span>{wording.amount(entry.span().length())}</span>
      </li>
    }
  </ol>
}
