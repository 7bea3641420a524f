// The dialogs in which a program is put at a time by hand.
import text_search
import widgets/combobox
import widgets/dialog
import ../planning/edits { Spot }
import ../planning/listing
import ../planning/reading
import ../planning/reasons
import ../planning/wording
import ../rules/slots { Booking }
import ../rules/week { Day, Second, clock_on }
import ./desk

const most_choices = 100

data Choice { id: Int, name: Text, facts: Text, length: Int, objection: Text? }

// Returns the reason if the program can't go there.
pub fn try_placing(id: Int, start: Second, replacing: Second?) -> Text? {
  desk.change_with_losses(
    plan => edits.place(edit plan, id, start, replacing: replacing)
  ) catch obstacle {
    return "{reasons.name_of(desk.plan, id)} can't go there: {reasons.of_obstacle(desk.plan, id, obstacle)}."
  }

  none
}

// Those that may go there come first, led by the longest that would push nothing else out.
fn choices_at(start: Second, replacing: Second?) -> List<Choice> {
  spot = Spot(desk.plan, start, replacing)
  choices = desk.plan.library.map((id, program) => Choice {
    id,
    name: program.name(),
    facts: "{program.genre.label} · {program.language.label} · {program.rating.label}",
    length: program.length,
    objection: spot.obstacle_to(id).map(obstacle => reasons.of_obstacle(desk.plan, id, obstacle)),
  })

  slot = desk.schedule.slot_at(start) else return choices
  room = listing.opening_around(desk.entries, slot.span).end - start
  choices.sorted_by(it => (it.objection is not none, it.length > room, (it.length - room).abs()))
}

pub view ChooseDialog(at: Second, replacing: Second?, on.placed: Second, on.close) {
  var start: Second? = at
  var search = ""
  var problem: Text? = none

  live choices = if @start is some(start) { choices_at(start, replacing) } else { [] }
  live matches = @choices.filter(choice => text_search.contains(choice.name, @search))
  live offered = @matches[..min(@matches.size, most_choices)].map(choice => choice)

  fn choose(choice: Choice) {
    second = @start else return
    @problem = try_placing(choice.id, second, replacing)
    if @problem is none { on.placed(second) }
  }

  <dialog.Dialog aria-label="Choose a program" class="chooser" on.close={on.close()}>
    <h2>"Choose a program"</h2>
    <StartFields first={at} on.change={(@start, @problem) = (value, none)}/>
    <combobox.Combobox
      aria-label="Search the library"
      placeholder="Search the library"
      autofocus
      mode={:always_open}
      text={@search}
      options={@offered}
      disabled={@offered.filter(choice => choice.objection is not none)}
      on.input={@search = value}
      on.pick={choose(value)}
    >
      view row(choice) {
        <span class="choice">
          <b>{choice.name}</b>
          <span>{wording.running_time(choice.length)}</span>
          <small>
            if choice.objection is some(why) { "Not here: {why}" } else { {choice.facts} }
          </small>
        </span>
      }
    </combobox.Combobox>
    if desk.plan.library.is_empty() { <p class="muted">"The library is empty."</p> }
    if @problem is some(message) { <p class="alert danger" role="alert">{message}</p> }
    <footer>
      <small>"It will be pinned, in place of anything unpinned that it overlaps."</small>
      <button on.click={on.close()}>"Cancel"</button>
    </footer>
  </dialog.Dialog>
}

pub view MoveDialog(booking: Booking, on.placed: Second, on.close) {
  var start: Second? = booking.start
  var problem: Text? = none

  fn move() {
    second = @start else return
    @problem = try_placing(booking.program, second, booking.start)
    if @problem is none { on.placed(second) }
  }

  <dialog.Dialog aria-label="Move" on.close={on.close()}>
    <h2>"Move {reasons.name_of(desk.plan, booking.program)}"</h2>
    <form on.submit={move()}>
      <StartFields first={booking.start} on.change={(@start, @problem) = (value, none)}/>
      if @problem is some(message) { <p class="alert danger" role="alert">{message}</p> }
      <footer>
        <button type="button" on.click={on.close()}>"Cancel"</button>
        <button class="primary" disabled={@start is none}>"Move and pin"</button>
      </footer>
    </form>
  </dialog.Dialog>
}

// It sends none while the time can't be read.
view StartFields(first: Second, on.change: Second?) {
  var day = desk.week.day_at(first)
  var typed = wording.time_text(desk.week.time_at(first))

  live start = reading.time_of_day(@typed).map(it => desk.week.second_at(clock_on(@day, it)))

  <div class="fields">
    <label>
      "Day"
      <select value={edit @day} on.change={on.change(@start)}>
        for choice in Day.all { <option value={choice.name}>{choice.label}</option> }
      </select>
    </label>
    <label>"Starts" <input value={edit @typed} on.input={on.change(@start)}/></label>
  </div>
  if @start is none {
    <p class="danger" role="alert">"Write the time as 20:30 or 20:30:15."</p>
  }
}
