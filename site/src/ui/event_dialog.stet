// The form in which a fixed event is added, changed or deleted.
import widgets/dialog
import ../planning/agenda { EventForm }
import ../rules/program { Language }
import ../rules/timetable { Event, EventKind }
import ../rules/week { Day }
import ./desk

table after_an_overrun(kind: EventKind) -> Str {
  :news => "If a game runs into it, it waits and is read in full."
  :live => "It can have a standby, in case it runs long."
  :feed => "If a game runs into it, it's joined late."
}

fn stored(id: Int?) -> Event? { desk.plan.events.get(try id) }

fn first_form(id: Int?) -> EventForm {
  if stored(id) is some(event) { EventForm.of(event) } else { EventForm {} }
}

// With no id, it adds an event.
pub view EventDialog(id: Int?, on.close) {
  var original = stored(id)
  var entry = first_form(id)
  var problem: Text? = none

  // The form has every field, so saving it would undo what another tab has done to the event.
  live is_outdated = stored(id) != @original

  fn save() {
    form = copy @entry
    desk.change(plan => agenda.save(edit plan, id, form.event())) catch mistake {
      @problem = mistake.message
      return
    }

    on.close()
  }

  fn delete(known: Int) {
    desk.change(plan => agenda.delete(edit plan, known))
    on.close()
  }

  <dialog.AlertDialog aria-label="Fixed event" class="wide-form" on.close={on.close()}>
    <h2>
      if id is none { "Add an event" } else { "Edit the event" }
    </h2>
    <form on.submit={save()}>
      <Fields entry={edit @entry}/>
      if @is_outdated {
        <p class="alert danger" role="alert">
          "Another tab has changed this event. Cancel, and open it again."
        </p>
      } else if @problem is some(message) {
        <p class="alert danger" role="alert">{message}</p>
      }
      <footer>
        if id is some(known) {
          <button
            type="button"
            class="ghost danger apart"
            disabled={@is_outdated}
            on.click={delete(known)}
          >
            "Delete"
          </button>
        }
        <button type="button" on.click={on.close()}>"Cancel"</button>
        <button class="primary" disabled={@is_outdated}>"Save"</button>
      </footer>
    </form>
  </dialog.AlertDialog>
}

view Fields(edit entry: EventForm) {
  <label>"Title" <input value={edit @entry.title} autofocus/></label>
  <div class="fields">
    <label>
      "Kind"
      <select aria-label="Kind" value={edit @entry.kind}>
        for kind in EventKind.all { <option value={kind.name}>{kind.label}</option> }
      </select>
      <small>{after_an_overrun(@entry.kind)}</small>
    </label>
    <label>
      "Language"
      <select value={edit @entry.language}>
        for language in Language.all { <option value={language.name}>{language.label}</option> }
      </select>
    </label>
  </div>
  <div class="fields">
    <label>"Starts" <input placeholder="20:30" value={edit @entry.starts}/></label>
    <label>"Ends" <input placeholder="20:55" value={edit @entry.ends}/></label>
  </div>
  <DayFields is_on={edit @entry.is_on}/>
}

// `is_on` has an answer for each of `Day.all`.
pub view DayFields(edit is_on: List<Bool>) {
  <fieldset>
    <legend>"Days"</legend>
    <div class="row">
      for day in Day.all {
        <label><input type="checkbox" checked={edit @is_on[Int(day)]}/>{day.short}</label>
      }
    </div>
    <small>
      "A day runs from 06:00 to 06:00, so 01:00 on Friday is in the night after Friday."
    </small>
  </fieldset>
}
