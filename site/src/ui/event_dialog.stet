// The form in which a fixed event is added, changed or deleted.
import ../planning/agenda { EventForm }
import ../rules/program { Language }
import ../rules/timetable { Event, EventKind }
import ./desk
import ./forms { DayFields, Editing, FormDialog }

table after_an_overrun(kind: EventKind) -> Str {
  :news => "If a game runs into it, it waits and is read in full."
  :live => "It can have a standby, in case it runs long."
  :feed => "If a game runs into it, it's joined late."
}

fn stored(id: Int?) -> Event? { desk.plan.events.get(try id) }

fn first_form(id: Int?) -> EventForm {
  if stored(id) is some(event) { EventForm.of(event) } else { EventForm {} }
}

pub view EventDialog(editing: Editing, on.close) {
  var entry = first_form(editing.id())
  var problem: Text? = none

  fn save() {
    form = copy @entry
    @problem = forms.try_change(plan => agenda.save(edit plan, editing.id(), form.event()))
    if @problem is none { on.close() }
  }

  <FormDialog
    label="Fixed event"
    heading={if editing is :new { "Add an event" } else { "Edit the event" }}
    noun="event"
    editing={editing}
    stored={stored(editing.id())}
    problem={@problem}
    on.save={save()}
    on.delete={desk.change(plan => agenda.delete(edit plan, value))}
    on.close={on.close()}
  >
    <Fields entry={edit @entry}/>
  </FormDialog>
}

view Fields(edit entry: EventForm) {
  <label>"Title" <input value={edit @entry.title} autofocus/></label>
  <div class="fields">
    <label>
      "Kind"
      <select aria-label="Kind" value={edit @entry.kind}>
        for kind in EventKind.all { <option value={kind.name}>{kind.label}</option> }
      </select>
      <small>{after_an_overrun(@entry.kind)}</small>
    </label>
    <label>
      "Language"
      <select value={edit @entry.language}>
        for language in Language.all { <option value={language.name}>{language.label}</option> }
      </select>
    </label>
  </div>
  <div class="fields">
    <label>"Starts" <input placeholder="20:30" value={edit @entry.starts}/></label>
    <label>"Ends" <input placeholder="20:55" value={edit @entry.ends}/></label>
  </div>
  <DayFields is_on={edit @entry.is_on}/>
}
