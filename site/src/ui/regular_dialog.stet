// The form in which a regular slot is added, changed or deleted.
import ../planning/regular_form { RegularForm }
import ../planning/regulars { Regular, RegularKind }
import ./desk
import ./forms { DayFields, Editing, FormDialog }

fn stored(id: Int?) -> Regular? { desk.plan.regulars.get(try id) }

fn first_form(id: Int?) -> RegularForm {
  if stored(id) is some(regular) { RegularForm.of(regular) } else { RegularForm {} }
}

pub view RegularDialog(editing: Editing, on.close) {
  var entry = first_form(editing.id())
  var problem: Text? = none

  fn save() {
    form = copy @entry
    @problem = forms.try_change(plan => regular_form.save(edit plan, editing.id(), form.regular()))
    if @problem is none { on.close() }
  }

  <FormDialog
    label="Regular slot"
    heading={if editing is :new { "Add a regular slot" } else { "Edit the regular slot" }}
    noun="slot"
    editing={editing}
    stored={stored(editing.id())}
    problem={@problem}
    on.save={save()}
    on.delete={desk.change(plan => regular_form.delete(edit plan, value))}
    on.close={on.close()}
  >
    <Fields entry={edit @entry}/>
  </FormDialog>
}

view Fields(edit entry: RegularForm) {
  live titles = regulars.series_in(desk.plan.library)
  live first = regulars.episode_from(desk.plan.library, @entry.series, @entry.first_rerun)

  <label>
    "Series"
    <select value={edit @entry.series} on.change={@entry.first_rerun = 1} autofocus>
      if not @titles.has(@entry.series) {
        <option value={@entry.series}>
          if @entry.series.is_empty() { "Choose…" } else { "{@entry.series} (not in the library)" }
        </option>
      }
      for title in @titles { <option value={title}>{title}</option> }
    </select>
  </label>
  <div class="fields">
    <label>
      "Kind"
      <select value={edit @entry.kind}>
        for kind in RegularKind.all { <option value={kind.name}>{kind.label}</option> }
      </select>
    </label>
    <label>"Starts" <input placeholder="20:00" value={edit @entry.starts}/></label>
  </div>
  if @entry.kind == :reruns and @first is some(first) {
    <label>
      "This week starts from"
      <select
        aria-label="This week starts from"
        value={first}
        on.change={@entry.first_rerun = value}
      >
        for number in regulars.episode_numbers(desk.plan.library, @entry.series) {
          <option value="{number}">"Episode {number}"</option>
        }
      </select>
      <small>"The next week goes on from the last episode that serves the slot in this one."</small>
    </label>
  }
  <DayFields is_on={edit @entry.is_on}/>
}
