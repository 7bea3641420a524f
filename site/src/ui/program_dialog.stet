// The form in which a program is added to the library, changed or deleted.
import widgets/toasts
import ../planning/catalog { ProgramForm }
import ../planning/wording
import ../rules/program { Genre, Language, Program, Rating }
import ./desk
import ./forms { Editing, FormDialog }

fn stored(id: Int?) -> Program? { desk.plan.library.get(try id) }

fn first_form(id: Int?) -> ProgramForm {
  if stored(id) is some(program) { return ProgramForm.of(program) }

  monday = desk.week.monday
  ProgramForm { licensed_from: "{monday}", licensed_until: "{monday.plus_months(12) else monday}" }
}

pub view ProgramDialog(editing: Editing, on.close) {
  var entry = first_form(editing.id())
  var is_for_series = false
  var problem: Text? = none

  live other_episodes = if editing is :existing(id) {
    catalog.other_episodes(desk.plan.library, id).size
  } else {
    0
  }

  // Returns what was saved.
  fn save() -> Program? {
    program = @entry.program() catch mistake {
      @problem = mistake.message
      return none
    }

    whole_series = @is_for_series
    @problem = forms.try_change(plan => {
      if whole_series and editing is :existing(id) {
        catalog.save_for_series(edit plan, id, program)
      } else {
        catalog.save(edit plan, editing.id(), program)
      }
    })

    if @problem is none { program } else { none }
  }

  fn save_and_go_on() {
    program = save() else return
    toasts.show("Added {program.name()}.", kind: :success, duration: 2s)
    @entry.episode = "{(program.episode else 0) + 1}"
    Window.focus("running-time")
  }

  <FormDialog
    label="Program"
    heading={if editing is :new { "Add a program" } else { "Edit the program" }}
    noun="program"
    editing={editing}
    stored={stored(editing.id())}
    problem={@problem}
    on.save={if save() is not none { on.close() }}
    on.delete={desk.change(plan => catalog.delete(edit plan, value))}
    on.close={on.close()}
  >
    <Fields entry={edit @entry}/>
    if @other_episodes > 0 {
      <label>
        <input type="checkbox" checked={edit @is_for_series}/>
        "Use this title, genre, language and license for the whole series"
      </label>
    }
    view extra_button() {
      if not @entry.episode.is_blank() {
        <button type="button" class="apart" on.click={save_and_go_on()}>
          "Save and add the next"
        </button>
      }
    }
  </FormDialog>
}

view Fields(edit entry: ProgramForm) {
  <label>"Title" <input value={edit @entry.title} autofocus/></label>
  <div class="fields">
    <label>
      "Episode" <input inputmode="numeric" placeholder="None" value={edit @entry.episode}/>
    </label>
    <label>
      "Running time" <input id="running-time" placeholder="28:30" value={edit @entry.length}/>
    </label>
    <label>"Showings left" <input inputmode="numeric" value={edit @entry.showings_left}/></label>
  </div>
  <div class="fields">
    <label>
      "Genre"
      <select value={edit @entry.genre}>
        for genre in Genre.all { <option value={genre.name}>{genre.label}</option> }
      </select>
    </label>
    <label>
      "Language"
      <select value={edit @entry.language}>
        for language in Language.all { <option value={language.name}>{language.label}</option> }
      </select>
    </label>
    <label>
      "Age limit"
      <select value={edit @entry.rating}>
        for rating in Rating.all {
          <option value={rating.name}>"{rating.label}, {wording.allowed_hours(rating)}"</option>
        }
      </select>
    </label>
  </div>
  <div class="fields">
    <label>"First day of license" <input type="date" value={edit @entry.licensed_from}/></label>
    <label>"Last day of license" <input type="date" value={edit @entry.licensed_until}/></label>
  </div>
  <label>
    <input type="checkbox" checked={edit @entry.is_shown_before}/>
    "It had its first showing before this week"
  </label>
}
