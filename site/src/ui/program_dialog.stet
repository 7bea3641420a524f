// The form in which a program is added to the library, changed or deleted.
import widgets/dialog
import widgets/toasts
import ../planning/catalog { ProgramForm }
import ../planning/wording
import ../rules/program { Genre, Language, Program, Rating }
import ./desk

fn stored(id: Int?) -> Program? { desk.plan.library.get(try id) }

fn first_form(id: Int?) -> ProgramForm {
  if stored(id) is some(program) { return ProgramForm.of(program) }

  monday = desk.week.monday
  ProgramForm { licensed_from: "{monday}", licensed_until: "{monday.plus_months(12) else monday}" }
}

// With no id, it adds a program.
pub view ProgramDialog(id: Int?, on.close) {
  var original = stored(id)
  var entry = first_form(id)
  var is_for_series = false
  var problem: Text? = none

  // The form has every field, so saving it would undo what another tab has done to the program.
  live is_outdated = stored(id) != @original

  live other_episodes = if id is some(known) {
    catalog.other_episodes(desk.plan.library, known).size
  } else {
    0
  }

  // Returns what was saved.
  fn save() -> Program? {
    (form, whole_series) = (copy @entry, @is_for_series)
    {
      program = form.program()
      desk.change(plan => {
        if whole_series and id is some(known) {
          catalog.save_for_series(edit plan, known, program)
        } else {
          catalog.save(edit plan, id, program)
        }
      })

      @problem = none
      program
    } catch mistake {
      @problem = mistake.message
      none
    }
  }

  fn save_and_go_on() {
    program = save() else return
    toasts.show("Added {program.name()}.", kind: :success, duration: 2s)
    @entry.episode = "{(program.episode else 0) + 1}"
    Window.focus("running-time")
  }

  fn delete(known: Int) {
    desk.change(plan => catalog.delete(edit plan, known))
    on.close()
  }

  <dialog.AlertDialog aria-label="Program" class="wide-form" on.close={on.close()}>
    <h2>
      if id is none { "Add a program" } else { "Edit the program" }
    </h2>
    <form on.submit={if save() is not none { on.close() }}>
      <Fields entry={edit @entry}/>
      if @other_episodes > 0 {
        <label>
          <input type="checkbox" checked={edit @is_for_series}/>
          "Use this title, genre, language and license for the whole series"
        </label>
      }
      if @is_outdated {
        <p class="alert danger" role="alert">
          "Another tab has changed this program. Cancel, and open it again."
        </p>
      } else if @problem is some(message) {
        <p class="alert danger" role="alert">{message}</p>
      }
      <footer>
        if id is some(known) {
          <button
            type="button"
            class="ghost danger apart"
            disabled={@is_outdated}
            on.click={delete(known)}
          >
            "Delete"
          </button>
        } else if not @entry.episode.is_blank() {
          <button type="button" class="apart" on.click={save_and_go_on()}>
            "Save and add the next"
          </button>
        }
        <button type="button" on.click={on.close()}>"Cancel"</button>
        <button class="primary" disabled={@is_outdated}>"Save"</button>
      </footer>
    </form>
  </dialog.AlertDialog>
}

view Fields(edit entry: ProgramForm) {
  <label>"Title" <input value={edit @entry.title} autofocus/></label>
  <div class="fields">
    <label>
      "Episode" <input inputmode="numeric" placeholder="None" value={edit @entry.episode}/>
    </label>
    <label>
      "Running time" <input id="running-time" placeholder="28:30" value={edit @entry.length}/>
    </label>
    <label>"Showings left" <input inputmode="numeric" value={edit @entry.showings_left}/></label>
  </div>
  <div class="fields">
    <label>
      "Genre"
      <select value={edit @entry.genre}>
        for genre in Genre.all { <option value={genre.name}>{genre.label}</option> }
      </select>
    </label>
    <label>
      "Language"
      <select value={edit @entry.language}>
        for language in Language.all { <option value={language.name}>{language.label}</option> }
      </select>
    </label>
    <label>
      "Age limit"
      <select value={edit @entry.rating}>
        for rating in Rating.all {
          <option value={rating.name}>"{rating.label}, {wording.allowed_hours(rating)}"</option>
        }
      </select>
    </label>
  </div>
  <div class="fields">
    <label>"First day of license" <input type="date" value={edit @entry.licensed_from}/></label>
    <label>"Last day of license" <input type="date" value={edit @entry.licensed_until}/></label>
  </div>
  <label>
    <input type="checkbox" checked={edit @entry.is_shown_before}/>
    "It had its first showing before this week"
  </label>
}
