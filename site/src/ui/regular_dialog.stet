// The form in which a regular slot is added, changed or deleted.
import widgets/dialog
import ../planning/regular_form { RegularForm }
import ../planning/regulars { Regular, RegularKind }
import ./desk
import ./event_dialog { DayFields }

fn stored(id: Int?) -> Regular? { desk.plan.regulars.get(try id) }

fn first_form(id: Int?) -> RegularForm {
  if stored(id) is some(regular) { RegularForm.of(regular) } else { RegularForm {} }
}

// With no id, it adds a slot.
pub view RegularDialog(id: Int?, on.close) {
  var original = stored(id)
  var entry = first_form(id)
  var problem: Text? = none

  // The form has every field, so saving it would undo what another tab has done to the slot.
  live is_outdated = stored(id) != @original

  fn save() {
    form = copy @entry
    desk.change(plan => regular_form.save(edit plan, id, form.regular())) catch mistake {
      @problem = mistake.message
      return
    }

    on.close()
  }

  fn delete(known: Int) {
    desk.change(plan => regular_form.delete(edit plan, known))
    on.close()
  }

  <dialog.AlertDialog aria-label="Regular slot" class="wide-form" on.close={on.close()}>
    <h2>
      if id is none { "Add a regular slot" } else { "Edit the regular slot" }
    </h2>
    <form on.submit={save()}>
      <Fields entry={edit @entry}/>
      if @is_outdated {
        <p class="alert danger" role="alert">
          "Another tab has changed this slot. Cancel, and open it again."
        </p>
      } else if @problem is some(message) {
        <p class="alert danger" role="alert">{message}</p>
      }
      <footer>
        if id is some(known) {
          <button
            type="button"
            class="ghost danger apart"
            disabled={@is_outdated}
            on.click={delete(known)}
          >
            "Delete"
          </button>
        }
        <button type="button" on.click={on.close()}>"Cancel"</button>
        <button class="primary" disabled={@is_outdated}>"Save"</button>
      </footer>
    </form>
  </dialog.AlertDialog>
}

view Fields(edit entry: RegularForm) {
  live titles = regulars.series_in(desk.plan.library)
  live first = regulars.episode_from(desk.plan.library, @entry.series, @entry.first_rerun)

  <label>
    "Series"
    <select value={edit @entry.series} on.change={@entry.first_rerun = 1} autofocus>
      if not @titles.has(@entry.series) {
        <option value={@entry.series}>
          if @entry.series.is_empty() { "Choose…" } else { "{@entry.series} (not in the library)" }
        </option>
      }
      for title in @titles { <option value={title}>{title}</option> }
    </select>
  </label>
  <div class="fields">
    <label>
      "Kind"
      <select value={edit @entry.kind}>
        for kind in RegularKind.all { <option value={kind.name}>{kind.label}</option> }
      </select>
    </label>
    <label>"Starts" <input placeholder="20:00" value={edit @entry.starts}/></label>
  </div>
  if @entry.kind == :reruns and @first is some(first) {
    <label>
      "This week starts from"
      <select
        aria-label="This week starts from"
        value={first}
        on.change={@entry.first_rerun = value}
      >
        for number in regulars.episode_numbers(desk.plan.library, @entry.series) {
          <option value="{number}">"Episode {number}"</option>
        }
      </select>
      <small>"The next week goes on from the last episode that serves the slot in this one."</small>
    </label>
  }
  <DayFields is_on={edit @entry.is_on}/>
}
