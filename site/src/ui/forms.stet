// What the forms for a program, a fixed event and a regular slot have in common.
import widgets/dialog
import ../planning/plan { Plan }
import ../planning/reading { Mistake }
import ../rules/week { Day }
import ./desk

// What a form is open for.
pub type Editing = new | existing(Int)

pub fn Editing.id(self) -> Int? {
  if self is :existing(id) { id } else { none }
}

// Makes a change to the plan, or else returns what's wrong with it.
pub fn try_change(make_change: fn(edit Plan) fails Mistake) -> Text? {
  desk.change(make_change) catch mistake { return mistake.message }
  none
}

// `stored` is what the plan has now for the thing that's being edited, and `noun` is the word for
// it. The children are the fields, and `extra_button` is a button that only a form for something
// new has.
pub view FormDialog<T: Copy + Equal + Owned>(
  label: Str,
  heading: Str,
  noun: Str,
  editing: Editing,
  stored: T?,
  problem: Text?,
  children: view(),
  extra_button: view(),
  on.save,
  on.delete: Int,
  on.close,
) {
  var original = stored

  // The form has every field, so saving it would undo what another tab has done since it opened.
  live is_outdated = stored != @original

  fn delete(id: Int) {
    on.delete(id)
    on.close()
  }

  <dialog.AlertDialog aria-label={label} class="wide-form" on.close={on.close()}>
    <h2>{heading}</h2>
    <form on.submit={on.save()}>
      children()
      if @is_outdated {
        <p class="alert danger" role="alert">
          "Another tab has changed this {noun}. Cancel, and open it again."
        </p>
      } else if problem is some(message) {
        <p class="alert danger" role="alert">{message}</p>
      }
      <footer>
        if editing is :existing(id) {
          <button
            type="button"
            class="ghost danger apart"
            disabled={@is_outdated}
            on.click={delete(id)}
          >
            "Delete"
          </button>
        } else {
          extra_button()
        }
        <button type="button" on.click={on.close()}>"Cancel"</button>
        <button class="primary" disabled={@is_outdated}>"Save"</button>
      </footer>
    </form>
  </dialog.AlertDialog>
}

// `is_on` has an answer for each of `Day.all`.
pub view DayFields(edit is_on: List<Bool>) {
  <fieldset>
    <legend>"Days"</legend>
    <div class="row">
      for day in Day.all {
        <label><input type="checkbox" checked={edit @is_on[Int(day)]}/>{day.short}</label>
      }
    </div>
    <small>
      "A day runs from 06:00 to 06:00, so 01:00 on Friday is in the night after Friday."
    </small>
  </fieldset>
}
