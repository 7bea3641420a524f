// The week's name, which opens the commands about the whole plan.
import icons { Icon }
import time { Date }
import widgets/dialog
import widgets/menus { Menu, MenuItem }
import widgets/toasts
import ../planning/plan { Plan }
import ../planning/plan_file
import ../planning/relocation
import ../planning/rollover
import ../planning/sample
import ../planning/wording
import ../rules/week { Week }
import ./desk
import ./downloads
import ./importing

pub view WeekMenu() {
  var is_moving = false

  task withdraw_questions {
    restart on desk.outside_changes

    @is_moving = false
    start_next_week.stop()
    start_over.stop()
  }

  <Menu class="ghost" id="week-menu">
    view label() {
      {wording.week_name(desk.week)}
      <Icon name={icons.chevron_down}/>
    }
    <MenuItem on.click={start_next_week()}>"Close this week and start the next…"</MenuItem>
    <MenuItem on.click={@is_moving = true}>"Move this plan to another week…"</MenuItem>
    <MenuItem on.click={export_plan()}>"Export the plan"</MenuItem>
    <MenuItem on.click={importing.choose_plan()}>"Import a plan…"</MenuItem>
    <MenuItem on.click={start_over("an empty channel", Plan { week: desk.week })}>
      "Start with an empty channel…"
    </MenuItem>
    <MenuItem on.click={start_over("the sample", sample.plan_for(desk.week))}>
      "Start with the sample…"
    </MenuItem>
  </Menu>
  if @is_moving { <MoveDialog on.close={@is_moving = false}/> }
}

action start_next_week() {
  skip if running

  detail = "Its showings count as aired, and come off the library's rights. News, feeds and regular slots carry over, and live events don't."
  if not await dialog.confirm("Close this week?", detail: detail, accept: "Start the next week") {
    return
  }

  next = rollover.next_week(desk.plan) else return toasts.show("The calendar ends here.")
  desk.change(plan => plan = next)
}

fn export_plan() {
  downloads.save_json("plan-{desk.week.monday}", plan_file.write(desk.plan))
}

action start_over(name: Text, fresh: Plan) {
  skip if running

  detail = "This replaces the library, the fixed events, the regular slots and the schedule."
  if await dialog.confirm(
    "Start with {name}?",
    detail: detail,
    accept: "Replace",
    is_destructive: true,
  ) {
    desk.change(plan => plan = fresh)
  }
}

view MoveDialog(on.close) {
  var date: Date? = desk.week.monday

  live chosen = if @date is some(date) { Week.containing(date) } else { none }

  fn move() {
    week = @chosen else return
    desk.change_with_losses(plan => relocation.move_to(edit plan, week))
    on.close()
  }

  <dialog.Dialog aria-label="Another week" on.close={on.close()}>
    <h2>"Move this plan to another week"</h2>
    <p>"No showings are used up. Whatever isn't licensed in that week is taken off."</p>
    <form on.submit={move()}>
      <label>"Any day of that week" <input type="date" value={edit @date}/></label>
      <p role="status">
        if @chosen is some(week) {
          {wording.week_name(week)}
        } else {
          "Choose a date from 2000 to 2999."
        }
      </p>
      <footer>
        <button type="button" on.click={on.close()}>"Cancel"</button>
        <button class="primary" disabled={@chosen is none}>"Move"</button>
      </footer>
    </form>
  </dialog.Dialog>
}
