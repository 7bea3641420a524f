import ./planning/wording
import ./rules/week { Second }
import ./ui/desk
import ./ui/grid { Grid }

var selected: Second? = none

view Page() {
  <div class="app">
    <header class="top">
      <h1><span class="bars" aria-hidden="true"></span>"Broadcast Week Filler"</h1>
      <p class="week-name">{wording.week_name(desk.week)}</p>
    </header>
    <main class="screen">
      <Grid zoom={:medium} selected={@selected} on.select={@selected = value}/>
    </main>
  </div>
}
