import icons { Icon }
import widgets/dialog
import widgets/shortcuts { Command }
import widgets/tabs
import widgets/toasts
import widgets/tooltips
import ./ui/desk
import ./ui/events_screen { EventsScreen }
import ./ui/importing { ImportQuestion, PlanChooser }
import ./ui/library_screen { LibraryScreen }
import ./ui/navigation { Screen }
import ./ui/order_screen { OrderScreen }
import ./ui/regulars_screen { RegularsScreen }
import ./ui/standby_screen { StandbyScreen }
import ./ui/week_menu { WeekMenu }
import ./ui/week_screen { WeekScreen }

type Shortcut = undo | redo

const commands = [
  Command { id: Shortcut.undo, label: "Undo", keys: "mod+z" },
  Command { id: Shortcut.redo, label: "Redo", keys: "mod+shift+z" },
]

view Page() {
  var listener = shortcuts.Listener()

  <div
    class="app"
    on.keydown={
      shortcut = @listener.press(event, commands) else return
      match shortcut {
        :undo => desk.undo_change()
        :redo => desk.redo_change()
      }
    }
  >
    <TopBar/>
    <main>
      if desk.is_unreadable {
        <p class="alert warning" role="alert">
          "The saved plan couldn't be read, so this is the sample week."
        </p>
      }
      if not (desk.losses.is_empty() and desk.new_reruns.is_empty()) { <Losses/> }
      <tabs.Panel id="screens">
        match navigation.screen {
          :week => <WeekScreen/>
          :order => <OrderScreen/>
          :standby => <StandbyScreen/>
          :library => <LibraryScreen/>
          :events => <EventsScreen/>
          :regulars => <RegularsScreen/>
        }
      </tabs.Panel>
    </main>
    <PlanChooser/>
    <ImportQuestion/>
    <dialog.ConfirmDialog/>
    <toasts.ToastList/>
    <tooltips.Tooltips/>
  </div>
}

view TopBar() {
  <header class="top">
    <h1><span class="bars" aria-hidden="true"></span>"Broadcast Week Filler"</h1>
    <tabs.Tabs
      id="screens"
      aria-label="Screens"
      items={Screen.all}
      selected={navigation.screen}
      on.select={navigation.open(value)}
    >
      view label(screen) { {screen.label} }
    </tabs.Tabs>
    <div class="tools">
      <WeekMenu/>
      <button
        class="ghost icon"
        aria-label="Undo"
        data-tip="Undo"
        disabled={not desk.can_undo}
        on.click={desk.undo_change()}
      >
        <Icon name={icons.undo_2}/>
      </button>
      <button
        class="ghost icon"
        aria-label="Redo"
        data-tip="Redo"
        disabled={not desk.can_redo}
        on.click={desk.redo_change()}
      >
        <Icon name={icons.redo_2}/>
      </button>
    </div>
  </header>
}

view Losses() {
  <div class="alert warning losses" role="alert">
    <div>
      for i, line in desk.new_reruns key i { <p><b>{line}</b></p> }
      if not desk.losses.is_empty() {
        <b>"That took {desk.losses.size.with_noun("showing", "showings")} off the schedule."</b>
        <ul>
          for i, line in desk.losses key i { <li>{line}</li> }
        </ul>
      }
    </div>
    <button class="small" on.click={desk.undo_change()}>"Undo that"</button>
    <button class="small ghost" on.click={desk.dismiss_losses()}>"Dismiss"</button>
  </div>
}
