// Change at the Hub: grow an airline by timing its flights to meet.
import widgets/dialog
import widgets/shortcuts
import widgets/toasts
import widgets/tooltips
import ./commands
import ./views/desk { Desk }
import ./views/help { Help }
import ./views/season_end { SeasonEnd }
import ./views/timetable { Timetable }
import ./views/top_bar { TopBar }
import ./views/world { World }

view Page() {
  var keys = shortcuts.Listener()

  fn hear(event: KeyEvent) {
    order = @keys.press(event, commands.all) else return

    // A flown day can't be undone, so a held key mustn't fly one after another.
    if order != :fly or not event.repeat { commands.run(order) }
  }

  <main class="dark game" on.keydown={hear(event)}>
    <TopBar/>
    <World/>
    <Timetable/>
    <Desk/>
    <Help/>
    <SeasonEnd/>
    <dialog.ConfirmDialog/>
    <toasts.ToastList/>
    <tooltips.Tooltips/>
  </main>
}
