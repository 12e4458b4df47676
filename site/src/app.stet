// Change at the Hub: grow an airline by timing its flights to meet.
import widgets/dialog
import widgets/shortcuts
import widgets/toasts
import widgets/tooltips
import ./commands
import ./views/desk { Desk }
import ./views/help { Help }
import ./views/season_end { SeasonEnd }
import ./views/timetable { Timetable }
import ./views/top_bar { TopBar }
import ./views/world { World }

view Page() {
  var keys = shortcuts.Listener()

  <main
    class="dark game"
    on.keydown={if @keys.press(event, commands.all) is some(order) { commands.run(order) }}
  >
    <TopBar/>
    <World/>
    <Timetable/>
    <Desk/>
    <Help/>
    <SeasonEnd/>
    <dialog.ConfirmDialog/>
    <toasts.ToastList/>
    <tooltips.Tooltips/>
  </main>
}
