// The game that's being played, and every way that the page can change it.
import storage
import extra/undo
import widgets/toasts
import ./rules/airline { Airline }
import ./rules/day { Day }
import ./rules/game { Game, typical_crowd }
import ./rules/plane { Plane }
import ./rules/scheduling
import ./views/money { dollars }

// A flight that's being dragged. `plane` is as it was before, so that flights which were pushed out
// of the way spring back.
data Drag { plane: Plane, at: Size, minutes: Int = 0 }

var unsaved_game = Game(u32(Random.below(1 << 32)))
var history = undo.History<Airline>.new(max_steps: 200)
var drag: Drag? = none

live saved = storage.slot("game", @unsaved_game, on.outside_change: forget_work())

pub live current = @saved.value

// The plan as it's shown, which follows a drag before that's saved.
pub live plan = match @drag {
  some(held) => @current.plan.with_plane(scheduling.moved(held.plane, held.at, held.minutes))
  none => @current.plan
}

pub live outlook = @current.outlook()

live crowd = typical_crowd(@outlook)

pub live saved_forecast = forecast_for(@current.plan)
pub live forecast = if @plan == @current.plan { @saved_forecast } else { forecast_for(@plan) }
pub live is_dragging = @drag is not none
pub live can_undo = @history.can_undo()
pub live can_redo = @history.can_redo()

pub fn forecast_for(wanted: Airline) -> Day { day.fly(wanted, @crowd) }

// Returns false, and says why, if the plan is too dear.
pub fn replan(wanted: Airline) -> ignorable Bool {
  before = copy @current.plan
  if not save_plan(wanted) { return false }
  if wanted != before { @history.record(before) }
  true
}

pub fn replan_plane(changed: Plane) -> ignorable Bool { replan(@current.plan.with_plane(changed)) }

fn save_plan(wanted: Airline) -> ignorable Bool {
  @drag = none
  if @saved.change(it => it.replan(wanted)) { return true }
  toasts.show(
    "That costs {dollars(@current.price_of(wanted))}, and you have {dollars(@current.cash())}."
  )
  false
}

pub fn undo_change() {
  var earlier = copy @current.plan
  if @history.undo(edit earlier) { save_plan(earlier) }
}

pub fn redo_change() {
  var later = copy @current.plan
  if @history.redo(edit later) { save_plan(later) }
}

// Drops all that belonged to the game as it was.
fn forget_work() {
  @history.clear()
  @drag = none
}

pub fn begin_drag(held: Plane, at: Size) { @drag = Drag { plane: held, at } }

pub fn drag_by(minutes: Int) {
  if edit @drag is some(held) { held.minutes = minutes }
}

pub fn finish_drag() {
  if @is_dragging { replan(copy @plan) }
}

pub fn cancel_drag() { @drag = none }
