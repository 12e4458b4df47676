// The game that's being played, and every way that the page can change it.
import storage
import extra/undo
import widgets/toasts
import ./rules/aircraft { Name }
import ./rules/airline { Airline }
import ./rules/day { Day }
import ./rules/game { Game, typical_crowd }
import ./rules/plane { Flight, Plane }
import ./rules/purchases
import ./rules/report { Transfer }
import ./rules/roles { Roles }
import ./rules/waves { Move, Piece }
import ./views/money { dollars }

const changed_elsewhere = "The airline has just changed in another tab, so try that again."

// A flight or a wave that's being dragged. `plan` is as it was before, so that flights which were
// pushed out of the way spring back.
data Drag { plan: Airline, piece: Piece, minutes: Int = 0 }

// A day that's being shown. It has already been flown and saved, so a reload can't lose or repeat
// it, but the page goes on showing the game as it was `before` until the day is over.
pub data Replay { before: Game, flown: Day, positioning: List<Flight>, transfers: List<Transfer> }

pub fn Replay.flights(self) -> List<Flight> { @positioning + @flown.flights }

pub var replay: Replay? = none

var unsaved_game = new_game()
var history = undo.History<Airline>.new(max_steps: 200)
var drag: Drag? = none
var last_stopped_by: List<Name> = []

live saved = storage.slot("game", @unsaved_game, on.outside_change: forget_work())

pub live current = @replay?.before else @saved.value
pub live is_flying = @replay is not none

live dragged = @drag.map(held => waves.moved(held.plan, held.piece, held.minutes))

// The plan as it's shown, which follows a drag before that's saved.
pub live plan = @dragged?.plan else @current.plan

// The planes that are stopping the dragged wave, or that stopped the last change if it moved one.
pub live stopped_by = @dragged?.stopped_by else @last_stopped_by

pub live outlook = @current.outlook()

pub live crowd = typical_crowd(@outlook)

pub live saved_forecast = forecast_for(@current.plan)
pub live forecast = if @plan == @current.plan { @saved_forecast } else { forecast_for(@plan) }

// Yesterday is flown again from this alone, so a change of plan doesn't redo the work.
live last_flown = @current.last_flown()

pub live yesterday = @last_flown?.fly_again()

// Judging is too slow to do at each move of a drag, so the forecast's roles wait for the drop. They
// fit the dragged plan meanwhile, since that has the same flights in the same order.
pub live forecast_roles = Roles(@saved_forecast)
pub live yesterdays_roles = @yesterday.map(flown => Roles(flown))

pub live is_dragging = @drag is not none
pub live can_undo = @history.can_undo()
pub live can_redo = @history.can_redo()

task warn_of_lost_save {
  if @saved.is_unreadable {
    toasts.show("Your saved airline couldn’t be read, so this is a new one.", kind: :warning)
  }
}

fn forecast_for(wanted: Airline) -> Day { day.fly(wanted, @crowd) }

// Returns false, and says why, if the plan is refused.
pub fn replan(wanted: Airline) -> ignorable Bool {
  before = copy @current.plan
  if not save_plan(wanted) { return false }
  if wanted != before { @history.record(before) }
  true
}

// `changed` is made from the plan that's shown, whose waves may be in the middle of a drag.
pub fn replan_plane(changed: Plane) -> ignorable Bool { replan(@plan.with_plane(changed)) }

// A handover is always a step of its own, even if it swaps two trips that are alike and so leaves
// the plan as it was. `wanted` includes any drag that's under way, which is the step before.
pub fn hand_over(wanted: Airline) -> Bool {
  (before, shown) = (copy @current.plan, copy @plan)
  if not save_plan(wanted) { return false }
  if shown != before { @history.record(before) }
  @history.record(shown)
  true
}

pub fn move_by(piece: Piece, minutes: Int) { make(waves.moved(@plan, piece, minutes)) }

fn make(move: Move) {
  if replan(move.plan) { @last_stopped_by = move.stopped_by }
}

fn save_plan(wanted: Airline) -> ignorable Bool {
  cancel_drag()
  if @is_flying {
    toasts.show("The plan can’t change while the planes are flying it.")
    return false
  }

  // `wanted` was made from the plan that this tab shows, so it would undo any newer one.
  before = copy @current
  match @saved.change(it => if it == before { some(it.replan(wanted)) } else { none }) {
    some(true) => return true
    some(false) => toasts.show(
      "That costs {dollars(@current.price_of(wanted))}, and you have {dollars(@current.cash())}."
    )
    none => toasts.show(changed_elsewhere)
  }

  false
}

pub fn undo_change() {
  var earlier = copy @current.plan
  if @history.undo(edit earlier) { save_plan(earlier) }
}

pub fn redo_change() {
  var later = copy @current.plan
  if @history.redo(edit later) { save_plan(later) }
}

// Returns false if a day is already being shown. If another tab has changed the game meanwhile, it
// returns false and says so.
pub fn fly_day() -> Bool {
  if @is_flying { return false }
  before = copy @current
  flown = @saved.change(it => if it == before { some(it.fly()) } else { none }) else {
    toasts.show(changed_elsewhere)
    return false
  }

  forget_work()
  positioning = purchases.positioning_flights(before.owned, before.plan)
  @replay = Replay { before, positioning, transfers: report.transfers(flown), flown }
  true
}

pub fn end_replay() { @replay = none }

fn new_game() -> Game { Game(u32(Random.below(1 << 32))) }

pub fn start_again() {
  @saved.set(new_game())
  forget_work()
}

// Drops all that belonged to the game as it was.
fn forget_work() {
  @history.clear()
  @replay = none
  cancel_drag()
}

pub fn begin_drag(piece: Piece) {
  if not @is_flying { @drag = Drag { plan: @plan, piece } }
}

pub fn drag_by(minutes: Int) {
  if edit @drag is some(held) { held.minutes = minutes }
}

pub fn finish_drag() {
  if copy @dragged is some(move) { make(move) }
}

pub fn cancel_drag() {
  @drag = none
  @last_stopped_by = []
}
