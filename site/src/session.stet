// The game that's being played, and every way that the page can change it.
import storage
import extra/undo
import widgets/toasts
import ./money { dollars }
import ./rules/aircraft { Name }
import ./rules/airline { Airline }
import ./rules/day { Day }
import ./rules/game { Game, typical_crowd }
import ./rules/judged_day { JudgedDay }
import ./rules/plane { Flight, Plane }
import ./rules/purchases
import ./rules/report { Transfer }
import ./rules/waves { Move, Piece }

// A flight or a wave that's being dragged. `plan` is as it was before, so that flights which were
// pushed out of the way spring back.
data Drag { plan: Airline, piece: Piece, minutes: Int = 0 }

// What the timetable shows of a move: the drag that's under way, or else the planes that stopped
// the last edit, if that moved a wave.
type Motion = still | dragging(Drag) | stopped(by: List<Name>)

// A day that's being shown. It has already been flown and saved, so a reload can't lose or repeat
// it, but the page goes on showing the game as it was `before` until the day is over.
pub data Replay { before: Game, flown: Day, positioning: List<Flight>, transfers: List<Transfer> }

pub fn Replay.flights(self) -> List<Flight> { @positioning + @flown.flights }

pub var replay: Replay? = none

var unsaved_game = new_game()
var history = undo.History<Airline>.new(max_steps: 200)
var motion = Motion.still

live saved = storage.slot("game", @unsaved_game, on.outside_change: forget_work())

pub live current = @replay?.before else @saved.value
pub live is_flying = @replay is not none

live dragged: Move? = if @motion is :dragging(held) {
  waves.moved(held.plan, held.piece, held.minutes)
} else {
  none
}

// These two plans differ only during a drag. The keys can make an edit meanwhile, which ends the
// drag, so the plan that the edit is built on decides whether the drag is kept or dropped.

// The plan that the timetable shows. An edit to the picked flight or wave is built on this, since
// it's an edit to what's shown there. That keeps the drag.
pub live plan_with_drag = @dragged?.plan else @current.plan

// The plan that's saved. The panels work out their offers and prices from this, so that a drag
// doesn't redo that at each move. Their edits, and any other that doesn't start from the pick, are
// built on it too. That drops the drag.
pub live plan_without_drag = @current.plan

pub live stopped_by: List<Name> = match @motion {
  :stopped(names) => names
  else => @dragged?.stopped_by else []
}

pub live outlook = @current.outlook()

pub live crowd = typical_crowd(@outlook)

live has_drag_moved = @plan_with_drag != @plan_without_drag

pub live forecast_without_drag = forecast_for(@plan_without_drag)

pub live forecast = if @has_drag_moved {
  forecast_for(@plan_with_drag)
} else {
  @forecast_without_drag
}

live judged_without_drag = JudgedDay(@forecast_without_drag)

pub live judged_forecast = if @has_drag_moved {
  @judged_without_drag.with_drag(@forecast)
} else {
  @judged_without_drag
}

// Yesterday is flown again from this alone, so a change of plan doesn't redo the work.
live last_flown = @current.last_flown()

pub live yesterday = @last_flown.map(past => Frozen.of(past.fly_again()))
pub live judged_yesterday = @yesterday.map(flown => JudgedDay(flown))

pub live is_dragging = @motion is :dragging(_)
pub live can_undo = @history.can_undo()
pub live can_redo = @history.can_redo()

task warn_of_lost_save {
  if @saved.is_unreadable {
    toasts.show("Your saved airline couldn’t be read, so this is a new one.", kind: :warning)
  }
}

fn forecast_for(wanted: Airline) -> Frozen<Day> { Frozen.of(day.fly(wanted, @crowd)) }

// An edit is one step of Undo, along with any drag that it keeps, or no step if nothing changes.
// Returns false, and says why, if it's refused.
pub fn replan(wanted: Airline) -> ignorable Bool { save_edit(wanted, undo_steps: steps_to(wanted)) }

// `changed` is made from the picked flight's plane, whose waves may be in the middle of a drag.
pub fn replan_plane(changed: Plane) -> ignorable Bool {
  replan(@plan_with_drag.with_plane(changed))
}

// A handover is always a step of its own, even if it swaps two trips that are alike and so leaves
// the plan as it was. `wanted` keeps any drag, which is the step before.
pub fn hand_over(wanted: Airline) -> Bool {
  save_edit(wanted, undo_steps: steps_to(@plan_with_drag) + [@plan_with_drag])
}

pub fn move_by(piece: Piece, minutes: Int) {
  save_move(waves.moved(@plan_with_drag, piece, minutes))
}

fn save_move(move: Move) {
  if replan(move.plan) { @motion = :stopped(move.stopped_by) }
}

pub fn undo_change() {
  var earlier = copy @plan_without_drag
  if @history.undo(edit earlier) { save_edit(earlier, undo_steps: []) }
}

pub fn redo_change() {
  var later = copy @plan_without_drag
  if @history.redo(edit later) { save_edit(later, undo_steps: []) }
}

// Going from the saved plan to another is one step of Undo, unless they're the same.
fn steps_to(plan: Airline) -> List<Airline> {
  if plan == @plan_without_drag { [] } else { [@plan_without_drag] }
}

// Every edit is made here. It ends any drag, even if it's refused. `undo_steps` has the plans that
// Undo will go back to, with the oldest first.
fn save_edit(wanted: Airline, take undo_steps: List<Airline>) -> ignorable Bool {
  forget_move()
  if @is_flying {
    toasts.show("The plan can’t change while the planes are flying it.")
    return false
  }

  is_affordable = change_game(it => it.replan(wanted)) else return false
  if not is_affordable {
    toasts.show(
      "That costs {dollars(@current.price_of(wanted))}, and you have {dollars(@current.cash())}."
    )
    return false
  }

  for step in take undo_steps { @history.record(step) }
  true
}

// The player chose this change by the game that this tab shows. So if another tab has saved a newer
// one, it changes nothing, says so and returns none.
fn change_game<T: Owned>(change: fn(edit Game) -> T) -> T? {
  shown = copy @current
  answer = @saved.change(it => if it == shown { some(change(edit it)) } else { none })
  if answer is none {
    toasts.show("The airline has just changed in another tab, so try that again.")
  }

  answer
}

// Returns false if a day is already being shown, or if another tab has just changed the game.
pub fn fly_day() -> Bool {
  if @is_flying { return false }
  before = copy @current
  flown = change_game(it => it.fly()) else return false
  forget_work()
  positioning = purchases.positioning_flights(before.owned, before.plan)
  @replay = Replay { before, positioning, transfers: report.transfers(flown), flown }
  true
}

pub fn end_replay() { @replay = none }

fn new_game() -> Game { Game(u32(Random.below(1 << 32))) }

pub fn start_again() {
  @saved.set(new_game())
  forget_work()
}

// Drops all that belonged to the game as it was.
fn forget_work() {
  @history.clear()
  @replay = none
  forget_move()
}

pub fn begin_drag(piece: Piece) {
  if not @is_flying { @motion = :dragging(Drag { plan: @plan_with_drag, piece }) }
}

pub fn drag_by(minutes: Int) {
  if edit @motion is :dragging(held) { held.minutes = minutes }
}

pub fn finish_drag() {
  if copy @dragged is some(move) { save_move(move) }
}

// Whatever is being dragged springs back, and no plane is named for stopping a wave.
pub fn forget_move() { @motion = :still }
