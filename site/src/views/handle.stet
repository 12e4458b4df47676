// A flight or a wave on the timetable, as a button that's moved by dragging or by the arrow keys.
import widgets/menus
import ../rules/clock
import ../rules/waves { Piece }
import ../selection
import ../session
import ./timeline { left_of, width_of }

// With Shift held, an arrow key moves it by this many minutes.
const long_step = 30

// The press that began a drag, and how many minutes wide the button was then.
data Grip { press: PointerEvent, minutes: Int }

// It covers the timetable from `start`, for this many `minutes`.
pub view Handle(piece: Piece, start: Int, minutes: Int, children: view(), ...button) {
  var grip: Grip? = none

  fn grab(event: PointerEvent) {
    if event.button != 0 or session.is_dragging { return }
    @grip = Grip { press: event, minutes }
    selection.pick_piece(piece)
    session.begin_drag(piece)
  }

  fn slide(event: PointerEvent) {
    held = @grip else return
    if event.id != held.press.id { return }
    moved = (event.client_x - held.press.client_x) / held.press.width * F64(held.minutes)
    session.drag_by((moved / F64(clock.step)).round().to_int_clamped() * clock.step)
  }

  fn release(event: PointerEvent, is_dropped: Bool) {
    if @grip?.press.id != event.id { return }
    @grip = none
    if is_dropped { session.finish_drag() } else { session.forget_move() }
  }

  fn hear(event: KeyEvent) {
    // The bar's menu can be a hundred presses of Tab away.
    if event.key is "w" | "W" and not (event.ctrl or event.meta or event.alt) {
      selection.pick_piece(piece)
      return menus.open_menu("wave-menu")
    }

    direction = match event.key {
      "ArrowLeft" => -1
      "ArrowRight" => 1
      else => return
    }

    event.prevent_default()
    selection.pick_piece(piece)
    session.move_by(piece, direction * (if event.shift { long_step } else { clock.step }))
  }

  <button
    aria-pressed={selection.piece == piece}
    style.left="{left_of(start)}%"
    style.width="{width_of(minutes)}%"
    on.pointerdown={grab(event)}
    on.pointermove={slide(event)}
    on.pointerup={release(event, true)}
    on.pointercancel={release(event, false)}
    on.lostpointercapture={release(event, false)}
    on.click={selection.pick_piece(piece)}
    on.keydown={hear(event)}
    ...
  >
    children()
  </button>
}
