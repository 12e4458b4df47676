// The commands that have both a key and a button.
import widgets/shortcuts { Command }
import ./playback
import ./selection
import ./session

pub type Order = fly | undo | redo | let_go

pub const all = [
  Command { id: Order.fly, label: "Fly the day, or skip to its end", keys: "f" },
  Command { id: Order.undo, label: "Undo", keys: "mod+z" },
  Command { id: Order.redo, label: "Redo", keys: "mod+shift+z" },
  Command {
    id: Order.let_go,
    label: "Cancel a drag, or let go of a flight or a wave",
    keys: "escape",
  },
]

pub fn run(order: Order) {
  match order {
    :fly => if session.is_flying { playback.finish() } else { playback.take_off() }
    :undo => session.undo_change()
    :redo => session.redo_change()
    :let_go => session.forget_move()
  }

  // After any of these, another flight or wave may be in the picked one's place.
  selection.let_go()
}
