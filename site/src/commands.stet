// The commands that have both a key and a button.
import widgets/shortcuts { Command }
import ./selection
import ./session

pub type Order = undo | redo | let_go

pub const all = [
  Command { id: Order.undo, label: "Undo", keys: "mod+z" },
  Command { id: Order.redo, label: "Redo", keys: "mod+shift+z" },
  Command { id: Order.let_go, label: "Cancel a drag, or let go of a flight", keys: "escape" },
]

pub fn run(order: Order) {
  match order {
    :undo => session.undo_change()
    :redo => session.redo_change()
    :let_go => session.cancel_drag()
  }

  // After any of these, another flight may be in the picked one's place.
  selection.drop_flight()
}
