// The game that's being played, and what follows from it.
import ./rules/day
import ./rules/game { Game, typical_crowd }

pub var current = Game(1)

pub live plan = @current.plan
pub live outlook = @current.outlook()

live crowd = typical_crowd(@outlook)

pub live forecast = day.fly(@plan, @crowd)
