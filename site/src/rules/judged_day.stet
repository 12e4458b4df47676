// A day together with its roles, so that the page can't show one day with another's.
import ./day { Day }
import ./roles { Roles }

// `roles` are those of the day `judged`. Only a drag makes the day that's `shown` another one.
// The parts are Frozen, since copying them would slow each move of the drag.
pub type JudgedDay {
  pub readonly shown: Frozen<Day>,
  pub readonly judged: Frozen<Day>,
  pub readonly roles: Frozen<Roles>,
}

pub fn JudgedDay.new(flown: Frozen<Day>) -> JudgedDay {
  JudgedDay { shown: flown, judged: flown, roles: Frozen.of(Roles(flown)) }
}

// Judging is too slow to do at each move of a drag, so the roles wait for the drop. They fit the
// dragged day meanwhile, since that has the same flights in the same order.
pub fn JudgedDay.with_drag(self, dragged: Frozen<Day>) -> JudgedDay {
  JudgedDay { ..self, shown: dragged }
}
