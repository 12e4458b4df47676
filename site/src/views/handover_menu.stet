// The items in a flight's ⋯ menu that hand its trip to another plane.
import widgets/menus
import ../money { dollars }
import ../rules/aircraft { Name }
import ../rules/airline { Airline }
import ../rules/day
import ../rules/handovers { Misfit, Outcome }
import ../selection { Pick }
import ../session
import ./result { Result }

// Each choice needs its own forecast, so this is only drawn while the menu is open.
pub view Handovers(pick: Pick) {
  for taker in session.plan_with_drag.planes if taker.name != pick.plane.name key taker.name {
    name = taker.name
    choice = handovers.choice(session.plan_with_drag, pick.plane, pick.at, taker) else continue
    match choice {
      :give(outcome) => <Handover
        taker={name}
        label="Give this trip to {name.title}"
        outcome={outcome}
      />
      :swap(outcome) => <Handover
        taker={name}
        label="Swap trips with {name.title}"
        outcome={outcome}
      />
      :busy => <menus.MenuItem class="handover" disabled>
        "{name.title} is busy during this trip"
      </menus.MenuItem>
    }
  }
}

view Handover(taker: Name, label: Str, outcome: Outcome) {
  match outcome {
    :refused(misfit) => <Refused label={label} why={reason(misfit)}/>
    :fits(plan, at) => {
      // Nothing is bought or sold, but a plane may have to fly empty to where her day now starts.
      price = session.current.price_of(plan)
      if session.current.can_afford(plan) {
        <menus.MenuItem class="handover" on.click={hand_over(plan, taker, at)}>
          <span>{label}</span>
          <small>
            <Result amount={day.fly(plan, session.crowd).profit() - session.forecast.profit()}/>
            " a day"
          </small>
          if price != 0 {
            <small class="note">
              "Empty flights cost {dollars(price.abs())} {if price > 0 { "more" } else { "less" }} today"
            </small>
          }
        </menus.MenuItem>
      } else {
        <Refused label={label} why="You can’t afford {dollars(price)} to fly empty first"/>
      }
    }
  }
}

view Refused(label: Str, why: Str) {
  <menus.MenuItem class="handover" disabled>
    <span>{label}</span><small class="note">{why}</small>
  </menus.MenuItem>
}

fn reason(misfit: Misfit) -> Text {
  match misfit {
    :elsewhere(name, starts) => "{name.title} isn’t at {starts.title} then"
    :too_slow(name, model) => "{name.title}’s {model.title} is too slow for those waves"
    :no_room(name) => "{name.title}’s day can’t fit it"
  }
}

fn hand_over(plan: Airline, taker: Name, at: Size) {
  if session.hand_over(plan) { selection.pick_piece(:flight(taker, at)) }
}
