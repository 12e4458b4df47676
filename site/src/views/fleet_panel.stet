// The planes that the airline has, and those that it could buy.
import widgets/menus
import widgets/toasts
import ../money { dollars, signed }
import ../rules/aircraft { Model }
import ../rules/airline { Airline }
import ../rules/plane { Plane }
import ../rules/purchases
import ../rules/scheduling
import ../selection
import ../session

pub view FleetPanel() {
  <section>
    <h3>"Your planes"</h3>
    <ul class="rows" id="fleet" tabindex="-1">
      for plane in session.plan_without_drag.planes key plane.name { <FleetRow plane={plane}/> }
    </ul>
  </section>
  <section>
    <h3>"For sale"</h3>
    <ul class="rows" id="models">
      for model in Model.all { <ForSale model={model}/> }
    </ul>
    <p class="muted">
      "The hangar holds {aircraft.Name.all.size}. Planes and slots that have flown sell for {purchases.resale_percent}% of their price. Until then, you get it all back."
    </p>
  </section>
}

view FleetRow(plane: Plane) {
  live plan = session.plan_without_drag
  live positioning = purchases.positioning_flights(session.current.owned, @plan)
    .first_where(flight => flight.plane == plane.name)

  <li>
    <div>
      <span><b>{plane.name.title}</b>" {plane.model.title}"</span>
      <small>
        "{plane.stops.size.with_noun("flight", "flights")} · sleeps at {plane.home.title}"
      </small>
      if @positioning is some(flight) {
        <small>"First flies there empty from {flight.from.title}"</small>
      }
    </div>
    <menus.Menu class="small" aria-label="Trade {plane.name.title}">
      view label() { "Trade" }
      for model in Model.all if model != plane.model {
        if scheduling.with_model(plane, model) is some(other) {
          <Trade plan={@plan.with_plane(other)} label="Swap for the {model.title}"/>
        } else {
          <menus.MenuItem disabled>"The {model.title} is too slow for this day"</menus.MenuItem>
        }
      }
      if @plan.planes.size > 1 {
        <Trade plan={@plan.without_plane(plane.name)} label="Sell, with its slots"/>
      }
    </menus.Menu>
  </li>
}

view Trade(plan: Airline, label: Str) {
  <menus.MenuItem on.click={session.replan(plan)}>
    "{label} ({signed(-session.current.price_of(plan))})"
  </menus.MenuItem>
}

view ForSale(model: Model) {
  live new_plane = purchases.for_sale(session.current.owned, session.plan_without_drag, model)
  live wanted = @new_plane.map(plane => session.plan_without_drag.with_plane(plane))

  fn buy() {
    bought = copy @new_plane else return
    if session.replan(session.plan_without_drag.with_plane(bought)) {
      toasts.show("{bought.name.title} is yours. Pick a city on the map to give her a trip.")
    }
  }

  <li>
    <div>
      <span><b>{model.title}</b>" {model.seats} seats"</span>
      <small>"{model.speed} km/h · {dollars(model.running_cost * 60)} an hour"</small>
    </div>
    if @wanted is some(wanted) {
      <button
        class="small"
        class.too-dear={not session.current.can_afford(wanted)}
        aria-label="Buy the {model.title}"
        on.click={buy()}
      >
        "Buy for {dollars(session.current.price_of(wanted))}"
      </button>
    } else {
      <small>{dollars(model.price)}</small>
    }
  </li>
}
