// A city's panel, which offers trips there and shows where its people want to go.
import ../money { dollars }
import ../rules/airports
import ../rules/cities { City, hub }
import ../rules/clock { time_text }
import ../rules/trips { Prospect, RoundTrip }
import ../rules/waves { Piece }
import ../selection
import ../session
import ./city_name { CityName }
import ./result { Result }

pub view CityPanel(city: City) {
  live gates = session.plan_with_drag.gates_at(city)

  <hgroup>
    <h2><CityName city={city}/></h2>
    <p id="city-facts">
      "{(city.size * 100_000).with_commas()} people · slots cost {dollars(airports.slot_price(city))}"
      if @gates > 0 {
        " · {@gates.with_noun("gate", "gates")} for {dollars(airports.gate_rent(@gates))} a day"
      }
    </p>
  </hgroup>
  <NewTrips key={city} to={city}/>
  <Destinations city={city}/>
}

view NewTrips(to: City) {
  var from = if to == hub { City.aldermouth } else { hub }

  live planes = session.plan_without_drag.planes
  live prospects = trips.prospects(session.plan_without_drag, @from, to, session.crowd)

  <section class="new-trips">
    <span id="best-trips"></span>
    <label class="origin">
      <h3>"Add a round trip from"</h3>
      <select value={edit @from}>
        for city in City.all if city != to {
          <option value={city.name}>
            "{city.title}, {cities.distance(city, to).with_commas()} km"
          </option>
        }
      </select>
    </label>
    if @prospects.is_empty() {
      <p id="no-trips" class="muted">
        if @planes.any(plane => plane.stops.any(stop => stop.city == @from)) {
          "No plane that calls at {@from.title} has time for this trip. Cancel another, or buy a plane under Fleet."
        } else {
          "None of your planes lands at {@from.title}, so none can leave from there."
        }
      </p>
    }
    <ul class="rows" id="trips" tabindex="-1">
      for prospect in @prospects key (prospect.trip.plane.name, waves_note(prospect.trip)) {
        <NewTrip prospect={prospect}/>
      }
    </ul>
  </section>
}

view NewTrip(prospect: Prospect) {
  live trip = prospect.trip
  live wanted = session.plan_without_drag.with_plane(@trip.plane)
  live journeys = prospect.journeys - session.forecast_without_drag.journeys_sold()
  live note = waves_note(@trip)

  fn add() {
    piece = Piece.flight(@trip.plane.name, @trip.out)
    if session.replan(@wanted) { selection.pick_piece(piece) }
  }

  <li>
    <div>
      <span>
        <b>{@trip.plane.name.title}</b>
        " {time_text(@trip.leaves())}–{time_text(@trip.returns())}"
      </span>
      if @note is some(note) { <small class="in-waves">{note}</small> }
      <small>
        <Result amount={prospect.profit - session.forecast_without_drag.profit()}/>" a day"
        if @journeys > 0 { " · {@journeys.with_noun("more journey", "more journeys")}" }
      </small>
      if prospect.moved > 0 {
        <small>"Moves {prospect.moved.with_noun("other flight", "other flights")}"</small>
      }
    </div>
    <button
      class="small"
      class.too-dear={not session.current.can_afford(@wanted)}
      aria-label="Add a trip for {@trip.plane.name.title}{@note.map(note => ": {note}") else ""}"
      on.click={add()}
    >
      "Add for {dollars(session.current.price_of(@wanted))}"
    </button>
  </li>
}

// It's none for a loose trip.
fn waves_note(trip: RoundTrip) -> Text? {
  (out, back) = (try trip.plane.stops[trip.out].wave, try trip.plane.stops[trip.back].wave)
  kind = if trip.is_overnight() { "Overnight, waves" } else { "Waves" }
  "{kind} {time_text(out)} and {time_text(back)}"
}

view Destinations(city: City) {
  live others = City.all
    .filter(other => other != city)
    .sorted_by(other => -session.forecast.journey(city, other).wanted)
  live most = session.forecast.journey(city, @others[0]).wanted

  <section>
    <h3>"Where they want to go, and how many you’d carry"</h3>
    <ul class="bars" id="destinations">
      for other in @others {
        journey = session.forecast.journey(city, other)
        <li>
          <CityName city={other}/>
          <span
            class="bar"
            style.width="{journey.wanted * 100 / @most}%"
            style.--filled="{journey.flew * 100 / journey.wanted}%"
          ></span>
          <small>"{journey.flew} of {journey.wanted}"</small>
        </li>
      }
    </ul>
  </section>
}
