// Every journey from one city to another, and the itineraries that people chose for it.
import ../money { dollars }
import ../rules/booking { Offer }
import ../rules/cities { City }
import ../rules/clock { duration_text, time_text }
import ../rules/day { Day }
import ../selection
import ./city_name { CityName }
import ./which_day { WhichDay }

// The itineraries that nobody bought are listed only to make up this number.
const least_listed = 3

pub view JourneysPanel() {
  live shown = selection.reported.shown

  <WhichDay/>
  <Chart shown={@shown}/>
  <Itineraries from={selection.journey.0} to={selection.journey.1} shown={@shown}/>
}

view Chart(shown: Day) {
  <section>
    <div class="chart" role="group" aria-label="Journeys" on.keydown={step_with_arrows(event)}>
      <span></span>
      for to in City.all { <span class="to">{to.code}</span> }
      for from in City.all {
        <span>{from.code}</span>
        for to in City.all {
          if from == to { <span></span> } else { <Square from={from} to={to} shown={shown}/> }
        }
      }
    </div>
    <p class="muted">
      "Each row’s city to each column’s: "
      <b class="nonstop">"nonstop"</b>
      ", or "
      <b>"with a change"</b>
      ". The brighter, the more of its travelers you carry."
    </p>
  </section>
}

view Square(from: City, to: City, shown: Day) {
  live journey = shown.journey(from, to)
  live is_picked = selection.journey == (from, to)

  <button
    class="plain square"
    class.nonstop={shown.flights.any(flight => flight.from == from and flight.to == to)}
    class.sold={@journey.flew > 0}
    id="journey-{cities.pair(from, to)}"
    style.--share={F64(@journey.flew) / F64(@journey.wanted)}
    tabindex={if @is_picked { 0 } else { -1 }}
    aria-label="{from.title} to {to.title}: {@journey.flew}"
    aria-pressed={@is_picked}
    on.click={selection.pick_journey(from, to)}
  >
    if @journey.flew > 0 { "{@journey.flew}" }
  </button>
}

// The chart is one stop for the Tab key, and the arrows move within it.
fn step_with_arrows(event: KeyEvent) {
  (down, across) = match event.key {
    "ArrowUp" => (-1, 0)
    "ArrowDown" => (1, 0)
    "ArrowLeft" => (0, -1)
    "ArrowRight" => (0, 1)
    else => return
  }

  event.prevent_default()
  (row, column) = (Int(selection.journey.0), Int(selection.journey.1))

  // There are no squares on the diagonal.
  stride = if row + down == column + across { 2 } else { 1 }
  from = City.all.get(row + down * stride) else return
  to = City.all.get(column + across * stride) else return
  selection.pick_journey(from, to)
  Window.focus("journey-{cities.pair(from, to)}")
}

view Itineraries(from: City, to: City, shown: Day) {
  live journey = shown.journey(from, to)
  live sales = shown.sales_between(from, to)
    .sorted_by(sale => (-sale.count, sale.offer.arrives - sale.offer.departs))

  <section>
    <h3><CityName city={from}/>" → "<CityName city={to}/></h3>
    <p class="muted" id="outcomes">
      "Of {@journey.wanted} travelers, {@journey.flew} fly, {@journey.turned_away} find no seat and {@journey.wanted - @journey.flew - @journey.turned_away} prefer the boat."
      if @sales.is_empty() {
        " No journey with at most two changes connects these cities."
      }
    </p>
    <ul class="rows" id="itineraries">
      for at, sale in @sales key at {
        if sale.count == 0 and at >= least_listed { continue }
        offer = sale.offer
        <li>
          <div>
            <b>"{time_text(offer.departs)}–{time_text(offer.arrives)} for {dollars(offer.fare)}"</b>
            <small>{describe(offer, shown)}</small>
          </div>
          <span class="sold-count">"{sale.count} sold"</span>
        </li>
      }
    </ul>
  </section>
}

fn describe(offer: Offer, shown: Day) -> Text {
  time = duration_text(offer.arrives - offer.departs)
  if offer.legs.size == 1 { return "{time} nonstop" }
  changes = offer.legs[1..].map(leg => shown.flights[leg].from.code).join(" and ")
  "{time} via {changes} · legs get {day.shares(offer, shown.flights).map(dollars).join(" + ")}"
}
