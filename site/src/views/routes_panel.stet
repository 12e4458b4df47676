// The route report, for the whole airline.
import ../money { dollars }
import ../rules/clock { time_text }
import ../rules/judged_day { JudgedDay }
import ../rules/report
import ../rules/roles { Role }
import ../selection
import ./report_table { Line, ReportTable }
import ./route_detail { RouteDetail }
import ./which_day { WhichDay }

pub view RoutesPanel() {
  <WhichDay/>
  match selection.route {
    some(route) => <RouteDetail route={route} reported={selection.reported}/>
    none => <Overview reported={selection.reported}/>
  }
}

view Overview(reported: JudgedDay) {
  live routes = report.by_route(reported.shown).map((route, figures) => (route, figures))
  live lines = List.filled_by(
    @routes.size,
    at => Line(at, @routes[at].0.code(), @routes[at].1, reported.roles.routes[@routes[at].0]),
  )

  <section>
    <ReportTable
      lines={@lines}
      subject="Route"
      order="-on_paper"
      on.pick={selection.pick_route(@routes[value].0)}
    />
    <p class="muted">
      "A fare is divided among its legs by distance. "
      <b>"On paper"</b>
      " is a route’s share, less the cost of its flights. "
      <b>"Feeds"</b>" is what the same travelers paid your other routes. What a losing route "
      <b>"adds"</b>" is the day’s profit with it, less the profit without it, gates aside."
    </p>
  </section>
  <Feeders reported={reported}/>
}

// Each line sets a flight's figures against what it adds, so a drag changes none of it.
view Feeders(reported: JudgedDay) {
  live judged = reported.judged
  live roles = reported.roles
  live figures = report.by_flight(@judged)

  if @roles.flights.any(role => role.verdict == :feeder) {
    <section>
      <h3>"Losing flights that earn their keep"</h3>
      <ul class="rows" id="feeders">
        for at, flight in @judged.flights key at {
          Role { verdict: :feeder, adds: some(adds) } = @roles.flights[at] else continue
          fed = report.fed_by([at], @judged).map(feed => feed.route.code()).join(", ")
          <li>
            <div>
              <b>"{time_text(flight.departs)} {flight.from.title} → {flight.to.title}"</b>
              <small>
                "Loses {dollars(-@figures[at].on_paper())} on paper, but adds {dollars(adds)}."
                if not fed.is_empty() { " Feeds {dollars(@figures[at].feed)} to {fed}." }
              </small>
            </div>
          </li>
        }
      </ul>
    </section>
  }
}
