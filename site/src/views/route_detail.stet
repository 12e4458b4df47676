// The route report for one route, where its fare is set.
import icons { Icon }
import ../money { dollars }
import ../rules/cities { Route }
import ../rules/clock { time_text }
import ../rules/fares { Level }
import ../rules/judged_day { JudgedDay }
import ../rules/report
import ../selection
import ../session
import ./report_table { Line, ReportTable }

const level_step = 10

pub view RouteDetail(route: Route, reported: JudgedDay) {
  live shown = reported.shown
  live legs = report.flights_on(route, @shown)
  live figures = report.by_flight(@shown)
  live lines = @legs.map(
    at => Line(
      at,
      "{time_text(@shown.flights[at].departs)}\n{@shown.flights[at].from.code}→{@shown.flights[at].to.code}",
      @figures[at],
      reported.roles.flights[at],
    )
  )

  <section>
    <div class="row">
      <button
        class="small icon"
        aria-label="All routes"
        autofocus
        on.click={selection.pick_route(none)}
      >
        <Icon name={icons.arrow_left}/>
      </button>
      <h2>{route.title()}</h2>
    </div>
    <Fare route={route}/>
    <ReportTable
      lines={@lines}
      subject="Flight"
      order="label"
      on.pick={selection.pick_if_planned(@shown.flights[value])}
    />
  </section>
  <Fed feeds={report.fed_by(@legs, @shown)}/>
}

view Fare(route: Route) {
  live level = fares.level_of(session.plan_without_drag.levels, route)
  live nonstop = fares.standard_fare(route.first, route.second) * @level / 100

  fn change_by(percent: Int) {
    session.replan(
      session.plan_without_drag.with_level(route, Level.of(@level + percent) else return)
    )
  }

  <ul class="rows">
    <li>
      <div id="fare">
        <b>"Today’s fare is {dollars(@nonstop)}"</b><small>"{@level}% of the standard"</small>
      </div>
      <button
        class="small icon"
        aria-label="Lower the fare"
        disabled={@level == fares.lowest_level}
        on.click={change_by(-level_step)}
      >
        <Icon name={icons.minus}/>
      </button>
      <button
        class="small icon"
        aria-label="Raise the fare"
        disabled={@level == fares.highest_level}
        on.click={change_by(level_step)}
      >
        <Icon name={icons.plus}/>
      </button>
    </li>
  </ul>
}

view Fed(feeds: List<report.Feed>) {
  <section>
    <h3>"What it feeds other routes"</h3>
    if feeds.is_empty() {
      <p class="muted">"Nobody changes to or from these flights."</p>
    }
    <ul class="bars" id="fed">
      for feed in feeds {
        <li>
          <span>{feed.route.code()}</span>
          <span class="bar" style.width="{feed.dollars * 100 / max(feeds[0].dollars, 1)}%"></span>
          <small>{dollars(feed.dollars)}</small>
        </li>
      }
    </ul>
  </section>
}
