// Decides what's painted over the terrain.
import browser
import ../map/contrails
import ../map/drawing { Pen }
import ../map/network
import ../map/traffic
import ../playback
import ../rules/clock
import ../rules/report
import ../selection
import ../session { Replay }

pub view Sky(size: (F64, F64)) {
  live routes = report.by_route(session.forecast)

  task paint {
    restart on size, @routes, selection.pick, session.is_flying, session.yesterday, playback.minute

    await next_draw()
    pen = drawing.fresh(document.element("canvas#sky")) else return
    match session.replay {
      some(replay) => paint_replay(pen, replay, playback.minute)
      none => paint_plan(pen)
    }
  }

  <canvas
    id="sky"
    role="img"
    aria-label="The islands, with {@routes.size.with_noun("route", "routes")}"
  ></canvas>
}

// The planes are shown where they'll be late in the picked flight.
fn paint_plan(pen: Pen) {
  if session.yesterday is some(flown) { contrails.paint(pen, flown.flights, playback.next_dawn) }
  network.paint_routes(pen, report.by_route(session.forecast))
  network.paint_cities(pen, session.plan.cities())
  flight = selection.pick?.flight else session.forecast.flights.get(1) else return
  traffic.paint_planes(
    pen,
    session.forecast.flights,
    F64(flight.departs) + 0.7 * F64(flight.minutes()),
  )
}

fn paint_replay(pen: Pen, replay: Replay, minute: F64) {
  flights = replay.positioning + replay.flown.flights
  traffic.paint_night(pen, minute)
  if session.yesterday is some(flown) {
    contrails.paint(pen, flown.flights, minute + F64(clock.midnight))
  }

  contrails.paint(pen, flights, minute)
  network.paint_cities(pen, session.plan.cities())
  traffic.paint_waiting(pen, replay.flown.flights, replay.transfers, minute)
  traffic.paint_planes(pen, flights, minute)
  traffic.paint_takings(pen, replay.flown, minute)
}
