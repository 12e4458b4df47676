// The top canvas, which has the routes, the cities and the planes.
import browser
import page { Rect }
import ../map/drawing { Pen }
import ../map/geometry { Area, Point }
import ../map/network
import ../map/traffic
import ../playback
import ../rules/cities { City, Route }
import ../rules/report
import ../selection
import ../session { Replay }

// What the map picks out, to go with the panel that's open.
type Focus = nothing | city(City) | route(Route) | journey(City, City)

live focus: Focus = match selection.topic {
  :city => :city(selection.city)
  :routes if selection.route is some(route) => :route(route)
  :journeys => :journey(selection.journey.0, selection.journey.1)
  else => :nothing
}

live mapped = if selection.topic is :city | :fleet {
  session.judged_forecast
} else {
  selection.reported
}

live shown = @mapped.shown
live routes = report.by_route(@shown)

pub view Sky(size: (F64, F64)) {
  task paint {
    restart on size, @mapped, @focus, selection.pick, session.is_flying, playback.minute

    await next_draw()
    pen = drawing.fresh(document.element("canvas#sky"), window.device_pixel_ratio) else return
    if session.outlook.festival is some(city) { network.paint_festival(pen, city) }
    match session.replay {
      some(replay) => paint_replay(pen, replay, playback.minute)
      none => paint_plan(pen)
    }
  }

  <canvas
    id="sky"
    role="img"
    aria-label="The islands, with {@routes.size.with_noun("route", "routes")}"
  ></canvas>
}

fn paint_plan(pen: Pen) {
  paint_routes(pen)
  network.paint_cities(pen, session.plan_with_drag.cities())

  // The planes are shown where they'll be halfway through the picked flight, or else the first.
  flight = selection.pick?.flight else session.forecast.flights.first() else return
  traffic.paint_planes(pen, session.forecast.flights, F64(flight.departs + flight.arrives) / 2.0)
}

fn paint_routes(pen: Pen) {
  match @focus {
    :nothing => network.paint_routes(pen, @routes, @mapped.roles, [])
    :city(city) => {
      network.paint_connections(pen, city, @shown)
      network.paint_routes(pen, @routes, @mapped.roles, [])
    }
    :route(route) => {
      feeds = report.fed_by(report.flights_on(route, @shown), @shown)
      network.paint_routes(pen, @routes, @mapped.roles, [route] + feeds.map(feed => feed.route))
      network.paint_feeds(pen, feeds, city_names())
    }
    :journey(from, to) => {
      legs = @shown.sales_between(from, to)
        .filter(sale => sale.count > 0)
        .flat_map(sale => sale.offer.legs)
      network.paint_routes(
        pen,
        @routes,
        @mapped.roles,
        legs.map(leg => @shown.flights[leg].route()),
      )
    }
  }
}

fn paint_replay(pen: Pen, replay: Replay, minute: F64) {
  network.paint_cities(pen, session.plan_with_drag.cities())
  traffic.paint_waiting(pen, replay.flown.flights, replay.transfers, minute)
  traffic.paint_planes(pen, replay.flights(), minute)
  traffic.paint_takings(pen, replay.flown, minute, city_names())
}

// The names don't shrink with the map, so how much of it they cover has to be measured.
fn city_names() -> List<Area> {
  map = page.rect(".places") else return []
  City.all.filter_map(
    city => page.rect(".place:nth-child({Int(city) + 1}) span").map(name => on_map(name, map))
  )
}

fn on_map(box: Rect, map: Rect) -> Area {
  scale = cities.map_width / map.width
  reach = Point { x: box.width, y: box.height } * (scale / 2.0)
  Area { center: Point { x: box.x - map.x, y: box.y - map.y } * scale + reach, reach }
}
