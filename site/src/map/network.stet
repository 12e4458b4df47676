// Paints the airline's routes and the cities.
import browser
import math
import ../money { signed }
import ../rules/cities { City, Route }
import ../rules/day { Day }
import ../rules/report { Feed, Figures }
import ../rules/roles { Roles, Verdict }
import ./geometry { Area, Curve, Point, place, toward }
import ./drawing { Pen, city_color, disc, stroke_curve, write }

// These match the style sheet's colors for the same verdicts.
table verdict_color(verdict: Verdict) -> Str {
  :earner => "#6fe3b0"
  :feeder => "#ffc857"
  :drain  => "#ff8585"
}

const dimmed = 0.22
const line_height = 17.0

// A route is wider the more people it carries. If any are `featured`, the others are dimmed.
pub fn paint_routes(pen: Pen, routes: Map<Route, Figures>, roles: Roles, featured: [Route]) {
  for route, figures in routes {
    curve = Curve(route.first, route.second)
    width = 1.5 + F64(figures.aboard).sqrt() / 4.5
    pen.global_alpha = if featured.is_empty() or featured.has(route) { 1.0 } else { dimmed }
    stroke_curve(pen, curve, width + 2.5, "rgb(6 20 36 / 0.45)")
    stroke_curve(pen, curve, width, verdict_color(roles.routes[route].verdict))
  }

  pen.global_alpha = 1
}

// A dotted line for each journey that people make to or from a city, though no plane flies it.
pub fn paint_connections(pen: Pen, city: City, flown: Day) {
  pen.set_line_dash([0.5, 7.0])
  for other in City.all {
    people = flown.journey(city, other).flew + flown.journey(other, city).flew
    if people == 0 or flown.flights.any(flight => flight.route() == Route(city, other)) { continue }
    stroke_curve(pen, Curve(city, other), 1.5 + F64(people).sqrt() / 3.0, city_color(other))
  }

  pen.set_line_dash(List<F64>())
}

// Each sum is written over its route's second city, which is never the crowded hub. A stack of them
// skips the lines that have one of the cities' `names`.
pub fn paint_feeds(pen: Pen, feeds: [Feed], names: [Area]) {
  var next_spots = City.all.map(city => place(city) - Point { y: 22.0 })
  for feed in feeds {
    text = signed(feed.dollars)
    edit spot = next_spots[Int(feed.route.second)]
    while not drawing.area_of(text, spot).is_clear_of(names) { spot.y -= line_height }
    write(pen, text, spot, "white")
    spot.y -= line_height
  }
}

const bunting_flags = 16

pub fn paint_festival(pen: Pen, city: City) {
  for flag in 0..bunting_flags {
    offset = toward(F64(flag) * math.tau / F64(bunting_flags)) * (21.0 + 6.0 * F64(flag % 2))
    disc(pen, place(city) + offset, 2.6, "hsl({flag * 360 / bunting_flags} 95% 72%)")
  }
}

pub fn radius_of(city: City) -> F64 { 3.0 + F64(city.size) * 0.6 }

// A city that the airline doesn't serve is hollow.
pub fn paint_cities(pen: Pen, served: [City]) {
  for city in City.all {
    disc(pen, place(city), radius_of(city) + 2.5, drawing.ink)
    disc(pen, place(city), radius_of(city), city_color(city))
    if not served.has(city) { disc(pen, place(city), radius_of(city) - 2.0, drawing.ink) }
  }
}
