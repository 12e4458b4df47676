// Paints the airline's routes and the cities.
import browser
import ../rules/cities { City, Route }
import ../rules/report { Figures, Verdict }
import ./geometry { Curve, place }
import ./drawing { Pen, city_color, disc, stroke_curve }

// These match the style sheet's colors for the same verdicts.
table verdict_color(verdict: Verdict) -> Str {
  :earner => "#6fe3b0"
  :feeder => "#ffc857"
  :drain  => "#ff8585"
}

// A route is wider the more people it carries.
pub fn paint_routes(pen: Pen, routes: Map<Route, Figures>) {
  for route, figures in routes {
    curve = Curve(route.first, route.second)
    width = 1.5 + F64(figures.aboard).sqrt() / 4.5
    stroke_curve(pen, curve, width + 2.5, "rgb(6 20 36 / 0.45)")
    stroke_curve(pen, curve, width, verdict_color(figures.verdict()))
  }
}

pub fn radius_of(city: City) -> F64 { 3.0 + F64(city.size) * 0.6 }

// A city that the airline doesn't serve is hollow.
pub fn paint_cities(pen: Pen, served: [City]) {
  for city in City.all {
    disc(pen, place(city), radius_of(city) + 2.5, "#0a1a2c")
    disc(pen, place(city), radius_of(city), city_color(city))
    if not served.has(city) { disc(pen, place(city), radius_of(city) - 2.0, "#0a1a2c") }
  }
}
