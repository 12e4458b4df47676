// Paints a moment of a day: the light, the planes, and the people who are waiting to change.
import browser
import ../money { signed }
import ../rules/aircraft { Model }
import ../rules/cities { City }
import ../rules/day { Day }
import ../rules/plane { Flight }
import ../rules/report { Transfer }
import ./drawing { Pen, city_color, disc, flood }
import ./geometry { Area, Curve, Point, place, toward }
import ./network { radius_of }

// This outline points to the right, and is about 24 units long.
const plane_shape = "M12 0Q11 -1.8 7 -1.8H3L-3 -12H-5.5L-2.5 -1.8L-8 -1.3L-10.5 -5H-12L-11 0"
  + "L-12 5H-10.5L-8 1.3L-2.5 1.8L-5.5 12H-3L3 1.8H7Q11 1.8 12 0Z"

table plane_scale(model: Model) -> F64 {
  :pipit     => 0.95
  :curlew    => 1.2
  :albatross => 1.5
}

// This is 0 until the flight leaves, and 1 once it has landed.
pub fn share_flown(flight: Flight, minute: F64) -> F64 {
  ((minute - F64(flight.departs)) / F64(flight.minutes())).clamp(0.0, 1.0)
}

pub fn paint_planes(pen: Pen, flights: [Flight], minute: F64) {
  shape = Path2D(plane_shape)
  for flight in flights {
    share = share_flown(flight, minute)
    if share == 0.0 or share == 1.0 { continue }
    curve = Curve(flight.from, flight.to)
    height = min(min(share, 1.0 - share) * 5.0, 1.0)
    scale = plane_scale(flight.model) * (0.55 + 0.45 * height)
    shadow = Point { x: 5.0, y: 9.0 } * height
    for (offset, color) in [(shadow, "rgb(0 10 25 / 0.35)"), (Point {}, "white")] {
      position = curve.at(share) + offset
      pen.save()
      pen.translate(position.x, position.y)
      pen.rotate(curve.heading(share).angle())
      pen.scale(scale, scale)
      pen.fill_style = color
      pen.fill(shape)
      pen.restore()
    }
  }
}

// Night falls from 18:00 to 21:30, and lifts from 03:00 to 05:30.
fn darkness(minute: F64) -> F64 {
  hour = (minute / 60.0).floor_mod(24.0)
  max((hour - 18.0) / 3.5, (5.5 - hour) / 2.5).clamp(0.0, 1.0)
}

expect [120.0, 720.0, 1185.0, 1380.0, 1770.0].map(darkness) == [1.0, 0.0, 0.5, 1.0, 0.0]

pub fn paint_night(pen: Pen, minute: F64) {
  dark = darkness(minute)
  if dark == 0.0 { return }
  pen.fill_style = "rgb(255 110 70 / {(dark * (1.0 - dark) * 0.7).to_fixed(3)})"
  flood(pen)
  pen.fill_style = "rgb(4 8 32 / {(dark * 0.68).to_fixed(3)})"
  flood(pen)
  for city in City.all {
    reach = radius_of(city) * 5.5
    glow = pen.create_radial_gradient(city.x, city.y, 0, city.x, city.y, reach)
    glow.add_color_stop(0, "rgb(255 205 120 / {(dark * 0.6).to_fixed(3)})")
    glow.add_color_stop(1, "rgb(255 205 120 / 0)")
    pen.fill_style = glow
    pen.fill_rect(city.x - reach, city.y - reach, 2.0 * reach, 2.0 * reach)
  }
}

const golden_angle = 2.39996

// Each person between planes is a dot in the color of the next city. They pack as a sunflower's
// seeds do.
pub fn paint_waiting(pen: Pen, flights: [Flight], transfers: [Transfer], minute: F64) {
  var waiting = List.filled(cities.city_count, 0)
  for transfer in transfers {
    (inbound, onward) = (flights[transfer.inbound], flights[transfer.onward])
    if minute < F64(inbound.arrives) or minute >= F64(onward.departs) { continue }
    edit seat = waiting[Int(inbound.to)]
    for _ in 0..transfer.count {
      radius = (220.0 + 9.0 * F64(seat)).sqrt()
      disc(
        pen,
        place(inbound.to) + toward(F64(seat) * golden_angle) * radius,
        2.1,
        city_color(onward.to),
      )
      seat += 1
    }
  }
}

const takings_minutes = 70.0
const takings_rise = 18.0

// Where a flight's takings start out, so that they cover none of the cities' `names` as they rise.
// If the whole approach is too near one, they go above the city, since its name is below it.
pub fn takings_spot(flight: Flight, text: Str, names: [Area]) -> Point {
  curve = Curve(flight.from, flight.to)
  spots = [0.7, 0.6, 0.8, 0.5, 0.4].map(share => curve.at(share) - Point { y: 10.0 })
  spots.first_where(spot => is_clear(text, spot, names)) else (curve.end - Point { y: 22.0 })
}

pub fn is_clear(text: Str, spot: Point, names: [Area]) -> Bool {
  [0.0, takings_rise].all(
    rise => drawing.area_of(text, spot - Point { y: rise }).is_clear_of(names)
  )
}

// Flights from one city that land in the same wave would be written over each other, so they're
// added up.
fn landings(flown: Day) -> List<(Flight, Int)> {
  var found = Map<(City, City, Int), (Flight, Int)>()
  for at, flight in flown.flights {
    found.get_or_insert(
      (flight.from, flight.to, flight.arrives),
      (flight, 0),
    ).1 += flown.takings[at]
  }

  found.values()
}

// A flight's takings float up from its approach for a while after it lands.
pub fn paint_takings(pen: Pen, flown: Day, minute: F64, names: [Area]) {
  for (flight, takings) in landings(flown) {
    age = (minute - F64(flight.arrives)) / takings_minutes
    if age < 0.0 or age > 1.0 { continue }
    text = signed(takings)
    spot = takings_spot(flight, text, names) - Point { y: takings_rise * age }
    pen.global_alpha = 1.0 - age * age
    drawing.write(pen, text, spot, "#b8ffdf")
  }

  pen.global_alpha = 1
}
