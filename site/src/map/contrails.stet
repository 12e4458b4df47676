// Contrails, which widen, drift on the wind and fade. Each is worked out from its flight and the
// time, so nothing has to be remembered between frames.
import browser
import math
import ../rules/clock
import ../rules/plane { Flight }
import ./drawing { Pen, add_outline }
import ./geometry { Curve, Point }
import ./traffic { share_flown }

// The wind carries a trail this far each minute.
const wind = Point { x: 0.03, y: -0.05 }

const lifetime: F64 = F64(30 * clock.hour)
const samples = 28
const color_stops = 6

// A trail is a few ribbons of these relative widths, one over another, which softens its edges.
const layer_widths = [1.0, 0.66, 0.33]

pub fn paint(pen: Pen, flights: [Flight], minute: F64) {
  for flight in flights {
    flown = share_flown(flight, minute)
    if flown == 0.0 or age_at(flight, 1.0, minute) > lifetime { continue }
    pen.fill_style = vapor(pen, flight, minute)
    cuts = List.filled_by(samples + 1, at => cut_at(flight, flown * F64(at) / F64(samples), minute))
    for width in layer_widths {
      pen.begin_path()
      add_outline(
        pen,
        cuts.map(it => it.middle + it.spread * width)
          + cuts.reversed().map(it => it.middle - it.spread * width),
      )
      pen.fill()
    }
  }
}

// A cut across a trail. `spread` runs from its middle to one edge.
pub data Cut { middle: Point, spread: Point }

// How many minutes ago the plane passed this share of its way.
fn age_at(flight: Flight, share: F64, minute: F64) -> F64 {
  max(minute - F64(flight.departs) - share * F64(flight.minutes()), 0.0)
}

pub fn cut_at(flight: Flight, share: F64, minute: F64) -> Cut {
  curve = Curve(flight.from, flight.to)
  age = age_at(flight, share, minute)
  across = curve.heading(share).turned_right()

  // The departure time gives each trail eddies of its own.
  phase = F64(flight.departs) + share * F64(flight.minutes()) / 9.0
  eddy = phase.sin() + 0.5 * (2.3 * phase).sin()

  // Planes leave no trail near the ground, so it tapers to each end.
  height = (share * math.pi).sin().abs().sqrt()
  Cut {
    middle: curve.at(share) + wind * age + across * (eddy * age * 0.006),
    spread: across * ((1.2 + 0.5 * age.sqrt() * (1.0 + 0.15 * eddy)) * height),
  }
}

fn vapor(pen: Pen, flight: Flight, minute: F64) -> CanvasGradient {
  flown = share_flown(flight, minute)
  (tail, head) = (cut_at(flight, 0.0, minute).middle, cut_at(flight, flown, minute).middle)
  gradient = pen.create_linear_gradient(tail.x, tail.y, head.x, head.y)
  for stop in 0..=color_stops {
    along = F64(stop) / F64(color_stops)
    age = age_at(flight, along * flown, minute)
    gradient.add_color_stop(along, "rgb(255 255 255 / {opacity(age).to_fixed(3)})")
  }

  gradient
}

fn opacity(age: F64) -> F64 {
  0.5 / (1.0 + age / 18.0).pow(0.65) * max(1.0 - (age / lifetime).powi(2), 0.0)
}
