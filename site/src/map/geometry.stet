// Points on the map, and the curves that flights follow.
import ../rules/cities { City }

pub data Point { x: F64 = 0.0, y: F64 = 0.0 }

pub Point is vector

pub fn place(city: City) -> Point { Point { x: city.x, y: city.y } }

pub fn Point.length(self) -> F64 { @x.hypot(@y) }
pub fn Point.angle(self) -> F64 { @y.atan2(@x) }
pub fn Point.turned_right(self) -> Point { Point { x: -@y, y: @x } }

pub fn toward(angle: F64) -> Point { Point { x: angle.cos(), y: angle.sin() } }

// An upright rectangle. `reach` is half its width and half its height.
pub data Area { center: Point, reach: Point }

pub fn Area.is_clear_of(self, others: [Area]) -> Bool {
  others.all(other => {
    (gap, reach) = (@center - other.center, @reach + other.reach)
    gap.x.abs() >= reach.x or gap.y.abs() >= reach.y
  })
}

// How far a curve bows to one side, as a share of its length.
const bow = 0.1

// A quadratic curve.
pub data Curve { start: Point, control: Point, end: Point }

// The curve is the same in both directions.
pub fn Curve.new(from: City, to: City) -> Curve {
  (start, end) = (place(from), place(to))
  side = if Int(from) < Int(to) { bow } else { -bow }
  Curve { start, control: (start + end) / 2.0 + (end - start).turned_right() * side, end }
}

// `share` runs from 0 at the start to 1 at the end.
pub fn Curve.at(self, share: F64) -> Point {
  rest = 1.0 - share
  @start * (rest * rest) + @control * (2.0 * rest * share) + @end * (share * share)
}

// The direction of travel, with a length of 1.
pub fn Curve.heading(self, share: F64) -> Point {
  along = (@control - @start) * (1.0 - share) + (@end - @control) * share
  along / along.length()
}

expect Curve(:halfway, :brinsea).at(0.0) == place(:halfway)
expect Curve(:halfway, :brinsea).at(1.0) == place(:brinsea)
expect (Curve(:halfway, :brinsea).at(0.25) - Curve(:brinsea, :halfway).at(0.75)).length() < 0.001
