// The shapes of the islands. Each is drawn by hand with a few corners, and roughened into a coast.
import math
import random
import ./geometry { Point, toward }

const outlines: List<List<(Int, Int)>> = [
  [
    (55, 115), (95, 60), (170, 48), (222, 88), (282, 98), (324, 150), (320, 210), (270, 245),
    (212, 224), (185, 182), (132, 190), (82, 168),
  ],
  [
    (62, 402), (108, 348), (175, 332), (225, 364), (280, 342), (345, 362), (368, 415), (322, 464),
    (255, 450), (205, 490), (130, 484), (80, 458),
  ],
  [(428, 268), (460, 222), (515, 210), (566, 242), (576, 292), (532, 330), (466, 324)],
  [(412, 98), (448, 52), (508, 46), (534, 92), (504, 146), (446, 154)],
  [(612, 122), (645, 68), (710, 50), (766, 80), (778, 136), (736, 190), (662, 184)],
  [(830, 78), (868, 38), (936, 34), (964, 74), (926, 118), (860, 124)],
  [(872, 246), (904, 202), (952, 214), (966, 266), (928, 304), (884, 292)],
  [
    (674, 342), (708, 298), (766, 292), (806, 334), (850, 372), (908, 398), (924, 456), (872, 498),
    (800, 484), (764, 436), (702, 412),
  ],
  [(494, 422), (526, 382), (582, 390), (604, 440), (572, 490), (512, 478)],
]

// Each is a center and a radius.
const islets = [
  (45, 262, 15), (82, 282, 8), (378, 84, 9), (392, 300, 8), (430, 470, 13), (404, 496, 7),
  (655, 478, 11), (812, 212, 10), (790, 236, 6), (972, 372, 11), (585, 168, 6), (-40, 150, 24),
  (1052, 170, 20), (1040, 470, 14), (-52, 400, 16),
]

const roughness = 0.42
const roughenings = 4

// The higher contours are the outline again, shrunk to these shares of its size.
pub const contour_scales = [1.0, 0.76, 0.52, 0.28]

pub type Outline = List<Point>

// Every island's contour at one of `contour_scales`.
pub fn contours(level: Size) -> List<Outline> {
  var rng = random.new(level + 11), found = List<Outline>()
  for corners in rough_shapes() {
    center = Point { x: corners.sum(it => it.x), y: corners.sum(it => it.y) } / F64(corners.size)
    var outline = corners.map(corner => center + (corner - center) * contour_scales[level])
    for _ in 0..roughenings { outline = roughened(outline, edit rng) }
    found.push(outline)
  }

  found
}

fn rough_shapes() -> List<Outline> {
  large = outlines.map(corners => corners.map(((x, y)) => Point { x: F64(x), y: F64(y) }))
  small = islets.map(
    ((x, y, radius)) => List.filled_by(
      5,
      corner => Point { x: F64(x), y: F64(y) }
        + toward(F64(x + corner) * math.tau / 5.0) * F64(radius),
    )
  )
  large + small
}

// Puts a kink in the middle of every edge.
fn roughened(outline: [Point], edit rng: random.Rng) -> Outline {
  var points = List<Point>()
  for at, point in outline {
    next = outline[(at + 1) % outline.size]
    points.push(point)
    points.push(
      (point + next) / 2.0 + (next - point).turned_right() * ((rng.float() - 0.5) * roughness)
    )
  }

  points
}
