// Where things go in the picture. It looks upstream, and is cut open along the tape.
import ../rules/river { River }

pub const width = 1000.0
pub const height = 520.0
pub const waterline = 310.0
pub const bank_top = 280.0

const margin = 45.0
const units_per_centimeter_deep = 1.9

pub data Point { x: F64, y: F64 }

// landscape.css drifts the foam away from this point too.
const vanishing_point = Point { x: 500.0, y: 110.0 }

pub fn tape_x(river: River, at: F64) -> F64 {
  margin + (width - 2.0 * margin) * at / F64(river.tape_length)
}

pub fn mark_x(river: River, at: Int) -> F64 { tape_x(river, F64(at)) }

pub fn tape_at(river: River, x: F64) -> F64 {
  (x - margin) / (width - 2.0 * margin) * F64(river.tape_length)
}

pub fn depth_y(depth: F64) -> F64 { waterline + units_per_centimeter_deep * depth }

// The point that's straight upstream of `x`, where the distance has shrunk things to `scale`.
pub fn upstream(x: F64, scale: F64, y: F64 = waterline) -> Point {
  Point {
    x: vanishing_point.x + (x - vanishing_point.x) * scale,
    y: vanishing_point.y + (y - vanishing_point.y) * scale,
  }
}

// The distance is in the picture's units, so that it looks the same by a bank as in midstream.
pub fn Point.moved_upstream(self, distance: F64) -> Point {
  to_vanishing = (@x - vanishing_point.x).hypot(@y - vanishing_point.y)
  upstream(@x, 1.0 - distance / to_vanishing, y: @y)
}

pub fn Point.placing(self, scale: F64) -> Text { "translate({@x} {@y}) scale({scale})" }

pub fn path(points: [Point]) -> Text {
  "M " + points.map(point => "{point.x.to_fixed(1)} {point.y.to_fixed(1)}").join(" L ")
}

// A curve from one edge of the water to the other, whose height depends on the place on the tape.
pub fn across(river: River, y_at: fn(F64) -> F64) -> List<Point> {
  List.filled_by((river.far_edge - river.near_edge) / 2 + 1, i => {
    at = F64(river.near_edge + 2 * i)
    Point { x: tape_x(river, at), y: y_at(at) }
  })
}
