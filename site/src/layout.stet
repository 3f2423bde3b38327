// Where things are on the board. The origin is its middle, and y grows downward.
import math { tau }
import ./dancer { opening_size }

const opening_radius = 88.0
const ring_spacing = 52.0

// How long a place is along its ring, not counting its rounded ends.
const place_length = 62.0

pub data Point { x: F64, y: F64 }

pub fn radius(size: Int) -> F64 { opening_radius + ring_spacing * F64(size - opening_size) }

// How far the board reaches from its middle.
pub fn extent(cast_size: Int) -> F64 { radius(cast_size) + 44.0 }

// A turn is a fraction of the way round, clockwise from the top.
pub fn point_at(radius: F64, turn: F64) -> Point {
  Point { x: radius * (turn * tau).sin(), y: -radius * (turn * tau).cos() }
}

fn turn_of(size: Int, seat: Int) -> F64 { F64(seat) / F64(size) }

// A point on a ring, which is `offset` further clockwise than a seat.
pub fn beside_seat(size: Int, seat: Int, offset: F64) -> Point {
  point_at(radius(size), turn_of(size, seat) + offset / (radius(size) * tau))
}

// The point halfway to the next seat, where two hands meet.
pub fn hands_after(size: Int, seat: Int) -> Point {
  point_at(radius(size), (F64(seat) + 0.5) / F64(size))
}

// An SVG path along a seat. In the lower half it runs the other way, to keep a name upright.
pub fn seat_path(size: Int, seat: Int, length: F64 = place_length) -> Text {
  is_upside_down = 0.26 < turn_of(size, seat) < 0.74
  reach = if is_upside_down { -length / 2.0 } else { length / 2.0 }
  sweep = if is_upside_down { 0 } else { 1 }
  (from, to) = (beside_seat(size, seat, -reach), beside_seat(size, seat, reach))
  "M {from.text()} A {radius(size)} {radius(size)} 0 0 {sweep} {to.text()}"
}

pub fn Point.text(self) -> Text { "{@x.to_fixed(1)} {@y.to_fixed(1)}" }

test "seats go clockwise from the top" {
  top = beside_seat(4, 0, 0.0)
  next = beside_seat(4, 1, 0.0)
  expect top.y == -140.0 and next.x == 140.0
  expect top.x.abs() < 0.001 and next.y.abs() < 0.001
  expect beside_seat(4, 0, 10.0).x > 0.0
}
