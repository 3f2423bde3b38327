// Where things are on the board. The origin is its middle, and y grows downward.
import math { tau }
import ./dancer { CastSize, opening_size }
import ./ring { Hand }

// Above the rings is the line that tells left from right.
const guide_height = 18.0

// The discs of a ring's number, and of a badge such as a chosen seat's "L".
pub const number_radius = 13.0
pub const badge_radius = 10.0

const roomy_middle = 62.0
const roomy_width = 52.0

// A compact board's units are about a pixel each on a phone.
const compact_radius = 184.0
const compact_least_middle = 34.0
const finger_width = 48.0

// How far apart a seat's crossed-out initials may be. Close ones have to turn with the ring.
const least_initial_pitch = 10.5
const upright_initial_pitch = 14.0
const most_initial_pitch = 16.0

pub data Point { x: F64, y: F64 }

// A compact board has no room for every ring to take a finger, so one of them is widened.
pub data Plan { cast_size: CastSize, widened: Int? = none }

// The strip that one ring runs along. A seat's length doesn't count its rounded ends.
pub data Track { size: Int, radius: F64, width: F64, seat_length: F64 }

fn Plan.is_compact(self) -> Bool { @widened is not none }

fn Plan.width_of(self, size: Int) -> F64 {
  widened = @widened else return roomy_width
  if size == widened { return finger_width }

  room = compact_radius - compact_least_middle - finger_width
  min(finger_width, room / F64(@cast_size - opening_size))
}

// How far the rings reach from the middle, up to and including the one of this size.
pub fn Plan.reach_of(self, size: Int) -> F64 {
  if not @is_compact() {
    return roomy_middle + roomy_width * F64(size - opening_size + 1)
  }

  var reach = compact_radius
  for outer in size + 1..=@cast_size { reach -= @width_of(outer) }
  reach
}

pub fn Plan.track(self, size: Int) -> Track {
  width = @width_of(size)
  seat_length = if @is_compact() { 40.0 } else { 62.0 }
  Track { size, radius: @reach_of(size) - width / 2.0, width, seat_length }
}

pub fn Plan.view_box(self) -> Text {
  reach = @reach_of(@cast_size)
  top = reach + guide_height
  side = if @is_compact() { reach + 1.0 } else { top }
  "{-side} {-top} {2.0 * side} {top + side}"
}

// A turn is a fraction of the way round, clockwise from the top.
pub fn point_at(radius: F64, turn: F64) -> Point {
  Point { x: radius * (turn * tau).sin(), y: -radius * (turn * tau).cos() }
}

fn Track.turn_of(self, seat: Int) -> F64 { F64(seat) / F64(@size) }

// A point on a ring, which is `offset` further clockwise than a seat.
pub fn Track.beside_seat(self, seat: Int, offset: F64) -> Point {
  point_at(@radius, @turn_of(seat) + offset / (@radius * tau))
}

// The point halfway to the next seat, where two hands meet.
pub fn Track.hands_after(self, seat: Int) -> Point {
  point_at(@radius, (F64(seat) + 0.5) / F64(@size))
}

// How far the end of a name plate is from its middle.
pub fn Track.plate_end(self) -> F64 { min(47.0, @seat_length / 2.0 + 0.44 * @width) }

// Where a chosen seat's "L" or "R" goes.
pub fn Track.hand_of(self, seat: Int, hand: Hand) -> Point {
  offset = @plate_end() + 21.0
  @beside_seat(seat, if hand == :left { offset } else { -offset })
}

// The seat that the ring's number comes after. That's the last, unless an "L" would hide it there.
pub fn Track.seat_before_number(self, chosen_seat: Int?) -> Int {
  last = @size - 1
  distance = @hand_of(last, :left).distance_to(@hands_after(last))
  is_hidden = chosen_seat == last and distance < badge_radius + number_radius * @mark_scale() + 1.0
  if is_hidden { 0 } else { last }
}

// The outer corner at a plate's clockwise end, which is clear of its initials.
pub fn Track.corner_of(self, seat: Int) -> Point {
  along = @plate_end() - 0.1 * @width
  point_at(@radius + 0.36 * @width, @turn_of(seat) + along / (@radius * tau))
}

fn Track.room_for_initials(self) -> F64 { 2.0 * @plate_end() - 8.0 }

pub fn Track.fits_initials(self, count: Int) -> Bool {
  F64(count) * least_initial_pitch <= @room_for_initials()
}

// An SVG transform for one of `count` initials, which run along a seat as its name would.
pub fn Track.initial_transform(self, seat: Int, at: Int, count: Int) -> Text {
  pitch = min(most_initial_pitch, @room_for_initials() / F64(count))
  along = (F64(at) - F64(count - 1) / 2.0) * pitch
  (offset, flip) = if @is_upside_down(seat) { (-along, 0.5) } else { (along, 0.0) }
  turn = if pitch < upright_initial_pitch {
    @turn_of(seat) + offset / (@radius * tau) + flip
  } else {
    0.0
  }

  "translate({@beside_seat(seat, offset).text()}) rotate({(turn * 360.0).to_fixed(1)})"
}

fn Track.is_upside_down(self, seat: Int) -> Bool { 0.26 < @turn_of(seat) < 0.74 }

// How much smaller the marks on a thin ring are drawn.
pub fn Track.mark_scale(self) -> F64 { min(1.0, @width / 28.0) }

// An SVG path along a seat. In the lower half it runs the other way, to keep a name upright.
pub fn Track.seat_path(self, seat: Int, length: F64) -> Text {
  is_upside_down = @is_upside_down(seat)
  reach = if is_upside_down { -length / 2.0 } else { length / 2.0 }
  sweep = if is_upside_down { 0 } else { 1 }
  (from, to) = (@beside_seat(seat, -reach), @beside_seat(seat, reach))
  "M {from.text()} A {@radius} {@radius} 0 0 {sweep} {to.text()}"
}

fn Point.distance_to(self, other: Point) -> F64 { (@x - other.x).hypot(@y - other.y) }

pub fn Point.text(self) -> Text { "{@x.to_fixed(1)} {@y.to_fixed(1)}" }

test "seats go clockwise from the top" {
  track = Plan { cast_size: 8 }.track(4)
  top = track.beside_seat(0, 0.0)
  next = track.beside_seat(1, 0.0)
  expect top.y == -140.0 and next.x == 140.0
  expect top.x.abs() < 0.001 and next.y.abs() < 0.001
  expect track.beside_seat(0, 10.0).x > 0.0
}

test "every name can be crossed out in a seat, unless it's in a phone's narrow ring" {
  for size in opening_size..=8 {
    expect Plan { cast_size: 8 }.track(size).fits_initials(7)
    expect Plan { cast_size: 8, widened: size }.track(size).fits_initials(7)
  }
}

test "a ring that's widened still covers where it was, so a second tap lands on it" {
  for cast_size in 5..=8 {
    for earlier in opening_size..=cast_size {
      for size in opening_size..=cast_size {
        before = Plan { cast_size, widened: earlier }.track(size)
        after = Plan { cast_size, widened: size }.track(size)
        expect (after.radius - before.radius).abs() <= (after.width - before.width) / 2.0 + 0.001
      }
    }
  }
}
