// Where everyone is at each instant of the replay. The origin is the middle of the ring, on the
// ground, which is seen from a balcony and so looks flattened.
import math { tau }
import ./dance { Dance }
import ./dancer { Dancer, opening_size }
import ./layout { Point, point_at }
import ./ring { Hand, Step }

const opening_seconds = 2.4
const arrival_seconds = 4.8

pub const flattening = 0.62

// A newcomer starts this far to the side, out of sight.
const walk_length = 350.0

// The parts of one arrival, as fractions of its time.
const walking = (0.0, 0.42)
const letting_go = (0.36, 0.48)
const widening = (0.42, 0.76)
const tossing = (0.42, 0.62)
const taking_hands = (0.66, 0.82)

// A grip is 0 for an arm that hangs, and 1 for hands that are joined.
pub data Hold { partner: Dancer, grip: F64 }

pub data Figure {
  key dancer: Dancer,
  feet: Point,
  turn: F64,
  left: Hold?,
  right: Hold?,
  is_walking: Bool,
}

pub data Frame {
  // These are listed clockwise from the anchor.
  figures: List<Figure>,
  radius: F64,
  // The owners of the bags that are in the pile, and the bag that's on its way there.
  piled: List<Dancer>,
  carried: (Dancer, Point)?,
}

// When the newcomer who makes the ring this size sets out.
pub fn start_of(size: Int) -> F64 {
  if size == opening_size { 0.0 } else { end_of(size - 1) }
}

pub fn end_of(size: Int) -> F64 { opening_seconds + arrival_seconds * F64(size - opening_size) }

// The size of the ring that's being made at this time.
pub fn size_at(dance: Dance, seconds: F64) -> Int {
  opening_size
    + ((seconds - opening_seconds) / arrival_seconds).ceil().to_int_clamped(0, dance.steps.size)
}

// A time at which the ring of this size is complete, and nobody else is in sight.
pub fn rest_of(size: Int) -> F64 { end_of(size) - 0.1 }

pub fn frame_at(dance: Dance, seconds: F64) -> Frame {
  size = max(size_at(dance, seconds), opening_size + 1)
  step = dance.steps[size - opening_size - 1]
  phase = (seconds - start_of(size)) / arrival_seconds
  radius = mix(ring_radius(size - 1), ring_radius(size), eased(phase, widening))
  figures = List.filled_by(size, seat => figure_at(step, seat, phase, radius))
  has_landed = phase >= tossing.1

  Frame {
    carried: if has_landed or phase <= 0.0 {
      none
    } else {
      (step.newcomer, bag_at(figures[step.seat].feet, phase))
    },
    piled: if has_landed { step.after.dancers } else { step.before.dancers },
    figures: figures.filter(figure => phase > 0.0 or figure.dancer != step.newcomer),
    radius,
  }
}

fn ring_radius(size: Int) -> F64 { 76.0 + 19.0 * F64(size - opening_size) }

fn figure_at(step: Step, seat: Int, phase: F64, radius: F64) -> Figure {
  dancer = step.after.dancers[seat]
  widened = eased(phase, widening)
  turn = mix(turn_before(step, seat), F64(seat) / F64(step.after.size()), widened)
  is_newcomer = seat == step.seat

  spot = point_at(if is_newcomer { radius + 48.0 * (1.0 - widened) } else { radius }, turn)
  side = if turn_before(step, seat) <= 0.5 { 1.0 } else { -1.0 }
  still_to_walk = if is_newcomer { walk_length * (1.0 - share(phase, walking)) } else { 0.0 }

  Figure {
    dancer,
    feet: Point { x: spot.x + side * still_to_walk, y: spot.y * flattening },
    turn,
    left: hold(step, dancer, :left, phase),
    right: hold(step, dancer, :right, phase),
    is_walking: still_to_walk > 0.0,
  }
}

// A newcomer comes up halfway between the two who will be parted.
fn turn_before(step: Step, seat: Int) -> F64 {
  moved = if seat < step.seat { 0.0 } else if seat == step.seat { 0.5 } else { 1.0 }
  (F64(seat) - moved) / F64(step.before.size())
}

fn hold(step: Step, dancer: Dancer, hand: Hand, phase: F64) -> Hold? {
  (former, next) = (step.before.neighbor(dancer, hand), try step.after.neighbor(dancer, hand))
  if former == next { return Hold { partner: next, grip: 1.0 } }
  if phase < letting_go.1 {
    return Hold { partner: try former, grip: 1.0 - eased(phase, letting_go) }
  }

  if phase > taking_hands.0 {
    Hold { partner: next, grip: eased(phase, taking_hands) }
  } else {
    none
  }
}

// The bag is carried at the hip, and then lobbed through the gap.
fn bag_at(feet: Point, phase: F64) -> Point {
  flown = share(phase, tossing)
  Point {
    x: mix(feet.x + 19.0, 0.0, flown),
    y: mix(feet.y - 10.0, 0.0, flown) - 70.0 * (flown * tau / 2.0).sin(),
  }
}

pub fn mix(from: F64, to: F64, amount: F64) -> F64 { from + (to - from) * amount }

// How much of this part of the arrival is over, from 0 to 1.
fn share(phase: F64, part: (F64, F64)) -> F64 {
  ((phase - part.0) / (part.1 - part.0)).clamp(0.0, 1.0)
}

fn eased(phase: F64, part: (F64, F64)) -> F64 {
  done = share(phase, part)
  done * done * (3.0 - 2.0 * done)
}
