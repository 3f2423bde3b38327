// One instant of the dance, drawn in the square.
import math { tau }
import ./bags { Bag, Pile }
import ./choreography { Figure, Frame, Hold, end_of, flattening, frame_at, mix }
import ./dance { Dance }
import ./layout { Point, point_at }
import ./portrait { Head }
import ./square { Square }

const shoulder_height = 60.0
const hand_height = 80.0

// The dancers point one foot and then the other, and each takes this long.
pub const bar_seconds = 1.2

pub view Scene(dance: Dance, seconds: F64) {
  <svg class="scene" viewBox="-290 -350 580 540" role="img" aria-label="The dance in the square">
    <g transform="translate(0 -150)"><Square/></g>
    <g transform="translate(0 14) scale(1.12)">
      <Dancers frame={frame_at(dance, seconds)} bars={seconds / bar_seconds}/>
    </g>
    if seconds > end_of(dance.size) { <Confetti seconds={seconds - end_of(dance.size)}/> }
  </svg>
}

view Dancers(frame: Frame, bars: F64) {
  live by_depth = frame.figures.sorted_by(figure => figure.feet.y.to_int_clamped(-999, 999))

  <ellipse class="trodden" rx={frame.radius} ry={frame.radius * flattening}/>
  <g transform="scale(0.8)"><Pile owners={frame.piled}/></g>
  for figure in @by_depth { <Person figure={figure} frame={frame} bars={bars}/> }
  if frame.carried is some((owner, at)) {
    <g transform="translate({at.text()}) scale(0.8)"><Bag owner={owner}/></g>
  }
  for figure in frame.figures { <NameTag figure={figure}/> }
}

// The odd numbers here only serve to scatter the pieces.
view Confetti(seconds: F64) {
  for piece in 0..36 {
    fallen = seconds * F64(48 + piece * 7 % 23) - F64(piece * 53 % 300)
    if fallen > 0.0 {
      x = F64(piece * 151 % 580) - 290.0 + 12.0 * (seconds * 2.0 + F64(piece)).sin()
      y = fallen - 560.0 * (fallen / 560.0).floor() - 360.0
      <rect
        class="confetti-{piece % 3}"
        width="7"
        height="4"
        transform="translate({x} {y}) rotate({fallen * 3.0})"
      />
    }
  }
}

view Person(figure: Figure, frame: Frame, bars: F64) {
  live bounce = 3.5 * (bars * tau).sin().abs()

  // Those who are nearest have their backs to us, since everyone faces the middle.
  live is_from_behind = not figure.is_walking and 0.36 < figure.turn < 0.64

  <g class="person" data-dancer={figure.dancer.name} transform="translate({figure.feet.text()})">
    <ellipse class="shadow" rx="19" ry="5"/>
    <Leg side={-1.0} bars={bars} is_walking={figure.is_walking}/>
    <Leg side={1.0} bars={bars} is_walking={figure.is_walking}/>
    <g transform="translate(0 {-@bounce})">
      <Arm
        shoulder={shoulder(figure, 1.0)}
        joined={joined_hands(figure, figure.left, frame)}
        grip={figure.left?.grip else 0.0}
      />
      <Arm
        shoulder={shoulder(figure, -1.0)}
        joined={joined_hands(figure, figure.right, frame)}
        grip={figure.right?.grip else 0.0}
      />
      if figure.dancer is :mayor | :baker | :nurse | :librarian {
        <path
          class="clothes"
          d="M -11 -58 Q -11 -66 0 -66 T 11 -58 L 9 -44 L 18 -19 Q 0 -13 -18 -19 L -9 -44 Z"
        />
      } else {
        <path class="clothes" d="M -12 -58 Q -12 -66 0 -66 T 12 -58 L 11 -29 H -11 Z"/>
      }
      <path class="sash" d="M -10 -42 H 10"/>
      <g transform="translate(0 -77) scale(1.15)">
        <Head dancer={figure.dancer} is_from_behind={@is_from_behind}/>
      </g>
    </g>
  </g>
}

// `side` is -1 for the leg on the screen's left, and 1 for the other.
view Leg(side: F64, bars: F64, is_walking: Bool) {
  live swing = if is_walking { (bars * tau * 2.0).sin() } else { (bars * tau / 2.0).sin() }
  live reach = if is_walking { @swing * side * 9.0 } else { max(@swing * side, 0.0) * side * 11.0 }
  live foot = Point { x: side * 5.0 + @reach, y: -2.0 - @reach.abs() * 0.3 }

  <path class="leg" d="M {side * 5.0} -34 L {@foot.text()}"/>
  <ellipse class="espadrille" cx={@foot.x + side * 1.5} cy={@foot.y} rx="5.5" ry="3"/>
}

view Arm(shoulder: Point, joined: Point, grip: F64) {
  live hand = Point {
    x: mix(shoulder.x * 1.7, joined.x, grip),
    y: mix(shoulder.y + 30.0, joined.y, grip),
  }

  live elbow = Point { x: mix(shoulder.x, @hand.x, 0.75), y: shoulder.y + 10.0 }

  <path class="arm" d="M {shoulder.text()} Q {@elbow.text()} {@hand.text()}"/>
  <circle class="hand" cx={@hand.x} cy={@hand.y} r="4.2"/>
}

// `side` is 1 for the left shoulder, which is the one that's further clockwise.
fn shoulder(figure: Figure, side: F64) -> Point {
  across = if figure.is_walking { 10.0 } else { 10.0 * (figure.turn * tau).cos() }
  Point { x: side * across, y: -shoulder_height }
}

// Two hands meet in the air, halfway between their owners. This is measured from `figure`'s feet.
fn joined_hands(figure: Figure, hold: Hold?, frame: Frame) -> Point {
  partner = frame.figures.first_where(other => other.dancer == hold?.partner) else figure
  Point {
    x: (partner.feet.x - figure.feet.x) / 2.0,
    y: (partner.feet.y - figure.feet.y) / 2.0 - hand_height,
  }
}

// Each name is on the outside of the ring, where it covers nobody.
view NameTag(figure: Figure) {
  live outward = point_at(1.0, figure.turn)
  live at = Point {
    x: figure.feet.x + (@outward.x * 1.5).clamp(-1.0, 1.0) * 52.0,
    y: figure.feet.y - 50.0 + @outward.y * 72.0,
  }

  <g class="name-tag" data-dancer={figure.dancer.name} transform="translate({@at.text()})">
    <rect x="-29" y="-10" width="58" height="20" rx="10"/>
    <text>{figure.dancer.given_name}</text>
  </g>
}
