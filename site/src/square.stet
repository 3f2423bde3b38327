// The town square, behind the dancers. The houses stand on the line y = 0.
import ./layout { Point }

pub view Square() {
  <rect class="sky" x="-290" y="-200" width="580" height="200"/>
  <circle class="sun" cx="128" cy="-158" r="22"/>
  <path class="hills" d="M -290 -110 Q -180 -175 -70 -130 T 130 -128 T 290 -140 V 0 H -290 Z"/>
  <Tower/>
  <House x={-290.0} height={150.0} color="#e3a45f"/>
  <House x={-188.0} height={126.0} color="#f1d9a8"/>
  <House x={-16.0} height={122.0} color="#dd8f70"/>
  <House x={86.0} height={116.0} color="#efc977"/>
  <House x={188.0} height={146.0} color="#e8c7a6"/>
  <rect class="paving" x="-290" width="580" height="340"/>
  for course in 1..=6 {
    <ellipse class="course" cy="164" rx={course * 42} ry={course * 26}/>
  }
  <rect class="curb" x="-290" width="580" height="7"/>
  <Tree x={-252.0}/>
  <Tree x={254.0}/>
  <Bunting from={Point { x: -290.0, y: -188.0 }} to={Point { x: -51.0, y: -150.0 }}/>
  <Bunting from={Point { x: -51.0, y: -150.0 }} to={Point { x: 290.0, y: -184.0 }}/>
}

view Tower() {
  <g transform="translate(-51 0)">
    <path class="stone" d="M -36 0 V -112 H -26 V -170 H 26 V -112 H 36 V 0 Z"/>
    <path class="roof" d="M -31 -169 L 0 -192 L 31 -169 Z"/>
    <path
      class="shade"
      d="M -10 -128 v -20 a 10 10 0 0 1 20 0 v 20 Z M -16 0 v -32 a 16 16 0 0 1 32 0 v 32 Z"
    />
    <path class="gold" d="M -6 -134 q 1 -13 6 -13 t 6 13 Z"/>
    <circle class="clock" cy="-88" r="13"/>
    <path class="rail" d="M 0 -97 v 9 h 6"/>
  </g>
}

// A house is three bays wide, over an arcade.
view House(x: F64, height: F64, color: Literal) {
  <g transform="translate({x} 0)">
    <rect y={-height} width="102" height={height} fill={color}/>
    <path class="roof" d="M -3 {-height} l 5 -9 h 98 l 5 9 Z"/>
    for bay in 0..3 {
      <g transform="translate({18 + 33 * bay} 0)">
        <path class="shade" d="M -12 0 v -24 a 12 12 0 0 1 24 0 v 24 Z"/>
        <rect class="shutter" x="-7" y="-76" width="14" height="27"/>
        <path
          class="rail"
          d="M -11 -49 v -11 h 22 v 11 Z m 5.5 0 v -11 m 5.5 0 v 11 m 5.5 0 v -11"
        />
        <rect class="shutter" x="-6" y={-height / 2.0 - 48.0} width="12" height="17"/>
      </g>
    }
  </g>
}

view Tree(x: F64) {
  <g transform="translate({x} 34)">
    <ellipse class="shadow" rx="34" ry="8"/>
    <path class="trunk" d="M -5 0 L -3 -70 H 3 L 5 0 Z"/>
    <circle class="leaves" cx="-20" cy="-76" r="25"/>
    <circle class="leaves" cx="21" cy="-78" r="25"/>
    <circle class="leaves lit" cy="-100" r="29"/>
  </g>
}

// A string of flags, which sags between its ends.
view Bunting(from: Point, to: Point) {
  live count = ((to.x - from.x) / 19.0).to_int_clamped(1, 40)

  <path
    class="rail"
    d="M {from.text()} Q {(from.x + to.x) / 2.0} {(from.y + to.y) / 2.0 + 50.0} {to.text()}"
  />
  for flag in 1..@count {
    along = F64(flag) / F64(@count)
    x = from.x + (to.x - from.x) * along
    y = from.y + (to.y - from.y) * along + 100.0 * along * (1.0 - along)
    <path class={if flag % 2 == 0 { "gold" } else { "red" }} d="M {x - 6.5} {y} h 13 l -6.5 15 Z"/>
  }
}
