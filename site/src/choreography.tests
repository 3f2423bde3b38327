import ./dancer { CastSize }
import ./helpers { dance, random_dance }

test "between arrivals, everyone stands and holds hands as that ring says" (
  size: CastSize,
  seed: Int,
) {
  danced = random_dance(size, seed)
  for ring in danced.rings() {
    frame = frame_at(danced, rest_of(ring.size()))
    expect size_at(danced, rest_of(ring.size())) == ring.size()
    expect frame.figures.map(figure => figure.dancer) == ring.dancers
      and frame.piled == ring.dancers
    for seat, figure in frame.figures {
      expect (figure.turn - F64(seat) / F64(ring.size())).abs() < 0.0001
      expect figure.left == Hold { partner: ring.dancers[(seat + 1) % ring.size()], grip: 1.0 }
      expect figure.right?.partner == ring.dancers[(seat - 1).floor_mod(ring.size())]
    }
  }
}

test "nobody jumps or overtakes, and the ring only widens" (size: CastSize, seed: Int) {
  danced = random_dance(size, seed)
  var last = frame_at(danced, 0.0)
  for tick in 1..300 {
    frame = frame_at(danced, F64(tick) / 10.0)
    expect frame.radius >= last.radius
    for at in 1..frame.figures.size { expect frame.figures[at - 1].turn < frame.figures[at].turn }
    for was in last.figures {
      now = frame.figures.first_where(figure => figure.dancer == was.dancer) else panic("gone")
      expect (now.feet.x - was.feet.x).abs() + (now.feet.y - was.feet.y).abs() < 20.0
    }

    last = frame
  }
}

test "only the two who are parted let go, and only of each other" {
  midway = frame_at(dance("mbnpf", "nf"), start_of(4) + 0.55 * arrival_seconds)
  expect midway.figures.map(figure => (figure.right?.partner, figure.left?.partner)) == [
    (some(Dancer.painter), some(Dancer.baker)),
    (some(Dancer.mayor), none),
    (none, none),
    (none, some(Dancer.mayor)),
  ]
}
