// The shopping bags, which the dancers leave in the middle of the ring.
import ./dancer { Dancer }

// Where each dancer's bag stands in the pile, from the back row to the front.
const pile: List<(Dancer, F64, F64)> = [
  (:tailor, -13.0, -13.0),
  (:gardener, 14.0, -12.0),
  (:painter, -28.0, 1.0),
  (:fisherman, 28.0, 2.0),
  (:baker, 0.0, 0.0),
  (:librarian, 0.0, 20.0),
  (:mayor, -17.0, 15.0),
  (:nurse, 17.0, 15.0),
]

pub view Pile(owners: [Dancer]) {
  for (owner, x, y) in pile.sorted_by(spot => spot.2) key owner {
    if owners.has(owner) {
      <g transform="translate({x} {y})"><Bag owner={owner}/></g>
    }
  }
}

// A bag that stands on the origin.
pub view Bag(owner: Dancer) {
  <g class="bag" data-dancer={owner.name}>
    <Shopping owner={owner}/>
    <path class="handle" d="M -6 -19 Q 0 -33 6 -19"/>
    <path class="cloth" d="M -12 -20 H 12 L 10 -2 Q 10 0 8 0 H -8 Q -10 0 -10 -2 Z"/>
    <path class="stripe" d="M -11 -14 H 11"/>
  </g>
}

view Shopping(owner: Dancer) {
  match owner {
    :baker => <path class="stick" stroke="#dca55c" d="M -4 -18 L -8 -37 M 3 -18 L 7 -34"/>
    :mayor => <path class="stick" stroke="#7fae52" d="M -6 -18 L -10 -31 M -2 -18 L -4 -29"/>
    :nurse => <path class="stick" stroke="#f28c28" d="M -6 -22 h 1 M 0 -23 h 1 M 6 -22 h 1"/>
    :painter => <path class="stick" stroke="#f6e7c8" d="M -5 -18 L -9 -34"/>
    :fisherman => <path
      fill="#8fb2c4"
      d="M 0 -18 L 5 -28 L 1 -36 L 8 -33 L 15 -33 L 9 -27 L 9 -18 Z"
    />
    :librarian => <path fill="#f3d9a4" d="M -8 -18 V -28 H -2 V -25 H 7 V -18 Z"/>
    :tailor => <path class="stick" stroke="#6f9bd1" d="M -4 -18 L -6 -31"/>
    :gardener => <path class="stick" stroke="#e8506b" d="M -4 -26 h 1 M 2 -30 h 1 M 7 -25 h 1"/>
  }
}
