import ./helpers { dance }
import ./ring

// These leave a dance and its mirror image: mbn, mbpn and mfbpn, or mnb, mnpb and mnpbf.
const even_handed: List<Memory> = [
  Memory { speaker: :baker, recalls: :parted(:nurse, :painter) },
  Memory { speaker: :baker, recalls: :parted(:mayor, :fisherman) },
  Memory { speaker: :painter, recalls: :arrived_as(4) },
]

fn plus(hand: ring.Hand) -> Memory {
  Memory { speaker: :fisherman, recalls: :arrived_by(hand, :baker) }
}

test "it takes a memory of left or right to rule out the mirror image" {
  dances = Possibilities.all(5)
  expect Puzzle.of(dances, even_handed) is none
  expect Puzzle.of(dances, even_handed + [plus(:left)])?.answer == dance("mfbpn", "pf")
  expect Puzzle.of(dances, even_handed + [plus(:right)])?.answer == dance("mnpbf", "pf")
}

test "memories that say too little, or can't all be true, aren't a puzzle" {
  dances = Possibilities.all(5)
  expect Puzzle.of(dances, []) is none
  expect Puzzle.of(dances, [plus(:left)]) is none
  expect Puzzle.of(dances, even_handed + [plus(:left), plus(:right)]) is none
}

test "a memory of a person or a ring that the dance doesn't have spoils a puzzle" {
  for recalls in [
    memory.Recollection.faced(:nurse, 6), :held(:nurse, 2), :parted(:nurse, :gardener),
    :never_held(:tailor),
  ] {
    stray = Memory { speaker: :baker, recalls }
    expect Puzzle.of(Possibilities.all(5), even_handed + [plus(:left), stray]) is none
  }
}
