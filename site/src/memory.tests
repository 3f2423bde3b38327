import ./dancer { CastSize }
import ./helpers { dance, random_dance }
import ./plain

// The rings are mbp, mbnp, mfbnp and mfbnlp.
fn is_so(speaker: Dancer, recalls: Recollection) -> Bool {
  Memory { speaker, recalls }.is_true_of(dance("mfbnlp", "nfl"))
}

test "hands are held until the very person who steps between them arrives" {
  expect is_so(:painter, :parted(:baker, :nurse)) and is_so(:baker, :parted(:painter, :nurse))
  expect not is_so(:painter, :parted(:baker, :librarian))
  expect not is_so(:painter, :parted(:mayor, :baker))
}

test "being opposite lasts only for a moment" {
  expect is_so(:mayor, :faced(:nurse, 4)) and is_so(:baker, :faced(:painter, 4))
  expect not is_so(:baker, :faced(:painter, 5))
  expect is_so(:librarian, :arrived_facing(:fisherman))
}

test "left and right are the speaker's own" {
  expect is_so(:mayor, :held_by(:left, :baker, 3)) and is_so(:baker, :held_by(:right, :mayor, 3))
  expect is_so(:nurse, :arrived_by(:left, :painter))
  expect not is_so(:nurse, :arrived_by(:right, :painter))
}

test "those who opened the dance didn't arrive, or come after each other" {
  expect is_so(:baker, :opened) and not is_so(:nurse, :opened)
  expect not is_so(:baker, :arrived_by(:left, :painter))
  expect not is_so(:baker, :arrived_after(:painter))
}

test "every memory means what the plain model says" (size: CastSize, seed: Int) {
  danced = random_dance(size, seed)
  rings = plain.rings_of(danced)
  for memory in possible_memories(size) {
    expect memory.is_true_of(danced) == plain.is_true(memory, rings)
  }
}
