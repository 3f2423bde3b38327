import random
import ./helpers { after_deductions, random_dance }
import ./memory { possible_memories }

// The rivals are kept from one set of memories to the next, as they are by the setter.
fn expect_same_names(size: CastSize, most: Int, seed: Int) {
  var rng = random.new(seed)
  (answer, dances) = (random_dance(size, seed), Possibilities.all(size))
  pool = rng.sample(possible_memories(size).filter(memory => memory.is_true_of(answer)), 9)
  var rivals = Rivals(answer)
  for count in [0, 3, 6, 9, 5, 2] {
    memories = rng.sample(pool, count)
    expect certain_names(rivals.deduce(dances, memories, most))
      == certain_names(after_deductions(dances, memories, most))
  }
}

// If it skipped one, a number would give another puzzle.
test "rivals skip no choice of memories that settles a name" (seed: Int) {
  for size in 5..=6 {
    for most in 1..=3 { expect_same_names(size, most, seed) }
  }
}

test "rivals skip no choice in the largest puzzles, where every bit is a place" {
  set_time_limit(2m)
  for seed in 0..3 { expect_same_names(8, 3, seed) }
}
