import random
import ./helpers { dance, random_dance }
import ./memory { possible_memories }
import ./plain

// Counts the paths through the steps.
fn count(possible: Possibilities) -> Int {
  var ways = List.filled(rank_limit, 1)
  for steps in possible.arrivals {
    var next = List.filled(rank_limit, 0)
    for step in steps { next[step.after.rank] += ways[step.before.rank] }
    ways = next
  }

  ways.sum()
}

// The last ring can be ordered in (n - 1)! ways, and the newcomers chosen in (n - 1)! / 2.
test "to begin with, every dance is possible, once" {
  expect [4, 5, 6, 7].map(size => count(Possibilities.all(size))) == [18, 288, 7200, 259_200]
}

test "the largest rings each have a rank of their own" {
  ranks = lineups(8, 8).map(dancers => Ring(dancers).rank)
  expect ranks.sorted() == List.filled_by(rank_limit, rank => rank)
}

test "one dance can be picked out, and none is left by a contradiction" {
  danced = dance("mfbnlp", "nfl")
  picked = Possibilities.all(6).narrowed(step => danced.steps.has(step))
  expect picked.only() == danced and not picked.is_empty()
  expect Possibilities.all(6).only() is none

  nothing = picked.narrowed(step => step.newcomer != :nurse)
  expect nothing.is_empty() and nothing.only() is none
}

test "memories leave just the dances that the plain model does, and no dead ends" {
  everything = plain.every_dance(6)
  for seed in 0..12 {
    danced = random_dance(6, seed)
    var rng = random.new(seed), possible = Possibilities.all(6), expected = copy everything
    for memory in rng.sample(possible_memories(6).filter(memory => memory.is_true_of(danced)), 6) {
      possible = possible.narrowed(step => memory.allows(step))
      expected.retain(rings => plain.is_true(memory, rings))
      expect count(possible) == expected.size
      for at, steps in possible.arrivals {
        expect steps.size == Set.of(expected.map(rings => (rings[at], rings[at + 1]))).size
      }
    }
  }
}
