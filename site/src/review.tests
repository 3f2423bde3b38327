import random
import ./helpers { arriving, random_dance, seated, small_puzzle }
import ./place { open_places }
import ./plain
import ./progress { Number }
import ./setter { Level, compose }

test "an empty sheet has nothing to say" {
  expect review(small_puzzle(), [])
    == Review { names: [], clash: [], verdicts: [:open, :open, :open, :open], is_solved: false }
}

test "a memory is kept or broken as soon as the names decide it" {
  expect review(small_puzzle(), [arriving(4, :painter)]).verdicts == [:open, :open, :kept, :open]
  expect review(small_puzzle(), [seated(3, 1, :painter)]).verdicts
    == [:broken, :open, :broken, :open]
}

test "only the names that clash are marked" {
  written = [seated(3, 1, :baker), arriving(5, :fisherman), seated(5, 4, :baker)]
  expect review(small_puzzle(), written).clash == [written[0], written[2]]
}

test "the answer solves the puzzle, and its mirror image doesn't" {
  arrivals = [arriving(4, :painter), arriving(5, :fisherman)]
  right = review(
    small_puzzle(),
    arrivals + [seated(5, 1, :fisherman), seated(5, 2, :baker), seated(5, 3, :painter)],
  )
  expect right.is_solved and right.names.size == open_places(5).size

  mirrored = review(
    small_puzzle(),
    arrivals + [seated(5, 4, :fisherman), seated(5, 3, :baker), seated(5, 2, :painter)],
  )
  expect not mirrored.is_solved and mirrored.verdicts == [:kept, :kept, :kept, :broken]
}

test "a full sheet is accepted on every level" {
  for level in Level.all {
    puzzle = compose(level, 4)
    expect review(puzzle, plain.names_in(plain.rings_of(puzzle.answer))).is_solved
  }
}

test "a mix of right and wrong names is reviewed as the plain model would" (
  number: Number,
  seed: Int,
) {
  puzzle = compose(:rehearsal, number)
  (everything, answer) = (plain.every_dance(5), plain.rings_of(puzzle.answer))
  var rng = random.new(seed)
  (right, guessed) = (rng.below(9), rng.below(3))
  written = rng.sample(plain.names_in(answer), right)
    + rng.sample(plain.names_in(plain.rings_of(random_dance(5, seed))), guessed)

  (found, left) = (review(puzzle, written), plain.having(everything, written))
  expect found.is_solved == (left == [answer])
  expect Set.of(found.names) == Set.of(plain.shared_names(left))
  for at, memory in puzzle.memories {
    fitting = left.count(rings => plain.is_true(memory, rings))
    expect (found.verdicts[at] == :kept) == (0 < fitting and fitting == left.size)
    expect (found.verdicts[at] == :broken) == (0 == fitting and fitting < left.size)
  }

  expect found.clash.is_empty() != left.is_empty()
  for culprit in found.clash {
    expect written.has(culprit) and plain.having(everything, found.clash).is_empty()
    expect not plain.having(everything, found.clash.filter(entry => entry != culprit)).is_empty()
  }
}
