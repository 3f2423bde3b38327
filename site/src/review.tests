import random
import ./helpers { arriving, random_dance, seated, small_puzzle }
import ./mark { as_crossings, as_names }
import ./place { fillable_places }
import ./plain
import ./puzzle_id { Number }
import ./setter { Level, compose }

test "an empty sheet has nothing to say" {
  expect review(small_puzzle(), []) == Review {
    names: [],
    dimmed: [],
    clash: [],
    verdicts: [:open, :open, :open, :open],
    is_solved: false,
  }
}

test "a memory is kept or broken as soon as the names decide it" {
  expect review(small_puzzle(), [:name(arriving(4, :painter))]).verdicts
    == [:open, :open, :kept, :open]
  expect review(small_puzzle(), [:name(seated(3, 1, :painter))]).verdicts
    == [:broken, :open, :broken, :open]
}

test "only the names that clash are marked" {
  written = as_names([seated(3, 1, :baker), arriving(5, :fisherman), seated(5, 4, :baker)])
  expect review(small_puzzle(), written).clash == [written[0], written[2]]
}

// The largest sheet that there can be. test/reviewing-work bounds the work that it takes.
fn everything_crossed_out() -> List<Mark> {
  rings = plain.rings_of(random_dance(8, 1))
  as_crossings(plain.absences_in(rings) + plain.names_in(rings))
}

test "a clash among all 224 crossings still marks just those that it needs" {
  set_time_limit(2m)
  puzzle = compose(:festa, 3)
  clash = review(puzzle, everything_crossed_out()).clash
  expect everything_crossed_out().size == 224 and given_marks(puzzle.dances, clash).is_empty()
  for culprit in clash {
    expect not given_marks(puzzle.dances, clash.filter(mark => mark != culprit)).is_empty()
  }
}

test "the answer solves the puzzle, and its mirror image doesn't" {
  arrivals = [arriving(4, :painter), arriving(5, :fisherman)]
  right = review(
    small_puzzle(),
    as_names(arrivals + [seated(5, 1, :fisherman), seated(5, 2, :baker), seated(5, 3, :painter)]),
  )
  expect right.is_solved and right.names.size == fillable_places(5).size

  mirrored = review(
    small_puzzle(),
    as_names(arrivals + [seated(5, 4, :fisherman), seated(5, 3, :baker), seated(5, 2, :painter)]),
  )
  expect not mirrored.is_solved and mirrored.verdicts == [:kept, :kept, :kept, :broken]
}

test "a full sheet is accepted on every level" {
  for level in Level.all {
    puzzle = compose(level, 4)
    expect review(puzzle, as_names(plain.names_in(plain.rings_of(puzzle.answer)))).is_solved
    expect review(puzzle, as_crossings(plain.absences_in(plain.rings_of(puzzle.answer)))).is_solved
  }
}

test "a mix of right and wrong marks is reviewed as the plain model would" (
  number: Number,
  seed: Int,
) {
  puzzle = compose(:rehearsal, number)
  (answer, guess) = (plain.rings_of(puzzle.answer), plain.rings_of(random_dance(5, seed)))
  var rng = random.new(seed)
  (right, guessed) = (rng.below(9), rng.below(3))
  names = rng.sample(plain.names_in(answer), right) + rng.sample(plain.names_in(guess), guessed)
  (rightly_crossed, guessed_crossed) = (rng.below(20), rng.below(8))
  crossings = rng.sample(plain.absences_in(answer), rightly_crossed)
    + rng.sample(plain.absences_in(guess), guessed_crossed)

  for marks in [
    as_names(names),
    as_crossings(crossings),
    as_names(names) + as_crossings(crossings),
  ] {
    expect_plain_review(puzzle, marks)
  }
}

fn expect_plain_review(puzzle: Puzzle, marks: [Mark]) {
  (everything, answer) = (plain.every_dance(5), plain.rings_of(puzzle.answer))
  (found, left) = (review(puzzle, marks), plain.having(everything, marks))
  expect found.is_solved == (left == [answer])
  expect Set.of(found.names) == Set.of(plain.shared_names(left))
  expect Set.of(found.dimmed) == Set.of(plain.dimmed(everything, marks))
  for at, memory in puzzle.memories {
    fitting = left.count(rings => plain.is_true(memory, rings))
    expect (found.verdicts[at] == :kept) == (0 < fitting and fitting == left.size)
    expect (found.verdicts[at] == :broken) == (0 == fitting and fitting < left.size)
  }

  expect found.clash.is_empty() != left.is_empty()
  for culprit in found.clash {
    expect marks.has(culprit) and plain.having(everything, found.clash).is_empty()
    expect not plain.having(everything, found.clash.filter(mark => mark != culprit)).is_empty()

    // A place that has a name doesn't show its crossings, so none of those may be blamed.
    if culprit is :crossing(crossed) {
      expect not marks.any(
        mark => mark is :name(name) and name.place == crossed.place and name != crossed
      )
    }
  }
}
