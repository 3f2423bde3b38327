import ./helpers { after_deductions }
import ./plain

fn expect_fair(level: Level, number: Int) {
  puzzle = compose(level, number)
  expect puzzle.size() == level.size and puzzle.memories.size <= 14
  expect puzzle.memories.any(memory => memory.recalls is :parted(_, _))
  expect puzzle.memories.any(memory => memory.recalls is :faced(_, _))
  expect after_deductions(puzzle.dances, puzzle.memories, level.at_once).only() == puzzle.answer
}

test "any number gives a rehearsal that can be deduced a memory at a time" (number: Int) {
  expect_fair(:rehearsal, number)
}

test "the harder levels can be deduced a few memories at a time" {
  set_time_limit(3m)
  for number in 1..=30 { expect_fair(:sunday, number) }
  for number in 1..=10 { expect_fair(:market, number) }
  for number in 1..=2 { expect_fair(:festa, number) }
}

test "trying every dance in the plain model finds the answer, and no other" {
  set_time_limit(2m)
  for level in [Level.rehearsal, :sunday] {
    everything = plain.every_dance(level.size)
    for number in 1..=20 {
      puzzle = compose(level, number)
      fits = everything.filter(rings => puzzle.memories.all(memory => plain.is_true(memory, rings)))
      expect fits == [plain.rings_of(puzzle.answer)]
    }
  }
}

test "a number always gives the same puzzle, and the next gives another" {
  expect compose(:sunday, 7).memories == compose(:sunday, 7).memories
  expect compose(:sunday, 7).answer != compose(:sunday, 8).answer
}
