import ./helpers { dance, dancers, spell }

test "a dance's rings grow by one newcomer at a time" {
  expect dance("mfbnlp", "nfl").rings().map(spell) == ["mbp", "mbnp", "mfbnp", "mfbnlp"]
}

test "the mayor never arrives late, nobody arrives twice, and three people open" {
  for arrivals in ["mb", "bb", "b", "bnp", "bt"] {
    expect Dance.ending_in(Ring(dancers("mbnpf")), dancers(arrivals)) is none
  }
}

test "steps that don't follow from each other aren't a dance" {
  first = Step(Ring(dancers("mbnp")), 3)
  expect Dance.of([first, Step(Ring(dancers("mbnpf")), 4)]) is not none
  expect Dance.of([first, Step(Ring(dancers("mnbpf")), 4)]) is none
  expect Dance.of([first, Step(Ring(dancers("mbnpt")), 4)]) is none
}
