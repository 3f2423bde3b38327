import ./helpers { after_deductions, arriving, dance, seated }

fn follows_from(entries: [Entry]) -> List<Entry> {
  certain_names(given_names(Possibilities.all(5), entries)).filter(entry => not entries.has(entry))
}

test "nothing is certain at first, or after a contradiction" {
  expect follows_from([]) == []
  expect follows_from([seated(3, 1, :baker), arriving(4, :baker)]) == []
}

test "someone who stays beside the mayor was beside her in between" {
  expect follows_from([seated(3, 1, :baker), seated(5, 1, :baker)]) == [seated(4, 1, :baker)]
}

test "whoever is missing from the last ring but one arrives last" {
  entries = [seated(4, 1, :baker), seated(4, 2, :nurse), seated(4, 3, :fisherman)]
  expect follows_from(entries) == [arriving(5, :painter)]
}

const memories: List<Memory> = [
  Memory { speaker: :baker, recalls: :held(:mayor, 4) },
  Memory { speaker: :fisherman, recalls: :opened },
  Memory { speaker: :mayor, recalls: :held_by(:left, :nurse, 4) },
]

test "a deduction uses as few memories as it can" {
  deduction = next_deduction(Possibilities.all(5), memories, 3)
  expect deduction == Deduction { memories: [memories[2]], entries: [seated(4, 1, :nurse)] }
}

test "two memories may settle what neither does alone" {
  pair = [memories[1], Memory { speaker: :baker, recalls: :opened }]
  possible = given_names(Possibilities.all(5), [arriving(4, :nurse)])
  expect next_deduction(possible, pair, 1) is none
  expect next_deduction(possible, pair, 2)
    == Deduction { memories: pair, entries: [arriving(5, :painter)] }
}

test "one deduction leads to another" {
  expect certain_names(after_deductions(Possibilities.all(5), memories, 1))
    == [seated(4, 1, :nurse), seated(4, 2, :fisherman), seated(4, 3, :baker), arriving(5, :painter)]
}
