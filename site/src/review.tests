import ./helpers { arriving, seated, small_puzzle }
import ./place { open_places }

test "an empty sheet has nothing to say" {
  expect review(small_puzzle(), [])
    == Review { names: [], clash: [], verdicts: [:open, :open, :open, :open], is_solved: false }
}

test "a memory is kept or broken as soon as the names decide it" {
  expect review(small_puzzle(), [arriving(4, :painter)]).verdicts == [:open, :open, :kept, :open]
  expect review(small_puzzle(), [seated(3, 1, :painter)]).verdicts
    == [:broken, :open, :broken, :open]
}

test "only the names that clash are marked" {
  written = [seated(3, 1, :baker), arriving(5, :fisherman), seated(5, 4, :baker)]
  expect review(small_puzzle(), written).clash == [written[0], written[2]]
}

test "the answer solves the puzzle, and its mirror image doesn't" {
  arrivals = [arriving(4, :painter), arriving(5, :fisherman)]
  right = review(
    small_puzzle(),
    arrivals + [seated(5, 1, :fisherman), seated(5, 2, :baker), seated(5, 3, :painter)],
  )
  expect right.is_solved and right.names.size == open_places(5).size

  mirrored = review(
    small_puzzle(),
    arrivals + [seated(5, 4, :fisherman), seated(5, 3, :baker), seated(5, 2, :painter)],
  )
  expect not mirrored.is_solved and mirrored.verdicts == [:kept, :kept, :kept, :broken]
}
