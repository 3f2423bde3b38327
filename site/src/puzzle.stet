// A set of memories that has exactly one answer.
import ./dance { Dance }
import ./deduction { given_memories }
import ./meaning { happened }
import ./memory { Memory, means_what_it_says }
import ./solver { Possibilities }

pub type Puzzle {
  pub readonly memories: List<Memory>,
  pub readonly answer: Dance,
  // Every dance for this cast, which is slow to list and is needed at each move.
  pub readonly dances: Possibilities,
}
  // Nobody speaks of a person or a ring that isn't on the board.
  claim @memories.all(memory => memory.suits(@answer.size))
  // Nobody misremembers.
  claim @memories.all(memory => memory.is_true_of(@answer))
  // Somebody remembers left from right.
  claim @memories.any(memory => memory.is_left_or_right())
  // No other dance fits, be it a mirror image or anything else.
  claim every dance: Dance {
    if dance.size == @answer.size and @memories.all(memory => memory.is_true_of(dance)) {
      dance == @answer
    }
  }
  claim @dances.size == @answer.size and @dances.is_complete()

// Returns none unless the memories make a fair puzzle.
pub fn Puzzle.of(take dances: Possibilities, take memories: List<Memory>) -> Puzzle? {
  proved require dances.is_complete()

  answer = try given_memories(dances, memories).only()
  if not memories.all(memory => memory.suits(answer.size)) { return none }
  if not memories.all(memory => memory.is_true_of(answer)) { return none }
  if not memories.any(memory => memory.is_left_or_right()) { return none }
  Puzzle { memories, answer, dances }
}

pub fn Puzzle.size(self) -> Int { @answer.size }

pub fn Puzzle.memories_but(self, aside: [Memory]) -> List<Memory> {
  @memories.filter(memory => not aside.has(memory))
}

// Read as sentences, and not by the solver's code, the memories fit the answer and no other dance.
pub proof fn has_one_answer(puzzle: Puzzle, dance: Dance) {
  require dance.size == puzzle.size()
  claim puzzle.memories.all(memory => happened(memory, dance)) == (dance == puzzle.answer)

  prove every memory in puzzle.memories { memory.is_true_of(dance) == happened(memory, dance) } by {
    means_what_it_says(memory, dance)
  }
}
