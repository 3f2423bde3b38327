// A set of memories that has exactly one answer.
import ./dance { Dance }
import ./deduction { given_memories }
import ./memory { Memory }
import ./solver { Possibilities }

pub type Puzzle {
  pub readonly memories: List<Memory>,
  pub readonly answer: Dance,
  // Every dance for this cast, which is slow to list and is needed at each move.
  pub readonly dances: Possibilities,
}
  // Nobody misremembers.
  claim @memories.all(memory => memory.is_true_of(@answer))
  // Somebody remembers left from right.
  claim @memories.any(memory => memory.is_left_or_right())
  // No other dance fits, be it a mirror image or anything else.
  claim every dance: Dance {
    if dance.size == @answer.size and @memories.all(memory => memory.is_true_of(dance)) {
      dance == @answer
    }
  }
  claim @dances.size == @answer.size and @dances.is_complete()

// Returns none unless the memories make a fair puzzle.
pub fn Puzzle.of(take dances: Possibilities, take memories: List<Memory>) -> Puzzle? {
  proved require dances.is_complete()

  answer = try given_memories(dances, memories).only()
  if not memories.all(memory => memory.is_true_of(answer)) { return none }
  if not memories.any(memory => memory.is_left_or_right()) { return none }
  Puzzle { memories, answer, dances }
}

pub fn Puzzle.size(self) -> Int { @answer.size }
