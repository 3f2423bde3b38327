// Help for a player who's stuck.
import ./dance { Dance }
import ./deduction { given_names, next_deduction }
import ./memory { Memory }
import ./place { Entry, Place }
import ./puzzle { Puzzle }

pub type Hint = mistake(Entry) | deduction(memories: List<Memory>, entry: Entry)

pub fn Hint.place(self) -> Place {
  match self {
    :mistake(entry) | :deduction(_, entry) => entry.place
  }
}

pub fn Hint.points_to(self, memory: Memory) -> Bool {
  self is :deduction(memories, _) and memories.has(memory)
}

// Points out the earliest wrong name, or else a place that at most `most` memories settle.
pub fn next_hint(puzzle: Puzzle, written: [Entry], most: Int) -> Hint? {
  claim (result is some(:mistake(_))) == written.any(entry => not entry.is_true_of(puzzle.answer))
  claim if result is some(:mistake(entry)) {
    written.has(entry) and not entry.is_true_of(puzzle.answer)
  }

  claim if result is some(:deduction(_, entry)) { entry.is_true_of(puzzle.answer) }

  // The memories that it points to really are enough, with the names that have been written.
  claim if result is some(:deduction(memories, entry)) {
    every dance: Dance {
      if dance.size == puzzle.size()
          and written.all(name => name.is_true_of(dance))
          and memories.all(memory => memory.is_true_of(dance)) {
        entry.is_true_of(dance)
      }
    }
  }

  if written.first_where(entry => not entry.is_true_of(puzzle.answer)) is some(wrong) {
    return :mistake(wrong)
  }

  deduction = try next_deduction(given_names(puzzle.dances, written), puzzle.memories, most)
  :deduction(deduction.memories, deduction.entries[0])
}
