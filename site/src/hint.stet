// Help for a player who's stuck.
import ./dance { Dance }
import ./deduction { given_names, never_sticks, next_deduction }
import ./memory { Memory }
import ./place { Entry, Place }
import ./puzzle { Puzzle }
import ./review { agrees, follows, review, solves }
import ./setter { Level, compose }

pub type Hint = mistake(Entry) | deduction(memories: List<Memory>, entry: Entry)

pub fn Hint.place(self) -> Place {
  match self {
    :mistake(entry) | :deduction(_, entry) => entry.place
  }
}

pub fn Hint.points_to(self, memory: Memory) -> Bool {
  self is :deduction(memories, _) and memories.has(memory)
}

// Whether it takes these memories to settle this name, which the written ones alone leave open.
spec fn newly_settle(puzzle: Puzzle, written: [Entry], memories: [Memory], entry: Entry) -> Bool {
  memories.all(memory => puzzle.memories.has(memory))
    and not follows(puzzle, written, entry)
    and every dance: Dance {
      if agrees(puzzle, written, dance) and memories.all(memory => memory.is_true_of(dance)) {
        entry.is_true_of(dance)
      }
    }
}

// Points out the earliest wrong name, or else a place that at most `most` memories settle.
pub fn next_hint(puzzle: Puzzle, written: [Entry], most: Int) -> Hint? {
  claim never panics
  claim terminates
  claim if never_sticks(puzzle.size(), puzzle.memories, most) {
    (result is none) == solves(puzzle, written)
  }

  claim (result is some(:mistake(_))) == written.any(entry => not entry.is_true_of(puzzle.answer))
  claim if result is some(:mistake(entry)) {
    written.has(entry) and not entry.is_true_of(puzzle.answer)
  }

  claim if result is some(:deduction(_, entry)) { entry.is_true_of(puzzle.answer) }

  // The memories that it points to really are enough, and no fewer would settle any name.
  claim if result is some(:deduction(memories, entry)) {
    newly_settle(puzzle, written, memories, entry)
      and 1 <= memories.size <= most
      and every fewer: List<Memory> {
        every other: Entry {
          if fewer.size < memories.size { not newly_settle(puzzle, written, fewer, other) }
        }
      }
  }

  // Its place is on the board, and has no name in it yet, whether written or pencilled.
  claim if result is some(:deduction(_, entry)) {
    entry.place.is_open(puzzle.size()) and every name: Entry {
      if written.has(name) or follows(puzzle, written, name) { name.place != entry.place }
    }
  }

  if written.first_where(entry => not entry.is_true_of(puzzle.answer)) is some(wrong) {
    return :mistake(wrong)
  }

  deduction = try next_deduction(given_names(puzzle.dances, written), puzzle.memories, most)
  :deduction(deduction.memories, deduction.entries[0])
}

// Nobody is left with an unsolved puzzle and no hint, whatever they wrote and in whatever order.
pub proof fn hint_is_always_there(level: Level, number: Int, written: [Entry]) {
  claim if compose(level, number) returns puzzle {
    if next_hint(puzzle, written, level.at_once) returns hint {
      if review(puzzle, written) returns found { (hint is none) == found.is_solved }
    }
  }
}
