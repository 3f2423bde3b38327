// Help for a player who's stuck.
import ./dance { Dance }
import ./deduction { given_marks, is_stuck, never_sticks, next_deduction }
import ./elimination { Elimination, best_elimination }
import ./mark { Mark }
import ./memory { Memory }
import ./place { Entry, Place }
import ./puzzle { Puzzle }
import ./review { agrees, follows, review, solves }
import ./setter { Level, compose }
import ./sheet { Sheet }
import ./solver { Possibilities }

pub type Hint =
  | mistake(Mark)
  | deduction(memories: List<Memory>, entry: Entry)
  | elimination(Elimination)

pub fn Hint.place(self) -> Place {
  match self {
    :mistake(mark) => mark.entry().place
    :deduction(_, entry) => entry.place
    :elimination(found) => found.place
  }
}

pub fn Hint.points_to(self, memory: Memory) -> Bool {
  match self {
    :mistake(_) => false
    :deduction(memories, _) => memories.has(memory)
    :elimination(found) => found.memory == memory
  }
}

// What's offered beside a hint that takes more than one memory.
pub fn Hint.smaller_step(self, puzzle: Puzzle, marks: [Mark], aside: [Memory]) -> Hint? {
  :deduction(memories, _) = self else return none
  if memories.size == 1 { return none }
  :elimination(try best_elimination(puzzle, marks, aside))
}

// Whether it takes these memories to settle this name, which doesn't follow from the marks alone.
spec fn newly_settle(puzzle: Puzzle, marks: [Mark], memories: [Memory], entry: Entry) -> Bool {
  memories.all(memory => puzzle.memories.has(memory))
    and not follows(puzzle, marks, entry)
    and every dance: Dance {
      if agrees(puzzle, marks, dance) and memories.all(memory => memory.is_true_of(dance)) {
        entry.is_true_of(dance)
      }
    }
}

// Whether it would take more than `most` memories to settle any name, without those set aside.
spec fn need_more(puzzle: Puzzle, marks: [Mark], aside: [Memory], most: Int) -> Bool {
  every memories: List<Memory> {
    every entry: Entry {
      if memories.size <= most and not memories.any(memory => aside.has(memory)) {
        not newly_settle(puzzle, marks, memories, entry)
      }
    }
  }
}

// Points out the first mark that's wrong, or else a place that at most `most` memories settle. It
// turns to those that are set `aside` only if the others leave the player stuck.
pub fn next_hint(puzzle: Puzzle, marks: [Mark], aside: [Memory], most: Int) -> Hint? {
  claim never panics
  claim terminates
  claim if never_sticks(puzzle.size(), puzzle.memories, most) {
    (result is none) == solves(puzzle, marks)
  }

  claim result is not some(:elimination(_))
  claim (result is some(:mistake(_))) == marks.any(mark => not mark.is_true_of(puzzle.answer))
  claim if result is some(:mistake(mark)) {
    any at in 0..marks.size {
      marks[at] == mark
        and not mark.is_true_of(puzzle.answer)
        and agrees(puzzle, marks[..at], puzzle.answer)
    }
  }

  claim if result is some(:deduction(_, entry)) { entry.is_true_of(puzzle.answer) }

  // The memories that it points to really are enough, and no fewer would settle any name without
  // those that are set aside.
  claim if result is some(:deduction(memories, entry)) {
    newly_settle(puzzle, marks, memories, entry)
      and 1 <= memories.size <= most
      and need_more(puzzle, marks, aside, memories.size - 1)
  }

  // It takes one that's set aside only if it has to, and then no fewer of them all would do.
  claim if result is some(:deduction(memories, _)) and memories.any(memory => aside.has(memory)) {
    need_more(puzzle, marks, aside, most) and need_more(puzzle, marks, [], memories.size - 1)
  }

  // Its place is on the board, and has no name in it yet, whether written or pencilled.
  claim if result is some(:deduction(_, entry)) {
    entry.place.is_fillable(puzzle.size()) and every name: Entry {
      if marks.has(:name(name)) or follows(puzzle, marks, name) { name.place != entry.place }
    }
  }

  if marks.first_where(mark => not mark.is_true_of(puzzle.answer)) is some(wrong) {
    return :mistake(wrong)
  }

  possible = given_marks(puzzle.dances, marks)
  rest = puzzle.memories_but(aside)
  prove possible.includes(puzzle.answer) and rest.all(memory => memory.is_true_of(puzzle.answer))
  prove every count: Int {
    (if is_stuck(possible, rest, count) { need_more(puzzle, marks, aside, count) })
      and if is_stuck(possible, puzzle.memories, count) {
        need_more(puzzle, marks, aside, count) and need_more(puzzle, marks, [], count)
      }
  } by {
    stuck_needs_more(puzzle, marks, aside, possible, rest, count)
    stuck_needs_more(puzzle, marks, aside, possible, puzzle.memories, count)
    stuck_needs_more(puzzle, marks, [], possible, puzzle.memories, count)
  }

  deduction =
    next_deduction(possible, rest, most) else try next_deduction(possible, puzzle.memories, most)
  prove not follows(puzzle, marks, deduction.entries[0])
  :deduction(deduction.memories, deduction.entries[0])
}

proof fn stuck_needs_more(
  puzzle: Puzzle,
  marks: [Mark],
  aside: [Memory],
  possible: Possibilities,
  tried: [Memory],
  most: Int,
) {
  require every dance: Dance { possible.includes(dance) == agrees(puzzle, marks, dance) }
  require puzzle.memories.all(memory => aside.has(memory) or tried.has(memory))
  claim if is_stuck(possible, tried, most) { need_more(puzzle, marks, aside, most) }
}

// Nobody is left with an unsolved puzzle and no hint, whatever their marks and in whatever order,
// and whatever they've set aside.
pub proof fn hint_is_always_there(level: Level, number: Int, marks: [Mark], aside: [Memory]) {
  claim if compose(level, number) returns puzzle {
    if next_hint(puzzle, marks, aside, level.at_once) returns hint {
      if review(puzzle, marks) returns found { (hint is none) == found.is_solved }
    }
  }
}

// A wrong name is pointed out before any crossing.
pub proof fn wrong_name_comes_first(
  puzzle: Puzzle,
  sheet: Sheet,
  aside: [Memory],
  most: Int,
  at: Int,
) {
  require 0 <= at < sheet.entries.size and not sheet.entries[at].is_true_of(puzzle.answer)
  claim if sheet.marks() returns marks {
    if next_hint(puzzle, marks, aside, most) returns hint { hint is some(:mistake(:name(_))) }
  }
}

// With nothing set aside, a hint is just the first deduction from all of the puzzle's memories.
pub proof fn all_count_unless_set_aside(puzzle: Puzzle, marks: [Mark], most: Int) {
  require agrees(puzzle, marks, puzzle.answer)
  claim if given_marks(puzzle.dances, marks) returns possible {
    if next_deduction(possible, puzzle.memories, most) returns found {
      if next_hint(puzzle, marks, [], most) returns hint {
        match found {
          none => hint is none
          some(deduction) => hint is some(:deduction(memories, entry))
            and memories == deduction.memories
            and entry == deduction.entries[0]
        }
      }
    }
  }
}
