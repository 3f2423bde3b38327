// A smaller step than a hint's: the names that one memory rules out of one place.
import ./dance { Dance }
import ./dancer { Dancer }
import ./deduction { given_marks, given_memories, is_possible, possible_names }
import ./mark { Mark }
import ./memory { Memory }
import ./place { Entry, Place, fillable_places }
import ./puzzle { Puzzle }
import ./review { agrees, leaves_open }
import ./solver { Possibilities }

// The names that were open in the place are split into those that the memory rules out and the
// rest.
pub data Elimination { memory: Memory, place: Place, ruled_out: List<Dancer>, left: List<Dancer> }

// Whether some dance that fits both the marks and this memory has this name.
spec fn survives(puzzle: Puzzle, marks: [Mark], memory: Memory, entry: Entry) -> Bool {
  any dance: Dance {
    agrees(puzzle, marks, dance) and memory.is_true_of(dance) and entry.is_true_of(dance)
  }
}

spec fn rules_out(puzzle: Puzzle, marks: [Mark], memory: Memory, entry: Entry) -> Bool {
  leaves_open(puzzle, marks, entry) and not survives(puzzle, marks, memory, entry)
}

spec fn count_left(puzzle: Puzzle, marks: [Mark], memory: Memory, place: Place) -> Int {
  Dancer.all.count(dancer => survives(puzzle, marks, memory, Entry { place, dancer }))
}

// One of the puzzle's memories rules out just these open names, and there's at least one.
spec fn Elimination.is_exact(self, puzzle: Puzzle, marks: [Mark]) -> Bool {
  puzzle.memories.has(@memory)
    and not @ruled_out.is_empty()
    and @left.size == count_left(puzzle, marks, @memory, @place)
    and every dancer: Dancer {
      @ruled_out.has(dancer) == rules_out(puzzle, marks, @memory, Entry { place: @place, dancer })
    }
}

// If the memory rules a name out of this place, then `best` is a step that leaves no more names.
spec fn is_no_worse(
  best: Elimination?,
  puzzle: Puzzle,
  marks: [Mark],
  memory: Memory,
  place: Place,
) -> Bool {
  every dancer: Dancer {
    if rules_out(puzzle, marks, memory, Entry { place, dancer }) {
      best is some(found) and found.left.size <= count_left(puzzle, marks, memory, place)
    }
  }
}

spec fn are_open(names: [Dancer], puzzle: Puzzle, marks: [Mark], place: Place) -> Bool {
  every dancer: Dancer {
    names.has(dancer) == leaves_open(puzzle, marks, Entry { place, dancer })
  }
}

// Of all the ways for one memory to rule an open name out of a place, this is the one that leaves
// the fewest open there. Ties go to the first memory, and then to the first of `fillable_places`.
// The memories that are set `aside` are passed over.
pub fn best_elimination(puzzle: Puzzle, marks: [Mark], aside: [Memory]) -> Elimination? {
  claim never panics
  claim terminates
  claim if result is some(best) { best.is_exact(puzzle, marks) and not aside.has(best.memory) }

  // There's one whenever a memory that isn't set aside rules a name out, and no other such memory
  // would leave fewer names.
  claim every memory in puzzle.memories {
    every entry: Entry {
      if not aside.has(memory) and rules_out(puzzle, marks, memory, entry) {
        result is some(best) and best.left.size <= count_left(puzzle, marks, memory, entry.place)
      }
    }
  }

  // A player who has made no mistake never has the right name crossed out for them.
  claim if agrees(puzzle, marks, puzzle.answer) and result is some(best) {
    best.ruled_out.all(dancer => best.place.in_dance(puzzle.answer) != dancer)
  }

  possible = given_marks(puzzle.dances, marks)
  places = fillable_places(possible.size)
  open = places.map(place => possible_names(possible, place))
  prove every at, place in places { are_open(open[at], puzzle, marks, place) } by {
    prove every dancer: Dancer {
      is_possible(possible, Entry { place, dancer })
        == leaves_open(puzzle, marks, Entry { place, dancer })
    }
  }

  memories = puzzle.memories_but(aside)
  var best: Elimination? = none
  for done, memory in memories {
    invariant every read in memories[..done] {
      places.all(place => is_no_worse(best, puzzle, marks, read, place))
    }

    narrowed = given_memories(possible, [memory])
    for at, place in places {
      invariant if best is some(found) {
        found.is_exact(puzzle, marks) and not aside.has(found.memory)
      }

      invariant every read in memories[..done] {
        places.all(other => is_no_worse(best, puzzle, marks, read, other))
      }

      invariant places[..at].all(other => is_no_worse(best, puzzle, marks, memory, other))

      left = possible_names(narrowed, place)
      ruled_out = all_but(open[at], left)
      proof counts_survivors(puzzle, marks, memory, place, narrowed)

      prove every dancer: Dancer {
        ruled_out.has(dancer) == rules_out(puzzle, marks, memory, Entry { place, dancer })
      }

      if ruled_out.is_empty() { continue }
      if best is some(earlier) and earlier.left.size <= left.size { continue }
      best = Elimination { memory, place, ruled_out, left }
    }
  }

  prove every memory in memories {
    every entry: Entry {
      if rules_out(puzzle, marks, memory, entry) {
        best is some(found) and found.left.size <= count_left(puzzle, marks, memory, entry.place)
      }
    }
  } by {
    if rules_out(puzzle, marks, memory, entry) {
      prove places.has(entry.place)
      prove is_no_worse(best, puzzle, marks, memory, entry.place)
    }
  }

  best
}

fn all_but(dancers: [Dancer], others: [Dancer]) -> List<Dancer> {
  claim every dancer: Dancer {
    result.has(dancer) == (dancers.has(dancer) and not others.has(dancer))
  }

  dancers.filter(dancer => not others.has(dancer))
}

proof fn counts_survivors(
  puzzle: Puzzle,
  marks: [Mark],
  memory: Memory,
  place: Place,
  narrowed: Possibilities,
) {
  require every dance: Dance {
    narrowed.includes(dance) == (agrees(puzzle, marks, dance) and memory.is_true_of(dance))
  }

  claim every dancer: Dancer {
    is_possible(narrowed, Entry { place, dancer })
      == survives(puzzle, marks, memory, Entry { place, dancer })
  }

  claim count_left(puzzle, marks, memory, place)
    == Dancer.all.count(dancer => is_possible(narrowed, Entry { place, dancer }))
}
