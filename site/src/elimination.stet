// A smaller step than a hint's: the names that one memory rules out of one place.
import ./dance { Dance }
import ./dancer { Dancer }
import ./deduction { given_marks, given_memories, possible_names }
import ./mark { Mark }
import ./memory { Memory }
import ./place { Entry, Place, open_places }
import ./puzzle { Puzzle }
import ./review { agrees, leaves_open }

// The names that were open in the place are split into those that the memory rules out and the
// rest.
pub data Elimination { memory: Memory, place: Place, ruled_out: List<Dancer>, left: List<Dancer> }

// Whether some dance that fits both the marks and this memory has this name.
spec fn survives(puzzle: Puzzle, marks: [Mark], memory: Memory, entry: Entry) -> Bool {
  any dance: Dance {
    agrees(puzzle, marks, dance) and memory.is_true_of(dance) and entry.is_true_of(dance)
  }
}

pub spec fn rules_out(puzzle: Puzzle, marks: [Mark], memory: Memory, entry: Entry) -> Bool {
  leaves_open(puzzle, marks, entry) and not survives(puzzle, marks, memory, entry)
}

// Of all the ways for one memory to rule an open name out of a place, this is the one that leaves
// the fewest open there. Ties go to the first memory, and then to the first of `open_places`.
pub fn best_elimination(puzzle: Puzzle, marks: [Mark]) -> Elimination? {
  possible = given_marks(puzzle.dances, marks)
  places = open_places(possible.size)
  open = places.map(place => possible_names(possible, place))

  var found = List<Elimination>()
  for memory in puzzle.memories {
    narrowed = given_memories(possible, [memory])
    for at, place in places {
      left = possible_names(narrowed, place)
      ruled_out = open[at].filter(dancer => not left.has(dancer))
      if not ruled_out.is_empty() { found.push(Elimination { memory, place, ruled_out, left }) }
    }
  }

  found.min_by(elimination => elimination.left.size)
}
