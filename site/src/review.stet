// What the page says about the names that have been written. None of it gives the answer away.
import ./dance { Dance }
import ./deduction { certain_names, given_memories, given_names, is_implied }
import ./memory { Memory }
import ./place { Entry }
import ./puzzle { Puzzle }
import ./solver { Possibilities }

pub type Verdict = open | kept | broken

pub data Review {
  // The names that follow from those written, just by the way that a ring grows.
  names: List<Entry>,
  // Some written names that no dance has together, if there are any.
  clash: List<Entry>,
  // There's one for each memory.
  verdicts: List<Verdict>,
  is_solved: Bool,
}

// Whether the dance is for this puzzle's cast, and has these names in these places.
spec fn agrees(puzzle: Puzzle, entries: [Entry], dance: Dance) -> Bool {
  dance.size == puzzle.size() and entries.all(entry => entry.is_true_of(dance))
}

pub fn review(puzzle: Puzzle, written: [Entry]) -> Review {
  claim result.verdicts.size == puzzle.memories.size
  claim every dance: Dance {
    if agrees(puzzle, written, dance) {
      result.names.all(entry => entry.is_true_of(dance))
        and result.clash.is_empty()
        and (not result.is_solved or dance == puzzle.answer)
        and every at, memory in puzzle.memories { is_fair(result.verdicts[at], memory, dance) }
    }
  }

  // A player who has made no mistake is never told of one, or shown a wrong name.
  claim if agrees(puzzle, written, puzzle.answer) {
    result.clash.is_empty()
      and not result.verdicts.has(:broken)
      and result.names.all(entry => entry.is_true_of(puzzle.answer))
  }

  possible = given_names(puzzle.dances, written)
  if possible.is_empty() {
    verdicts = List.filled(puzzle.memories.size, Verdict.open)
    return Review {
      names: [],
      clash: smallest_clash(puzzle.dances, written),
      verdicts,
      is_solved: false,
    }
  }

  Review {
    names: certain_names(possible),
    clash: [],
    verdicts: puzzle.memories.map(memory => judge(possible, memory)),
    is_solved: possible.only() == puzzle.answer,
  }
}

spec fn is_fair(verdict: Verdict, memory: Memory, dance: Dance) -> Bool {
  verdict == :open or (verdict == :kept) == memory.is_true_of(dance)
}

fn judge(possible: Possibilities, memory: Memory) -> Verdict {
  claim every dance: Dance {
    if possible.includes(dance) { is_fair(result, memory, dance) }
  }

  if is_implied(possible, memory) { return :kept }
  if given_memories(possible, [memory]).is_empty() { :broken } else { :open }
}

// Leaves out each name that the rest clash without, so that only the culprits are marked.
fn smallest_clash(dances: Possibilities, written: [Entry]) -> List<Entry> {
  var clash: List<Entry> = written
  for entry in written {
    fewer = clash.filter(other => other != entry)
    if given_names(dances, fewer).is_empty() { clash = fewer }
  }

  clash
}
