// What the page says about the names that have been written. None of it gives the answer away.
import ./dance { Dance }
import ./deduction { certain_names, given_memories, given_names, is_implied }
import ./memory { Memory }
import ./place { Entry, Place, places_tell_dances_apart }
import ./puzzle { Puzzle }
import ./solver { Possibilities }

pub type Verdict = open | kept | broken

pub data Review {
  // The names that follow from those written, just by the way that a ring grows.
  names: List<Entry>,
  // Some written names that no dance has together, if there are any.
  clash: List<Entry>,
  // There's one for each memory.
  verdicts: List<Verdict>,
  is_solved: Bool,
}

// Whether the dance is for this puzzle's cast, and has these names in these places.
pub spec fn agrees(puzzle: Puzzle, entries: [Entry], dance: Dance) -> Bool {
  dance.size == puzzle.size() and entries.all(entry => entry.is_true_of(dance))
}

// Whether some dance has all of these names.
spec fn can_stand(puzzle: Puzzle, entries: [Entry]) -> Bool {
  any dance: Dance { agrees(puzzle, entries, dance) }
}

// Whether every dance that has the written names has this one too.
pub spec fn follows(puzzle: Puzzle, written: [Entry], entry: Entry) -> Bool {
  every dance: Dance {
    if agrees(puzzle, written, dance) { entry.is_true_of(dance) }
  }
}

pub spec fn solves(puzzle: Puzzle, written: [Entry]) -> Bool {
  every dance: Dance { agrees(puzzle, written, dance) == (dance == puzzle.answer) }
}

// These names can't stand together, but without any one of them the rest could.
spec fn is_clash(puzzle: Puzzle, entries: [Entry]) -> Bool {
  not can_stand(puzzle, entries) and entries.all(entry => can_stand_without(puzzle, entries, entry))
}

spec fn can_stand_without(puzzle: Puzzle, entries: [Entry], left_out: Entry) -> Bool {
  any dance: Dance {
    dance.size == puzzle.size()
      and entries.all(entry => entry == left_out or entry.is_true_of(dance))
  }
}

spec fn verdict_on(puzzle: Puzzle, written: [Entry], memory: Memory) -> Verdict {
  may_hold = any dance: Dance { agrees(puzzle, written, dance) and memory.is_true_of(dance) }
  may_fail = any dance: Dance {
    agrees(puzzle, written, dance) and not memory.is_true_of(dance)
  }

  if may_hold == may_fail { :open } else if may_hold { :kept } else { :broken }
}

pub fn review(puzzle: Puzzle, written: [Entry]) -> Review {
  claim never panics
  claim terminates
  claim result.is_solved == solves(puzzle, written)
  claim every entry: Entry {
    result.names.has(entry) == (can_stand(puzzle, written) and follows(puzzle, written, entry))
  }

  claim result.clash.is_empty() == can_stand(puzzle, written)
  claim result.clash.all(entry => written.has(entry))
  claim result.clash.is_empty() or is_clash(puzzle, result.clash)
  claim result.verdicts.size == puzzle.memories.size
  claim every at, memory in puzzle.memories {
    result.verdicts[at] == verdict_on(puzzle, written, memory)
  }

  // Nothing that's shown is false of any dance that the player may have in mind.
  claim every dance: Dance {
    if agrees(puzzle, written, dance) {
      result.names.all(entry => entry.is_true_of(dance))
        and result.clash.is_empty()
        and (not result.is_solved or dance == puzzle.answer)
        and every at, memory in puzzle.memories { is_fair(result.verdicts[at], memory, dance) }
    }
  }

  // A player who has made no mistake is never told of one, or shown a wrong name.
  claim if agrees(puzzle, written, puzzle.answer) {
    result.clash.is_empty()
      and not result.verdicts.has(:broken)
      and result.names.all(entry => entry.is_true_of(puzzle.answer))
  }

  possible = given_names(puzzle.dances, written)
  if possible.is_empty() {
    verdicts = List.filled(puzzle.memories.size, Verdict.open)
    return Review { names: [], clash: smallest_clash(puzzle, written), verdicts, is_solved: false }
  }

  Review {
    names: certain_names(possible),
    clash: [],
    verdicts: puzzle.memories.map(memory => judge(possible, memory)),
    is_solved: possible.only() == puzzle.answer,
  }
}

// The right answer is always accepted, whether its names were written or pencilled.
pub proof fn accepts_the_answer(puzzle: Puzzle, written: [Entry]) {
  require written.all(entry => entry.is_true_of(puzzle.answer))
  claim if review(puzzle, written) returns found {
    found.is_solved == every entry: Entry {
      if entry.is_true_of(puzzle.answer) { written.has(entry) or found.names.has(entry) }
    }
  }

  solved_once_all_follow(puzzle, written)
}

pub proof fn solved_once_all_follow(puzzle: Puzzle, written: [Entry]) {
  require written.all(entry => entry.is_true_of(puzzle.answer))
  claim solves(puzzle, written) == every entry: Entry {
    if entry.is_true_of(puzzle.answer) { follows(puzzle, written, entry) }
  }

  if every entry: Entry {
    if entry.is_true_of(puzzle.answer) { follows(puzzle, written, entry) }
  } {
    prove every dance: Dance {
      if agrees(puzzle, written, dance) { dance == puzzle.answer }
    } by {
      prove every place: Place { place.in_dance(dance) == place.in_dance(puzzle.answer) } by {
        if place.in_dance(puzzle.answer) is some(dancer) {
          prove follows(puzzle, written, Entry { place, dancer })
        }
      }

      places_tell_dances_apart(dance, puzzle.answer)
    }
  }
}

spec fn is_fair(verdict: Verdict, memory: Memory, dance: Dance) -> Bool {
  verdict == :open or (verdict == :kept) == memory.is_true_of(dance)
}

fn judge(possible: Possibilities, memory: Memory) -> Verdict {
  proved require possible.has_no_dead_ends()
  claim every dance: Dance {
    if possible.includes(dance) { is_fair(result, memory, dance) }
  }

  claim if result == :open {
    (any dance: Dance { possible.includes(dance) and memory.is_true_of(dance) })
      and any dance: Dance { possible.includes(dance) and not memory.is_true_of(dance) }
  }

  if is_implied(possible, memory) { return :kept }
  if given_memories(possible, [memory]).is_empty() { :broken } else { :open }
}

// Leaves out each name that the rest clash without, so that only the culprits are marked.
fn smallest_clash(puzzle: Puzzle, written: [Entry]) -> List<Entry> {
  proved require not can_stand(puzzle, written)
  claim result.all(entry => written.has(entry)) and is_clash(puzzle, result)

  var clash: List<Entry> = written
  for at, entry in written {
    // What's left still clashes, and a name that was needed stays needed as others go.
    invariant clash.all(other => written.has(other)) and not can_stand(puzzle, clash)
    invariant every tried in written[..at] {
      if clash.has(tried) { can_stand_without(puzzle, clash, tried) }
    }

    fewer = clash.filter(other => other != entry)
    if given_names(puzzle.dances, fewer).is_empty() { clash = fewer }
  }

  clash
}
