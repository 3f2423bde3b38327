// What the page says about the player's marks. None of it gives the answer away.
import ./dance { Dance }
import ./dancer { Dancer, anchor, cast }
import ./deduction {
  certain_names, given_memories, given_marks, is_implied, is_possible, possible_names,
}
import ./mark { Mark }
import ./memory { Memory }
import ./place { Entry, Place, fillable_places, places_tell_dances_apart }
import ./puzzle { Puzzle }
import ./solver { Possibilities }

pub type Verdict = open | kept | broken

pub data Review {
  // The names that follow from the marks, just by the way that a ring grows.
  names: List<Entry>,
  // The names that the marks leave no room for, though they aren't crossed out or written over.
  dimmed: List<Entry>,
  // Some marks that no dance fits together, if there are any.
  clash: List<Mark>,
  // There's one for each memory.
  verdicts: List<Verdict>,
  is_solved: Bool,
}

// Whether the dance is for this puzzle's cast, and fits these marks.
pub spec fn agrees(puzzle: Puzzle, marks: [Mark], dance: Dance) -> Bool {
  dance.size == puzzle.size() and marks.all(mark => mark.is_true_of(dance))
}

// Whether some dance fits all of these marks.
spec fn can_stand(puzzle: Puzzle, marks: [Mark]) -> Bool {
  any dance: Dance { agrees(puzzle, marks, dance) }
}

// Whether every dance that fits the marks has this name.
pub spec fn follows(puzzle: Puzzle, marks: [Mark], entry: Entry) -> Bool {
  every dance: Dance {
    if agrees(puzzle, marks, dance) { entry.is_true_of(dance) }
  }
}

// Whether some dance that fits the marks has this name. The memories play no part in that.
pub spec fn leaves_open(puzzle: Puzzle, marks: [Mark], entry: Entry) -> Bool {
  any dance: Dance { agrees(puzzle, marks, dance) and entry.is_true_of(dance) }
}

pub spec fn solves(puzzle: Puzzle, marks: [Mark]) -> Bool {
  every dance: Dance { agrees(puzzle, marks, dance) == (dance == puzzle.answer) }
}

// These marks can't stand together, but without any one of them the rest could.
spec fn is_clash(puzzle: Puzzle, marks: [Mark]) -> Bool {
  not can_stand(puzzle, marks) and marks.all(mark => can_stand_without(puzzle, marks, mark))
}

spec fn can_stand_without(puzzle: Puzzle, marks: [Mark], left_out: Mark) -> Bool {
  any dance: Dance {
    dance.size == puzzle.size() and marks.all(mark => mark == left_out or mark.is_true_of(dance))
  }
}

spec fn verdict_on(puzzle: Puzzle, marks: [Mark], memory: Memory) -> Verdict {
  may_hold = any dance: Dance { agrees(puzzle, marks, dance) and memory.is_true_of(dance) }
  may_fail = any dance: Dance {
    agrees(puzzle, marks, dance) and not memory.is_true_of(dance)
  }

  if may_hold == may_fail { :open } else if may_hold { :kept } else { :broken }
}

pub fn review(puzzle: Puzzle, marks: [Mark]) -> Review {
  claim never panics
  claim terminates
  claim result.is_solved == solves(puzzle, marks)
  claim every entry: Entry {
    result.names.has(entry) == (can_stand(puzzle, marks) and follows(puzzle, marks, entry))
  }

  claim every entry: Entry {
    result.dimmed.has(entry)
      == (can_stand(puzzle, marks)
        and entry.suits(puzzle.size())
        and not leaves_open(puzzle, marks, entry)
        and not marks.has(:crossing(entry))
        and not marks.any(mark => mark is :name(written) and written.place == entry.place))
  }

  claim result.clash.is_empty() == can_stand(puzzle, marks)
  claim result.clash.all(mark => marks.has(mark))
  claim result.clash.is_empty() or is_clash(puzzle, result.clash)
  claim result.verdicts.size == puzzle.memories.size
  claim every at, memory in puzzle.memories {
    result.verdicts[at] == verdict_on(puzzle, marks, memory)
  }

  // A name is never pencilled in a place where it stands crossed out.
  claim result.names.all(entry => not marks.has(:crossing(entry)))

  // A player who has made no mistake is never told of one, or shown a wrong name, and the right
  // name is never dimmed.
  claim if agrees(puzzle, marks, puzzle.answer) {
    result.clash.is_empty()
      and not result.verdicts.has(:broken)
      and result.names.all(entry => entry.is_true_of(puzzle.answer))
      and not result.dimmed.any(entry => entry.is_true_of(puzzle.answer))
  }

  possible = given_marks(puzzle.dances, marks)
  if possible.is_empty() {
    verdicts = List.filled(puzzle.memories.size, Verdict.open)
    clash = smallest_clash(puzzle, marks)
    return Review { names: [], dimmed: [], clash, verdicts, is_solved: false }
  }

  Review {
    names: certain_names(possible),
    dimmed: dimmed_names(possible, marks),
    clash: [],
    verdicts: puzzle.memories.map(memory => judge(possible, memory)),
    is_solved: possible.only() == puzzle.answer,
  }
}

// The right answer is always accepted, whether its names were written or pencilled.
pub proof fn accepts_the_answer(puzzle: Puzzle, marks: [Mark]) {
  require marks.all(mark => mark.is_true_of(puzzle.answer))
  claim if review(puzzle, marks) returns found {
    found.is_solved == every entry: Entry {
      if entry.is_true_of(puzzle.answer) { marks.has(:name(entry)) or found.names.has(entry) }
    }
  }

  solved_once_all_follow(puzzle, marks)
}

pub proof fn solved_once_all_follow(puzzle: Puzzle, marks: [Mark]) {
  require marks.all(mark => mark.is_true_of(puzzle.answer))
  claim solves(puzzle, marks) == every entry: Entry {
    if entry.is_true_of(puzzle.answer) { follows(puzzle, marks, entry) }
  }

  if every entry: Entry {
    if entry.is_true_of(puzzle.answer) { follows(puzzle, marks, entry) }
  } {
    prove every dance: Dance {
      if agrees(puzzle, marks, dance) { dance == puzzle.answer }
    } by {
      prove every place: Place { place.in_dance(dance) == place.in_dance(puzzle.answer) } by {
        if place.in_dance(puzzle.answer) is some(dancer) {
          prove follows(puzzle, marks, Entry { place, dancer })
        }
      }

      places_tell_dances_apart(dance, puzzle.answer)
    }
  }
}

spec fn is_fair(verdict: Verdict, memory: Memory, dance: Dance) -> Bool {
  verdict == :open or (verdict == :kept) == memory.is_true_of(dance)
}

fn judge(possible: Possibilities, memory: Memory) -> Verdict {
  proved require possible.has_no_dead_ends()
  claim every dance: Dance {
    if possible.includes(dance) { is_fair(result, memory, dance) }
  }

  claim if result == :open {
    (any dance: Dance { possible.includes(dance) and memory.is_true_of(dance) })
      and any dance: Dance { possible.includes(dance) and not memory.is_true_of(dance) }
  }

  if is_implied(possible, memory) { return :kept }
  if given_memories(possible, [memory]).is_empty() { :broken } else { :open }
}

spec fn is_dimmed(possible: Possibilities, marks: [Mark], entry: Entry) -> Bool {
  entry.suits(possible.size)
    and not is_possible(possible, entry)
    and not marks.has(:crossing(entry))
    and not marks.any(mark => mark is :name(written) and written.place == entry.place)
}

fn dimmed_names(possible: Possibilities, marks: [Mark]) -> List<Entry> {
  proved require possible.has_no_dead_ends()
  claim every entry: Entry { result.has(entry) == is_dimmed(possible, marks, entry) }

  var dimmed = List<Entry>()
  places = fillable_places(possible.size)
  for at, place in places {
    invariant every entry: Entry {
      dimmed.has(entry) == (places[..at].has(entry.place) and is_dimmed(possible, marks, entry))
    }

    dimmed.append(place.entries_for(dimmed_in(possible, marks, place)))
  }

  dimmed
}

fn dimmed_in(possible: Possibilities, marks: [Mark], place: Place) -> List<Dancer> {
  proved require possible.has_no_dead_ends() and place.is_fillable(possible.size)
  claim every dancer: Dancer {
    result.has(dancer) == is_dimmed(possible, marks, Entry { place, dancer })
  }

  if marks.any(mark => mark is :name(written) and written.place == place) { return [] }

  open = possible_names(possible, place)
  cast(possible.size).filter(dancer => {
    dancer != anchor and not open.has(dancer) and not marks.has(:crossing(Entry { place, dancer }))
  })
}

// Lets off each mark in turn if the rest clash without it, so that only the culprits are marked.
// The crossings go first, so none is blamed where a written name would do.
fn smallest_clash(puzzle: Puzzle, marks: [Mark]) -> List<Mark> {
  proved require not can_stand(puzzle, marks)
  claim result.all(mark => marks.has(mark)) and is_clash(puzzle, result)

  var suspects = marks.filter(mark => mark is :crossing(_)) + marks.filter(mark => mark is :name(_))
  var clash = List<Mark>(), left = given_marks(puzzle.dances, [])
  while not left.is_empty() {
    invariant left.has_no_dead_ends()
      and every dance: Dance { left.includes(dance) == agrees(puzzle, clash, dance) }

    // What's left still clashes, and a mark that was needed stays needed as others go.
    invariant not leave_any(left, suspects)
    invariant every needed in clash {
      any dance: Dance {
        agrees(puzzle, suspects, dance)
          and clash.all(mark => mark == needed or mark.is_true_of(dance))
      }
    }

    decreases suspects.size

    at = first_culprit(left, suspects)
    clash.push(suspects[at])
    left = given_marks(left, [suspects[at]])
    suspects.remove_range(0, at + 1)
  }

  clash
}

spec fn leave_any(possible: Possibilities, marks: [Mark]) -> Bool {
  any dance: Dance {
    possible.includes(dance) and marks.all(mark => mark.is_true_of(dance))
  }
}

// The position of the first mark that those after it don't clash without. A sheet can have over
// 200, and trying them one by one took seconds, so this searches by halves.
fn first_culprit(possible: Possibilities, suspects: [Mark]) -> Int {
  proved require leave_any(possible, []) and not leave_any(possible, suspects)
  claim 0 <= result < suspects.size
  claim not leave_any(possible, suspects[result..]) and leave_any(possible, suspects[result + 1..])

  var low = 0, high = suspects.size, left = possible
  while high - low > 1 {
    invariant not leave_any(possible, suspects[low..]) and leave_any(possible, suspects[high..])
    invariant every dance: Dance {
      left.includes(dance)
        == (possible.includes(dance) and suspects[high..].all(mark => mark.is_true_of(dance)))
    }

    middle = (low + high) / 2
    fewer = given_marks(left, suspects[middle..high])
    if fewer.is_empty() { low = middle } else { (high, left) = (middle, fewer) }
  }

  low
}
