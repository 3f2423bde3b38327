// The setter's quick way to find how far a player can get with some memories.
//
// Most choices of two or three memories settle nothing, and the solver is slow to say so. A rival
// is a wrong dance that fits many of the memories. No choice of those can settle a place where it
// has the wrong name, so a few dozen rivals answer for thousands of choices.
import ./dance { Dance }
import ./dancer { CastSize }
import ./deduction {
  Deduction, certain_names, given_memories, given_names, is_implied, is_within_reach,
}
import ./memory { Memory }
import ./place { Place, fillable_places, name_at }
import ./ring { Step }
import ./solver { Possibilities }

// A bit for each of a puzzle's fillable places. The largest has 32.
type Places = u32

data Rival { dance: Dance, wrong_in: Places }

// A rival's wrong places, and whether it fits each of the memories that are being chosen from.
data Doubt { places: Places, fits: List<Bool> }

// The rivals that have been met so far. The memories that it's given have to be true of `answer`.
pub type Rivals { answer: Dance, met: List<Rival> }

pub fn Rivals.new(answer: Dance) -> Rivals { Rivals { answer, met: [] } }

// Writes in every name that can be reached by deductions of at most `most` memories each.
pub fn Rivals.deduce(
  edit self,
  take possible: Possibilities,
  memories: [Memory],
  most: Int,
) -> Possibilities {
  claim result.size == possible.size
  claim if is_within_reach(possible, memories, most) { is_within_reach(result, memories, most) }

  var left = possible
  while @next_deduction(left, memories, most) is some(deduction) {
    invariant if is_within_reach(old possible, memories, most) {
      is_within_reach(left, memories, most)
    }

    left = given_names(left, deduction.entries)
  }

  left
}

// The rivals only say which choices to skip. Each name that's found comes from the solver.
fn Rivals.next_deduction(
  edit self,
  possible: Possibilities,
  memories: [Memory],
  most: Int,
) -> Deduction? {
  claim if result is some(found) {
    found.memories.size <= most
      and found.memories.all(memory => memories.has(memory))
      and every dance: Dance {
        if possible.includes(dance) and found.memories.all(memory => memory.is_true_of(dance)) {
          found.entries.all(entry => entry.is_true_of(dance))
        }
      }
  }

  known = certain_names(possible)
  empty = places_where(@answer.size, place => name_at(known, place) is none)
  telling = memories.filter(memory => not is_implied(possible, memory))

  // A rival that's wrong about a name that's known has been ruled out.
  var doubts =
    @met.filter(rival => (rival.wrong_in & ~empty) == 0).map(rival => rival.doubt(telling))

  for size in 1..=most {
    for choice in choices(telling.size, size) {
      var doubted: Places = 0
      for doubt in doubts {
        if choice.all(at => doubt.fits[at]) { doubted |= doubt.places }
      }

      if doubted == empty { continue }

      chosen = choice.map(at => telling[at])
      left = given_memories(possible, chosen)
      entries = certain_names(left).filter(entry => not known.has(entry))
      if not entries.is_empty() { return Deduction { memories: chosen, entries } }

      // These settle nothing after all, so there are rivals that would have said so.
      for at, place in fillable_places(@answer.size) {
        if (empty & ~doubted & (u32(1) << at)) == 0 { continue }

        rival = find_rival(left, @answer, place, telling)
        doubted |= rival.wrong_in
        doubts.push(rival.doubt(telling))
        @met.push(rival)
      }
    }
  }

  none
}

fn Rival.doubt(self, memories: [Memory]) -> Doubt {
  Doubt { places: @wrong_in, fits: memories.map(memory => memory.is_true_of(@dance)) }
}

// A possible dance that's wrong in this unsettled place, and fits as many memories as it still can.
fn find_rival(possible: Possibilities, answer: Dance, place: Place, memories: [Memory]) -> Rival {
  right = place.in_dance(answer)
  var left = possible.narrowed(step => place.in_step(step) != right)
  for memory in reverse memories {
    fewer = given_memories(left, [memory])
    if not fewer.is_empty() { left = fewer }
  }

  dance = first_dance(left) else panic("the place was settled")
  Rival {
    wrong_in: places_where(answer.size, other => other.in_dance(dance) != other.in_dance(answer)),
    dance,
  }
}

// Any step that follows on will do, since a narrowing leaves no dead ends.
fn first_dance(possible: Possibilities) -> Dance? {
  var steps = List<Step>()
  for options in possible.arrivals {
    next = try options.first_where(step => steps.is_empty() or steps.last()?.after == step.before)
    steps.push(next.value)
  }

  Dance.of(steps)
}

fn places_where(cast_size: CastSize, is_wanted: fn(Place) -> Bool) -> Places {
  var places: Places = 0
  for at, place in fillable_places(cast_size) {
    if is_wanted(place) { places |= u32(1) << at }
  }

  places
}

// Every way to choose `size` of the numbers below `count`.
fn choices(count: Int, size: Size) -> List<List<Int>> {
  claim result.all(choice => choice.size == size)

  if size == 0 { return [[]] }

  var found = List<List<Int>>()
  for start in choices(count, size - 1) {
    for next in (start.last() else -1) + 1..count { found.push(start + [next]) }
  }

  found
}
