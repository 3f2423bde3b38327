// Works out which names are certain, and which few memories would make another one so.
import ./dance { Dance }
import ./dancer { Dancer }
import ./memory { Memory }
import ./place { Entry, Place, open_places }
import ./solver { Possibilities }

pub fn given_names(possible: Possibilities, entries: [Entry]) -> Possibilities {
  claim result.size == possible.size
  claim every dance: Dance {
    if possible.includes(dance) and entries.all(entry => entry.is_true_of(dance)) {
      result.includes(dance)
    }
  }

  possible.narrowed(step => entries.all(entry => entry.allows(step)))
}

pub fn given_memories(possible: Possibilities, memories: [Memory]) -> Possibilities {
  claim result.size == possible.size
  claim every dance: Dance {
    if possible.includes(dance) and memories.all(memory => memory.is_true_of(dance)) {
      result.includes(dance)
    }
  }

  possible.narrowed(step => memories.all(memory => memory.allows(step)))
}

// Whether the memory is true of every dance that's left, so that it has no more to tell.
pub fn is_implied(possible: Possibilities, memory: Memory) -> Bool {
  claim every dance: Dance {
    if result and possible.includes(dance) { memory.is_true_of(dance) }
  }

  possible.arrivals.all(steps => steps.all(step => memory.allows(step)))
}

// The names on which every dance that's left agrees.
pub fn certain_names(possible: Possibilities) -> List<Entry> {
  claim every dance: Dance {
    if possible.includes(dance) { result.all(entry => entry.is_true_of(dance)) }
  }

  var entries = List<Entry>()
  for place in open_places(possible.size) {
    if certain_name(possible, place) is some(dancer) { entries.push(Entry { place, dancer }) }
  }

  entries
}

fn certain_name(possible: Possibilities, place: Place) -> Dancer? {
  claim every dance: Dance {
    if result is not none and possible.includes(dance) { place.in_dance(dance) == result }
  }

  steps = try possible.arrivals.get(place.step_index())
  dancer = try place.in_step(try steps.first())
  if steps.all(step => place.in_step(step) == dancer) { dancer } else { none }
}

// Some memories, by their positions in a list, and the new names that they settle together.
pub data Deduction { memories: List<Int>, entries: List<Entry> }

// Some memories, and the dances that they leave.
data Reading { memories: List<Int>, possible: Possibilities }

// Finds the fewest memories that settle a name which isn't yet certain, if `most` are enough.
pub fn next_deduction(possible: Possibilities, memories: [Memory], most: Int) -> Deduction? {
  known = certain_names(possible)
  var readings: List<Reading> = [Reading { memories: [], possible }]
  for _ in 0..most {
    var longer = List<Reading>()
    for reading in readings {
      for at in (reading.memories.last() else -1) + 1..memories.size {
        next = reading.adding(at, memories[at]) else continue
        entries = certain_names(next.possible).filter(entry => not known.has(entry))
        if not entries.is_empty() { return Deduction { memories: next.memories, entries } }
        longer.push(next)
      }
    }

    readings = longer
  }

  none
}

// It's none if the memory would add nothing.
fn Reading.adding(self, at: Int, memory: Memory) -> Reading? {
  if is_implied(@possible, memory) { return none }

  Reading { memories: @memories + [at], possible: @possible.narrowed(step => memory.allows(step)) }
}

// Writes in every name that can be reached by deductions of at most `most` memories each.
pub fn after_deductions(
  take possible: Possibilities,
  memories: [Memory],
  most: Int,
) -> Possibilities {
  var left = possible
  while next_deduction(left, memories, most) is some(deduction) {
    left = given_names(left, deduction.entries)
  }

  left
}
