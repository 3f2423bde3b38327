// Works out which names are certain, and which few memories would make another one so.
import ./dance { Dance }
import ./dancer { Dancer }
import ./mark { Mark }
import ./memory { Memory }
import ./place { Entry, Place, fillable_places }
import ./solver { Possibilities }

part proofs/deduction

// This is `given_marks` for names alone, and is kept for speed. The setter calls it after each of
// its deductions, while the page waits, and would do up to 2% more work with marks.
pub fn given_names(possible: Possibilities, entries: [Entry]) -> Possibilities {
  claim result.size == possible.size and result.has_no_dead_ends()
  claim every dance: Dance {
    result.includes(dance)
      == (possible.includes(dance) and entries.all(entry => entry.is_true_of(dance)))
  }

  // No step would object to a place that the dance doesn't have.
  are_on_board = entries.all(entry => entry.place.is_fillable(possible.size))
  possible.narrowed(step => are_on_board and entries.all(entry => entry.allows(step)))
}

pub fn given_marks(possible: Possibilities, marks: [Mark]) -> Possibilities {
  claim result.size == possible.size and result.has_no_dead_ends()
  claim every dance: Dance {
    result.includes(dance)
      == (possible.includes(dance) and marks.all(mark => mark.is_true_of(dance)))
  }

  // In a place that the dance doesn't have, any name is wrong and any crossing is right.
  can_hold =
    marks.all(mark => mark is :crossing(_) or mark.entry().place.is_fillable(possible.size))
  on_board = marks.filter(mark => mark.entry().place.is_fillable(possible.size))
  possible.narrowed(step => can_hold and on_board.all(mark => mark.allows(step)))
}

pub fn given_memories(possible: Possibilities, memories: [Memory]) -> Possibilities {
  claim result.size == possible.size and result.has_no_dead_ends()
  claim every dance: Dance {
    result.includes(dance)
      == (possible.includes(dance) and memories.all(memory => memory.is_true_of(dance)))
  }

  possible.narrowed(step => memories.all(memory => memory.allows(step)))
}

pub spec fn implies(possible: Possibilities, memory: Memory) -> Bool {
  every dance: Dance {
    if possible.includes(dance) { memory.is_true_of(dance) }
  }
}

// Whether the memory is true of every dance that's left, so that it has no more to tell.
pub fn is_implied(possible: Possibilities, memory: Memory) -> Bool {
  claim if result { implies(possible, memory) }
  claim if possible.has_no_dead_ends() and implies(possible, memory) { result }

  possible.arrivals.all(steps => steps.all(step => memory.allows(step)))
}

pub spec fn is_certain(possible: Possibilities, entry: Entry) -> Bool {
  every dance: Dance {
    if possible.includes(dance) { entry.is_true_of(dance) }
  }
}

// The names on which every dance that's left agrees.
pub fn certain_names(possible: Possibilities) -> List<Entry> {
  claim every entry in result { is_certain(possible, entry) }
  claim if possible.has_no_dead_ends() and any dance: Dance { possible.includes(dance) } {
    every entry: Entry {
      if is_certain(possible, entry) { result.has(entry) }
    }
  }

  var entries = List<Entry>()
  places = fillable_places(possible.size)
  for at, place in places {
    invariant if possible.has_no_dead_ends() and any dance: Dance { possible.includes(dance) } {
      every entry: Entry {
        if places[..at].has(entry.place) and is_certain(possible, entry) { entries.has(entry) }
      }
    }

    if certain_name(possible, place) is some(dancer) { entries.push(Entry { place, dancer }) }
  }

  entries
}

fn certain_name(possible: Possibilities, place: Place) -> Dancer? {
  proved require place.is_fillable(possible.size)
  claim if result is some(dancer) { is_certain(possible, Entry { place, dancer }) }
  claim if possible.has_no_dead_ends() and any dance: Dance { possible.includes(dance) } {
    every dancer: Dancer {
      if is_certain(possible, Entry { place, dancer }) { result == dancer }
    }
  }

  steps = try possible.arrivals.get(place.step_index())
  dancer = try place.in_step(try steps.first())
  if steps.all(step => place.in_step(step) == dancer) { dancer } else { none }
}

pub spec fn is_possible(possible: Possibilities, entry: Entry) -> Bool {
  any dance: Dance { possible.includes(dance) and entry.is_true_of(dance) }
}

// Everyone that some dance that's left has in this place.
pub fn possible_names(possible: Possibilities, place: Place) -> List<Dancer> {
  proved require possible.has_no_dead_ends() and place.is_fillable(possible.size)
  claim every dancer: Dancer {
    result.has(dancer) == is_possible(possible, Entry { place, dancer })
  }

  claim result.size == Dancer.all.count(dancer => is_possible(possible, Entry { place, dancer }))

  var is_seen = [false; 8]
  steps = possible.arrivals[place.step_index()]
  for at, step in steps {
    invariant every dancer: Dancer {
      is_seen[Int(dancer)] == steps[..at].any(seen => place.in_step(seen) == dancer)
    }

    if place.in_step(step) is some(dancer) { is_seen[Int(dancer)] = true }
  }

  Dancer.all.filter(dancer => is_seen[Int(dancer)])
}

// Some memories, and the new names that they settle together.
pub data Deduction { memories: List<Memory>, entries: List<Entry> }

// Some memories, and the dances that they leave. Only those from `next` on may still be added.
data Reading { memories: List<Memory>, next: Int, possible: Possibilities }

// Whether these memories, read together, make certain a name that isn't yet.
pub spec fn settle_more(possible: Possibilities, chosen: [Memory]) -> Bool {
  any entry: Entry {
    not is_certain(possible, entry) and every dance: Dance {
      if possible.includes(dance) and chosen.all(memory => memory.is_true_of(dance)) {
        entry.is_true_of(dance)
      }
    }
  }
}

// Whether it would take more than `most` of the memories to settle another name.
pub spec fn is_stuck(possible: Possibilities, memories: [Memory], most: Int) -> Bool {
  every chosen: List<Memory> {
    if chosen.all(memory => memories.has(memory)) and settle_more(possible, chosen) {
      chosen.size > most
    }
  }
}

// Finds the fewest memories that settle a name which isn't yet certain, if `most` are enough.
pub fn next_deduction(possible: Possibilities, memories: [Memory], most: Int) -> Deduction? {
  spec is_in_play = possible.has_no_dead_ends() and any dance: Dance {
    possible.includes(dance) and memories.all(memory => memory.is_true_of(dance))
  }

  claim if is_in_play {
    match result {
      none => is_stuck(possible, memories, most)
      some(deduction) => is_stuck(possible, memories, deduction.memories.size - 1)
        and deduction.entries.all(entry => not is_certain(possible, entry))
    }
  }

  claim if result is some(found) {
    1 <= found.memories.size <= most and not found.entries.is_empty()
  }

  claim if result is some(deduction) {
    deduction.memories.all(memory => memories.has(memory)) and every dance: Dance {
      if possible.includes(dance) and deduction.memories.all(memory => memory.is_true_of(dance)) {
        deduction.entries.all(entry => entry.is_true_of(dance))
      }
    }
  }

  known = certain_names(possible)
  var readings: List<Reading> = [Reading { memories: [], next: 0, possible }]
  for round in 0..most {
    invariant readings.all(reading => reading.is_exact(possible, memories, round))
    invariant if is_in_play {
      are_fruitless(readings, possible) and miss_nothing(readings, possible, memories)
    }

    prove if is_in_play { is_stuck(possible, memories, round) } by {
      need_more_memories(readings, possible, memories, round)
    }

    var longer = List<Reading>()
    for done, reading in readings {
      invariant longer.all(other => other.is_exact(possible, memories, round + 1))
      invariant if is_in_play {
        are_fruitless(longer, possible) and carry_on(longer, readings[..done], possible, memories)
      }

      for at in reading.next..memories.size {
        invariant if is_in_play {
          are_fruitless(longer, possible)
            and carry_on(longer, readings[..done], possible, memories)
            and reading.is_tried_up_to(at, longer, memories)
        }

        if is_implied(reading.possible, memories[at]) { continue }

        more = reading.adding(memories[at], next: at + 1)
        entries = certain_names(more.possible).filter(entry => not known.has(entry))
        if not entries.is_empty() { return Deduction { memories: more.memories, entries } }

        prove if is_in_play { more.is_fruitless(possible) } by {
          prove any dance: Dance { more.possible.includes(dance) }
          prove every entry: Entry {
            if is_certain(more.possible, entry) { known.has(entry) }
          }
        }

        longer.push(more)
      }

      prove if is_in_play { carry_on(longer, [reading], possible, memories) } by {
        hands_on_every_choice(reading, longer, possible, memories)
      }
    }

    readings = longer
  }

  none
}

fn Reading.adding(self, memory: Memory, next: Int) -> Reading {
  claim result.memories == @memories + [memory] and result.next == next
  claim result.possible.has_no_dead_ends()
  claim every dance: Dance {
    result.possible.includes(dance) == (@possible.includes(dance) and memory.is_true_of(dance))
  }

  Reading {
    memories: @memories + [memory],
    next,
    possible: @possible.narrowed(step => memory.allows(step)),
  }
}

// Whoever gets stuck on these memories, by whatever path, has got at least as far as `known`.
pub spec fn is_within_reach(known: Possibilities, memories: [Memory], most: Int) -> Bool {
  every stuck: Possibilities {
    if stuck.size == known.size and is_stuck(stuck, memories, most) {
      every dance: Dance {
        if stuck.includes(dance) { known.includes(dance) }
      }
    }
  }
}

// Whatever a player knows, `most` of these memories settle another name, until one dance is left.
pub spec fn never_sticks(size: Int, memories: [Memory], most: Int) -> Bool {
  every stuck: Possibilities {
    if stuck.size == size and is_stuck(stuck, memories, most) {
      every dance: Dance {
        if stuck.includes(dance) { stuck.leaves_only(dance) }
      }
    }
  }
}
