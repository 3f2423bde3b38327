// Why next_deduction misses nothing. For any choice of memories that settles a name, each round has
// a reading that's on the way to it, having skipped only memories that it already implied.
part of deduction

// A reading has `size` of the memories, and just the `possible` dances that those are true of.
spec fn Reading.is_exact(self, possible: Possibilities, memories: [Memory], size: Int) -> Bool {
  @memories.size == size
    and 0 <= @next <= memories.size
    and @memories.all(memory => memories.has(memory))
    and every dance: Dance {
      @possible.includes(dance)
        == (possible.includes(dance) and @memories.all(memory => memory.is_true_of(dance)))
    }
}

// It hasn't settled a name, or taken a memory twice.
spec fn Reading.is_fruitless(self, possible: Possibilities) -> Bool {
  @possible.has_no_dead_ends() and @memories.all_distinct(memory => memory) and every entry: Entry {
    if is_certain(@possible, entry) { is_certain(possible, entry) }
  }
}

spec fn are_fruitless(readings: [Reading], possible: Possibilities) -> Bool {
  readings.all(reading => reading.is_fruitless(possible))
}

// It has taken only chosen memories, and implies each chosen one of those that it has `passed`.
spec fn Reading.keeps_to(self, chosen: [Memory], passed: [Memory]) -> Bool {
  @memories.all(memory => chosen.has(memory)) and every memory in passed {
    if chosen.has(memory) { implies(@possible, memory) }
  }
}

spec fn lead_to(readings: [Reading], chosen: [Memory], memories: [Memory]) -> Bool {
  any reading in readings {
    0 <= reading.next <= memories.size and reading.keeps_to(chosen, memories[..reading.next])
  }
}

spec fn miss_nothing(readings: [Reading], possible: Possibilities, memories: [Memory]) -> Bool {
  every chosen: List<Memory> {
    if chosen.all(memory => memories.has(memory)) and settle_more(possible, chosen) {
      lead_to(readings, chosen, memories)
    }
  }
}

// The longer readings lead to every choice that the shorter ones did, if it settles a name.
spec fn carry_on(
  longer: [Reading],
  shorter: [Reading],
  possible: Possibilities,
  memories: [Memory],
) -> Bool {
  every chosen: List<Memory> {
    if chosen.all(memory => memories.has(memory))
        and settle_more(possible, chosen)
        and lead_to(shorter, chosen, memories) {
      lead_to(longer, chosen, memories)
    }
  }
}

// A choice that this reading led to has been handed on, or else needs no memory before `at`.
spec fn Reading.is_tried_up_to(self, at: Int, longer: [Reading], memories: [Memory]) -> Bool {
  0 <= @next <= at <= memories.size and every chosen: List<Memory> {
    if @keeps_to(chosen, memories[..@next]) {
      @keeps_to(chosen, memories[..at]) or lead_to(longer, chosen, memories)
    }
  }
}

proof fn need_more_memories(
  readings: [Reading],
  possible: Possibilities,
  memories: [Memory],
  size: Int,
) {
  require readings.all(reading => reading.is_exact(possible, memories, size))
  require are_fruitless(readings, possible) and miss_nothing(readings, possible, memories)
  claim is_stuck(possible, memories, size)

  prove every chosen: List<Memory> {
    every reading in readings {
      if settle_more(possible, chosen) and reading.memories.all(memory => chosen.has(memory)) {
        chosen.size > size
      }
    }
  } by {
    pigeonhole(reading.memories, memory => memory, chosen)
  }
}

// A fruitless reading can't imply the whole of a choice that settles a name.
proof fn hands_on_every_choice(
  reading: Reading,
  longer: [Reading],
  possible: Possibilities,
  memories: [Memory],
) {
  require reading.is_fruitless(possible) and reading.is_tried_up_to(memories.size, longer, memories)
  require reading.is_exact(possible, memories, reading.memories.size)
  claim carry_on(longer, [reading], possible, memories)

  prove every chosen: List<Memory> {
    if chosen.all(memory => memories.has(memory)) and reading.keeps_to(chosen, memories) {
      not settle_more(possible, chosen)
    }
  } by {
    prove every dance: Dance {
      if reading.possible.includes(dance) { chosen.all(memory => memory.is_true_of(dance)) }
    }
  }
}
