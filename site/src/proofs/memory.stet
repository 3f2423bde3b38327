part of memory

// Judging a memory step by step gives the same answer as reading its sentence of the whole dance.
pub proof fn means_what_it_says(memory: Memory, dance: Dance) {
  require memory.suits(dance.size)
  claim memory.is_true_of(dance) == happened(memory, dance) by { cases memory.recalls }

  if memory.who_arrives() is some(newcomer) { arrives_once(dance, newcomer) }
  if memory.recalls is :parted(partner, _) {
    prove every step in dance.steps {
      are_parted(step, memory.speaker, partner)
        == (touches(step.after.dancers, step.newcomer, memory.speaker)
          and touches(step.after.dancers, step.newcomer, partner))
    } by {
      parts_both_neighbors(step, memory.speaker, partner)
    }
  }
}

spec fn are_parted(step: Step, one: Dancer, other: Dancer) -> Bool {
  touches(step.before.dancers, one, other) and not touches(step.after.dancers, one, other)
}

// The two who let go of each other are the two who take the newcomer's hands.
proof fn parts_both_neighbors(step: Step, one: Dancer, other: Dancer) {
  require one != other and step.before.size() >= opening_size
  claim are_parted(step, one, other)
    == (touches(step.after.dancers, step.newcomer, one)
      and touches(step.after.dancers, step.newcomer, other))
}

// Each of the cast either opens the dance, or else is the newcomer of just one step.
pub proof fn arrives_once(dance: Dance, dancer: Dancer) {
  require dancer.is_in_cast(dance.size)
  claim dance.opening().has(dancer) != dance.steps.any(step => step.newcomer == dancer)
  claim every later in 0..dance.steps.size {
    every earlier in 0..later {
      dance.steps[earlier].newcomer != dancer or dance.steps[later].newcomer != dancer
    }
  }

  last = dance.steps[dance.steps.size - 1].after
  pigeonhole_in_range(last.dancers, each => Int(each), 0, dance.size)
  prove last.has(dancer)
  prove every at in 0..dance.steps.size {
    dance.steps[at].before.has(dancer)
      == (dance.opening().has(dancer)
        or any earlier in 0..at { dance.steps[earlier].newcomer == dancer })
  } by {
    nobody_leaves(dance, dancer, at)
  }

  prove every step in dance.steps {
    step.after.has(dancer) == (step.before.has(dancer) or step.newcomer == dancer)
      and not step.before.has(step.newcomer)
  }
}

proof fn nobody_leaves(dance: Dance, dancer: Dancer, at: Int) {
  require 0 <= at < dance.steps.size
  claim dance.steps[at].before.has(dancer)
    == (dance.opening().has(dancer)
      or any earlier in 0..at { dance.steps[earlier].newcomer == dancer })

  if at > 0 { nobody_leaves(dance, dancer, at - 1) }
}
