// A whole dance, from the opening ring to the last.
import ./dancer { CastSize, Dancer, opening_size }
import ./ring { Ring, Step }

pub type Dance { pub readonly size: CastSize, pub readonly steps: List<Step> }
  // There's a step for each newcomer, and it starts from the ring that the last one left.
  claim @steps.size == @size - opening_size
  claim every at, step in @steps { step.after.size() == opening_size + at + 1 }
  claim every at in 1..@steps.size { @steps[at].before == @steps[at - 1].after }
  claim every step in @steps { step.after.dancers.all(dancer => dancer.is_in_cast(@size)) }

spec fn are_a_dance(size: CastSize, steps: [Step]) -> Bool {
  steps.size == size - opening_size and every at, step in steps {
    step.after.size() == opening_size + at + 1
      and (at == 0 or step.before == steps[at - 1].after)
      and step.after.dancers.all(dancer => dancer.is_in_cast(size))
  }
}

pub proof fn make_a_dance(size: CastSize, steps: [Step]) {
  require are_a_dance(size, steps)
  claim any dance: Dance { dance.size == size and dance.steps == steps }

  dance = Dance { size, steps }
  prove dance.size == size and dance.steps == steps
}

// Returns none unless the steps make up a whole dance.
pub fn Dance.of(steps: [Step]) -> Dance? {
  claim if result is some(dance) { dance.steps == steps }
  claim every dance: Dance {
    if dance.steps == steps { result == dance }
  }

  size = try CastSize.of(opening_size + steps.size)
  for at, step in steps {
    if step.after.size() != opening_size + at + 1 { return none }
    if at > 0 and step.before != steps[at - 1].after { return none }
    if not step.after.dancers.all(dancer => dancer.is_in_cast(size)) { return none }
  }

  Dance { size, steps }
}

// The dance that ends in the ring `last`, and whose newcomers came in the order of `arrivals`.
pub fn Dance.ending_in(last: Ring, arrivals: [Dancer]) -> Dance? {
  var steps = List<Step>(), ring = copy last
  for newcomer in reverse arrivals {
    seat = try ring.dancers.find(newcomer)
    if seat == 0 { return none }
    step = Step(ring, seat)
    ring = step.before
    steps.insert(0, step)
  }

  Dance.of(steps)
}

pub fn Dance.opening(self) -> Ring { @steps[0].before }

pub fn Dance.rings(self) -> List<Ring> {
  claim result.size == @size - opening_size + 1
  claim every at, ring in result {
    ring.size() == opening_size + at and ring.dancers == @ring_of(ring.size())
  }

  [@opening()] + @steps.map(step => step.after)
}

// The dancers, clockwise from the anchor, when there were `size` of them.
pub spec fn Dance.ring_of(self, size: Int) -> [Dancer] {
  if not (opening_size <= size <= @size) { return [] }
  if size == opening_size {
    @steps[0].before.dancers
  } else {
    @steps[size - opening_size - 1].after.dancers
  }
}

// Whether it was this dancer's arrival that made the ring this size.
pub spec fn Dance.arrives_as(self, dancer: Dancer, size: Int) -> Bool {
  size > opening_size and @ring_of(size).has(dancer) and not @ring_of(size - 1).has(dancer)
}
