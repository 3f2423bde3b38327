// Keeps track of which dances are still possible.
//
// Eight people can dance in 12 million ways, but those are made of only 82,000 different steps. So
// the solver lists the steps for each arrival, and a possible dance is any path through them.
import ./dance { Dance, make_a_dance }
import ./dancer { CastSize, Dancer, anchor, cast, opening_size }
import ./ring { Ring, Step, is_ring, rank_identifies, rank_limit }

part proofs/solver

// The steps are shared, so that narrowing a list of them copies none.
pub type Steps = List<Frozen<Step>>

pub type Possibilities { pub readonly size: CastSize, pub readonly arrivals: List<Steps> }
  claim @arrivals.size == @size - opening_size
  claim every at, steps in @arrivals {
    every step in steps { is_lineup(step.after.dancers, opening_size + at + 1, @size) }
  }

pub spec fn Possibilities.includes(self, dance: Dance) -> Bool {
  dance.size == @size and has_path(@arrivals, dance)
}

pub spec fn Possibilities.leaves_only(self, only: Dance) -> Bool {
  @includes(only) and every dance: Dance {
    if @includes(dance) { dance == only }
  }
}

pub spec fn Possibilities.is_complete(self) -> Bool {
  every dance: Dance {
    if dance.size == @size { @includes(dance) }
  }
}

// Each step that's listed is part of a whole dance. So what's true of all the dances can be read
// off the steps.
pub spec fn Possibilities.has_no_dead_ends(self) -> Bool {
  every at, steps in @arrivals {
    every step in steps {
      any dance: Dance { @includes(dance) and dance.steps[at] == step.value }
    }
  }
}

spec fn has_path(arrivals: [Steps], dance: Dance) -> Bool {
  dance.steps.size == arrivals.size
    and every at, step in dance.steps { arrivals[at].has(Frozen.of(step)) }
}

pub fn Possibilities.all(size: CastSize) -> Possibilities {
  claim result.size == size and result.is_complete()

  arrivals = List.filled_by(size - opening_size, at => steps_into(opening_size + at + 1, size))
  Possibilities { size, arrivals }
}

// Every step that ends in a ring of `size`.
fn steps_into(size: Int, cast_size: CastSize) -> Steps {
  proved require size >= 1
  claim every step: Step {
    if is_lineup(step.after.dancers, size, cast_size) { result.has(Frozen.of(step)) }
  }

  claim result.all(step => is_lineup(step.after.dancers, size, cast_size))

  var steps = Steps()
  endings = lineups(size, cast_size)
  for at, dancers in endings {
    invariant every step: Step {
      if endings[..at].has(step.after.dancers) { steps.has(Frozen.of(step)) }
    }

    steps.append(steps_making(Ring(dancers)))
  }

  steps
}

fn steps_making(ring: Ring) -> Steps {
  claim result.all(step => step.after == ring)
  claim every step: Step {
    if step.after == ring { result.has(Frozen.of(step)) }
  }

  List.filled_by(ring.size() - 1, at => Frozen.of(Step(ring, at + 1)))
}

spec fn is_lineup(dancers: [Dancer], size: Int, cast_size: CastSize) -> Bool {
  is_ring(dancers) and dancers.size == size and dancers.all(dancer => dancer.is_in_cast(cast_size))
}

// Every way to fill a ring of `size`.
fn lineups(size: Int, cast_size: CastSize) -> List<List<Dancer>> {
  proved require size >= 1
  claim result.all(lineup => is_lineup(lineup, size, cast_size))
  claim every lineup: List<Dancer> {
    if is_lineup(lineup, size, cast_size) { result.has(lineup) }
  }

  if size <= 1 { return [[anchor]] }

  shorter = lineups(size - 1, cast_size)
  prove every lineup: List<Dancer> {
    if is_lineup(lineup, size, cast_size) {
      shorter.has(lineup[..size - 1]) and lineup == lineup[..size - 1] + [lineup[size - 1]]
    }
  }

  var found = List<List<Dancer>>()
  for at, lineup in shorter {
    invariant every start in shorter[..at] {
      every next: Dancer {
        if next.is_in_cast(cast_size) and not start.has(next) { found.has(start + [next]) }
      }
    }

    found.append(longer_lineups(lineup, cast_size))
  }

  found
}

fn longer_lineups(lineup: [Dancer], cast_size: CastSize) -> List<List<Dancer>> {
  claim if is_lineup(lineup, lineup.size, cast_size) {
    result.all(longer => is_lineup(longer, lineup.size + 1, cast_size))
  }

  claim every next: Dancer {
    if next.is_in_cast(cast_size) and not lineup.has(next) { result.has(lineup + [next]) }
  }

  cast(cast_size).filter(dancer => not lineup.has(dancer)).map(dancer => lineup + [dancer])
}

// Keeps the dances whose every step is allowed.
pub fn Possibilities.narrowed(self, allows: pure fn(Step) -> Bool) -> Possibilities {
  claim result.size == @size and result.has_no_dead_ends()
  claim every dance: Dance {
    result.includes(dance) == (@includes(dance) and dance.steps.all(allows))
  }

  var arrivals = @arrivals.map(steps => steps.filter(step => allows(step)))
  prove every at, steps in @arrivals {
    every step in steps {
      if allows(step) { arrivals[at].has(step) }
    }
  }

  drop_dead_ends(edit arrivals)
  left = Possibilities { size: @size, arrivals }
  proof steps_join_up(left)
  left
}

spec fn all_follow(earlier: Steps, later: Steps) -> Bool {
  later.all(step => earlier.any(last => last.after == step.before))
}

spec fn all_lead(earlier: Steps, later: Steps) -> Bool {
  earlier.all(step => later.any(next => next.before == step.after))
}

spec fn all_make(steps: Steps, size: Int) -> Bool { steps.all(step => step.after.size() == size) }

// Drops each step that no earlier step leads to, and then each that no later step follows.
fn drop_dead_ends(edit arrivals: List<Steps>) {
  proved require every at, steps in arrivals { all_make(steps, opening_size + at + 1) }
  claim arrivals.size == old arrivals.size
  claim every dance: Dance {
    if has_path(old arrivals, dance) { has_path(arrivals, dance) }
  }

  claim are_among(arrivals, old arrivals)
  claim every at in 1..arrivals.size {
    all_follow(arrivals[at - 1], arrivals[at]) and all_lead(arrivals[at - 1], arrivals[at])
  }

  for at in 1..arrivals.size {
    invariant are_among(arrivals, old arrivals)

    arrivals[at] = following(arrivals[at - 1], arrivals[at])
  }

  for at in reverse 1..arrivals.size {
    invariant are_among(arrivals, old arrivals)

    // Going backward drops no step that a later one follows, so one pass each way is enough.
    invariant every later in 1..arrivals.size { all_follow(arrivals[later - 1], arrivals[later]) }

    arrivals[at - 1] = leading(arrivals[at - 1], arrivals[at])
  }
}

spec fn are_among(kept: [Steps], arrivals: [Steps]) -> Bool {
  kept.size == arrivals.size
    and every at, steps in kept { steps.all(step => arrivals[at].has(step)) }
}

spec fn are_successive(earlier: Steps, later: Steps) -> Bool {
  earlier.all(last => later.all(next => last.after.size() == next.before.size()))
}

// Those of the `later` steps that follow one of the `earlier`.
fn following(earlier: Steps, later: Steps) -> Steps {
  proved require are_successive(earlier, later)
  claim every step in later {
    if earlier.any(last => last.after == step.before) { result.has(step) }
  }

  claim result.all(step => later.has(step)) and all_follow(earlier, result)

  proof ranks_tell_steps_apart(earlier, later)
  var is_reached = List.filled(rank_limit, false)
  for step in earlier { is_reached[step.after.rank] = true }

  later.filter(step => is_reached[step.before.rank])
}

// Those of the `earlier` steps that lead to one of the `later`.
fn leading(earlier: Steps, later: Steps) -> Steps {
  proved require are_successive(earlier, later)
  claim every step in earlier {
    if later.any(next => next.before == step.after) { result.has(step) }
  }

  claim result.all(step => earlier.has(step)) and all_lead(result, later)
  claim if all_follow(earlier, later) { all_follow(result, later) }

  proof ranks_tell_steps_apart(earlier, later)
  var is_followed = List.filled(rank_limit, false)
  for step in later { is_followed[step.before.rank] = true }

  earlier.filter(step => is_followed[step.after.rank])
}

pub fn Possibilities.is_empty(self) -> Bool {
  claim if result {
    every dance: Dance { not @includes(dance) }
  }

  claim if @has_no_dead_ends() and not result {
    any dance: Dance { @includes(dance) }
  }

  @arrivals.any(steps => steps.is_empty())
}

// The one dance that's left, if there's exactly one.
pub fn Possibilities.only(self) -> Dance? {
  claim if result is some(only) {
    every dance: Dance {
      if @includes(dance) { dance == only }
    }
  }

  claim every only: Dance {
    if @has_no_dead_ends() and @leaves_only(only) { result == only }
  }

  if @arrivals.any(steps => steps.is_empty() or steps.any(step => step != steps[0])) { return none }
  Dance.of(@arrivals.map(steps => steps[0].value))
}
