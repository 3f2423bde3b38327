// Makes up puzzles. It proposes the memories, and `Puzzle.of` decides whether they're fair.
import json { Json }
import random { Rng }
import ./dance { Dance }
import ./dancer { CastSize, anchor, cast, opening_size }
import ./deduction { given_memories, is_implied, is_within_reach, never_sticks }
import ./memory { Memory, Recollection, possible_memories }
import ./puzzle { Puzzle }
import ./ring { Ring }
import ./rivals { Rivals }
import ./solver { Possibilities }

// `at_once` is the most memories that a player ever has to put together to find another name.
pub table Level | title: Str    | size: CastSize | at_once: Int {
  rehearsal     | "Rehearsal"   | 5              | 1
  sunday        | "Sunday"      | 6              | 2
  market        | "Market day"  | 7              | 2
  festa         | "Festa major" | 8              | 3
}

pub Level is Json

// The same level and number always give the same puzzle.
pub fn compose(level: Level, number: Int) -> Puzzle {
  claim result.size() == level.size
  claim never_sticks(level.size, result.memories, level.at_once)

  var rng = random.stream(number, level.size)
  dances = Possibilities.all(level.size)
  answer = random_dance(level.size, edit rng)
  pool = shuffled_memories(answer, edit rng)

  staples = staples_in(pool)
  var rivals = Rivals(answer)
  gathered = gather(dances, staples, pool, level.at_once, edit rivals)
  var memories = without_spares(dances, gathered, staples, level.at_once, edit rivals)
  rng.shuffle(edit memories)
  Puzzle.of(dances, memories) else panic("the memories don't make a fair puzzle")
}

fn random_dance(size: CastSize, edit rng: Rng) -> Dance {
  others = cast(size).filter(dancer => dancer != anchor)
  last = Ring([anchor] + rng.sample(others, others.size))
  arrivals = rng.sample(others, size - opening_size)
  Dance.ending_in(last, arrivals) else panic("any order of arrival makes a dance")
}

// How often each kind of memory is picked. Those that tell a small story come up most.
table weight(recalls: Recollection) -> F64 {
  :parted(_, _)      => 7.0
  :faced(_, _)       => 4.0
  :arrived_by(_, _)  => 2.0
  :held_by(_, _, _)  => 2.0
  :held(_, _)        => 1.5
  :arrived_facing(_) => 1.5
  :never_held(_)     => 1.0
  :arrived_after(_)  => 1.0
  :arrived_as(_)     => 1.0
  :opened            => 1.0
}

// Every true memory, in a random order that favors the weightier kinds.
fn shuffled_memories(dance: Dance, edit rng: Rng) -> List<Memory> {
  var memories = possible_memories(dance.size).filter(memory => memory.is_true_of(dance))
  rng.shuffle(edit memories)
  var piles = Map<Text, List<Memory>>()
  for memory in memories { piles.get_or_insert(memory.recalls.name, []).push(memory) }

  var left = piles.values(), order = List<Memory>()
  while rng.weighted(left.map(pile => weight(pile[0].recalls))) is some(at) {
    order.push(left[at].remove(0))
    if left[at].is_empty() { left.remove(at) }
  }

  order
}

// Every puzzle has two hands that were parted, and two friends who stood opposite each other.
fn staples_in(pool: [Memory]) -> List<Memory> {
  parted = pool.first_where(memory => memory.recalls is :parted(_, _))
  faced = pool.first_where(memory => memory.recalls is :faced(_, _))
  [parted else panic("every newcomer parts two hands"), faced else panic("a ring of four is even")]
}

// Adds memories from the pool until the whole dance can be deduced.
fn gather(
  dances: Possibilities,
  staples: [Memory],
  pool: [Memory],
  at_once: Int,
  edit rivals: Rivals,
) -> List<Memory> {
  proved require dances.is_complete()
  claim never_sticks(dances.size, result, at_once)

  var memories: List<Memory> = staples, known = rivals.deduce(dances, staples, at_once)
  for memory in pool {
    invariant known.size == dances.size and is_within_reach(known, memories, at_once)

    if known.only() is not none { break }
    if memories.has(memory) or is_implied(known, memory) { continue }

    memories.push(memory)
    known = rivals.deduce(known, memories, at_once)
  }

  if known.only() is none { panic("all the true memories together spell out the dance") }
  memories
}

// Drops each memory that the player can do without, unless it's a staple.
fn without_spares(
  dances: Possibilities,
  memories: [Memory],
  staples: [Memory],
  at_once: Int,
  edit rivals: Rivals,
) -> List<Memory> {
  proved require dances.is_complete() and never_sticks(dances.size, memories, at_once)
  claim never_sticks(dances.size, result, at_once)

  var kept: List<Memory> = memories
  for spare in reverse memories {
    fewer = kept.filter(memory => memory != spare)
    if not staples.has(spare) and is_deducible(dances, fewer, at_once, edit rivals) { kept = fewer }
  }

  kept
}

fn is_deducible(
  dances: Possibilities,
  memories: [Memory],
  at_once: Int,
  edit rivals: Rivals,
) -> Bool {
  proved require dances.is_complete()
  claim if result { never_sticks(dances.size, memories, at_once) }

  // The first test only saves time, since it's far quicker than the second.
  given_memories(dances, memories).only() is not none
    and rivals.deduce(dances, memories, at_once).only() is not none
}
