// What the dancers remember, and what each memory means.
import ./dance { Dance }
import ./dancer { Dancer, cast, opening_size }
import ./meaning { happened, touches }
import ./ring { Hand, Ring, Step }

part proofs/memory

// A `size` picks out a moment, by how many people were dancing.
pub type Recollection =
  | parted(partner: Dancer, newcomer: Dancer)
  | faced(other: Dancer, size: Int)
  | held(other: Dancer, size: Int)
  | held_by(hand: Hand, other: Dancer, size: Int)
  | never_held(other: Dancer)
  | arrived_by(hand: Hand, other: Dancer)
  | arrived_facing(other: Dancer)
  | arrived_after(other: Dancer)
  | arrived_as(size: Int)
  | opened

pub data Memory { speaker: Dancer, recalls: Recollection }

// Only a memory of left or right can tell a dance from its mirror image.
pub fn Memory.is_left_or_right(self) -> Bool { @recalls is :held_by(_, _, _) | :arrived_by(_, _) }

// Whether it speaks only of people and moments that a dance of this size has.
pub fn Memory.suits(self, cast_size: Int) -> Bool {
  @speaker.is_in_cast(cast_size) and match @recalls {
    :parted(partner, newcomer) =>
      partner != @speaker and partner.is_in_cast(cast_size) and newcomer.is_in_cast(cast_size)
    :faced(other, size) | :held(other, size) | :held_by(_, other, size) =>
      other.is_in_cast(cast_size) and opening_size <= size <= cast_size
    :never_held(other) | :arrived_by(_, other) | :arrived_facing(other) | :arrived_after(other) =>
      other.is_in_cast(cast_size)
    :arrived_as(size) => opening_size < size <= cast_size
    :opened => true
  }
}

pub fn Memory.is_true_of(self, dance: Dance) -> Bool { dance.steps.all(step => @allows(step)) }

// Each memory can be judged one step at a time, which is what lets the solver be quick.
pub fn Memory.allows(self, step: Step) -> Bool {
  if step.before.size() == opening_size and not @allows_opening(step.before) { return false }
  if step.newcomer == @who_arrives() and not @allows_arrival(step) { return false }

  @allows_ring(step.after)
}

// The dancer whose arrival this is a memory of, if any.
fn Memory.who_arrives(self) -> Dancer? {
  match @recalls {
    :parted(_, newcomer) => newcomer
    :arrived_by(_, _) | :arrived_facing(_) | :arrived_after(_) | :arrived_as(_) => @speaker
    :faced(_, _) | :held(_, _) | :held_by(_, _, _) | :never_held(_) | :opened => none
  }
}

fn Memory.allows_opening(self, ring: Ring) -> Bool {
  if @who_arrives() is some(newcomer) { return not ring.has(newcomer) }
  if @recalls is :opened { return ring.has(@speaker) }

  @allows_ring(ring)
}

fn Memory.allows_arrival(self, step: Step) -> Bool {
  ring = step.after
  match @recalls {
    :parted(partner, newcomer) =>
      ring.joins_hands(newcomer, @speaker) and ring.joins_hands(newcomer, partner)
    :arrived_by(hand, other) => ring.neighbor(@speaker, hand) == other
    :arrived_facing(other) => ring.opposite(@speaker) == other
    :arrived_after(other) => step.before.has(other)
    :arrived_as(size) => ring.size() == size
    else => true
  }
}

fn Memory.allows_ring(self, ring: Ring) -> Bool {
  match @recalls {
    :faced(other, size) => ring.size() != size or ring.opposite(@speaker) == other
    :held(other, size) => ring.size() != size or ring.joins_hands(@speaker, other)
    :held_by(hand, other, size) => ring.size() != size or ring.neighbor(@speaker, hand) == other
    :never_held(other) => not ring.joins_hands(@speaker, other)
    else => true
  }
}

// Everything that a cast of this size might say, whether or not it's so.
pub fn possible_memories(cast_size: Int) -> List<Memory> {
  dancers = cast(cast_size)
  dancers.flat_map(speaker => {
    others = dancers.filter(dancer => dancer != speaker)
    recollections(others).map(recalls => Memory { speaker, recalls })
  })
}

fn recollections(others: [Dancer]) -> List<Recollection> {
  cast_size = others.size + 1
  var found: List<Recollection> = [:opened]
  for size in opening_size + 1..=cast_size { found.push(:arrived_as(size)) }

  for other in others {
    found.extend([:never_held(other), :arrived_facing(other), :arrived_after(other)])
    for hand in Hand.all { found.push(:arrived_by(hand, other)) }
    for newcomer in others {
      if newcomer != other { found.push(:parted(other, newcomer)) }
    }

    for size in opening_size..=cast_size {
      found.extend([:faced(other, size), :held(other, size)])
      for hand in Hand.all { found.push(:held_by(hand, other, size)) }
    }
  }

  found
}
