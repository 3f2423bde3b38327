// What each memory's sentence means, in terms of a whole dance's rings. memory.stet judges a memory
// one step at a time, and is proved to agree with this. So keep the two apart, and share no helper.
import ./dance { Dance }
import ./dancer { Dancer, opening_size }
import ./memory { Memory }
import ./ring { Hand }

pub spec fn happened(memory: Memory, dance: Dance) -> Bool {
  me = memory.speaker
  match memory.recalls {
    :parted(partner, newcomer) => any size in opening_size..=dance.size {
      dance.arrives_as(newcomer, size)
        and touches(dance.ring_of(size - 1), me, partner)
        and not touches(dance.ring_of(size), me, partner)
    }
    :faced(other, size) => faces(dance.ring_of(size), me, other)
    :held(other, size) => touches(dance.ring_of(size), me, other)
    :held_by(hand, other, size) => gives(dance.ring_of(size), me, hand, other)
    :never_held(other) => every size in opening_size..=dance.size {
      not touches(dance.ring_of(size), me, other)
    }
    :arrived_by(hand, other) => any size in opening_size..=dance.size {
      dance.arrives_as(me, size) and gives(dance.ring_of(size), me, hand, other)
    }
    :arrived_facing(other) => any size in opening_size..=dance.size {
      dance.arrives_as(me, size) and faces(dance.ring_of(size), me, other)
    }
    :arrived_after(other) => any size in opening_size..=dance.size {
      dance.arrives_as(me, size) and dance.ring_of(size - 1).has(other)
    }
    :arrived_as(size) => dance.arrives_as(me, size)
    :opened => dance.ring_of(opening_size).has(me)
  }
}

// How many places `to` is clockwise from `from`, or 0 unless both are dancing.
spec fn distance(ring: [Dancer], from: Dancer, to: Dancer) -> Int {
  start = ring.find(from) else return 0
  end = ring.find(to) else return 0
  if start <= end { end - start } else { ring.size + end - start }
}

// Everyone faces the middle, so the left hand goes to the next dancer clockwise.
pub spec fn gives(ring: [Dancer], from: Dancer, hand: Hand, to: Dancer) -> Bool {
  match hand {
    :left => distance(ring, from, to) == 1
    :right => distance(ring, to, from) == 1
  }
}

pub spec fn touches(ring: [Dancer], from: Dancer, to: Dancer) -> Bool {
  gives(ring, from, :left, to) or gives(ring, from, :right, to)
}

pub spec fn faces(ring: [Dancer], from: Dancer, to: Dancer) -> Bool {
  ring.size > 0 and distance(ring, from, to) * 2 == ring.size
}
