// A slow and obvious model of the puzzle, which shares no code with the real rules. A dance is a
// list of rings, and a memory is read as the sentence that it stands for.
import ./dance { Dance }
import ./dancer { Dancer }
import ./mark { Mark }
import ./memory { Memory }
import ./place { Entry }
import ./ring { Hand }

pub type Rings = List<List<Dancer>>

pub fn rings_of(dance: Dance) -> Rings { dance.rings().map(ring => ring.dancers) }

pub fn every_dance(size: Int) -> List<Rings> {
  var dances: List<Rings> = [[[Dancer.mayor]]]
  for _ in 1..size {
    dances = dances.flat_map(rings => continuations(rings, size))
  }

  // The order in which the first three came doesn't count.
  var distinct = Set<Rings>()
  for rings in dances { distinct.add(rings[2..]) }
  distinct.keys()
}

fn continuations(rings: Rings, size: Int) -> List<Rings> {
  last = rings[rings.size - 1]
  var found = List<Rings>()
  for newcomer in Dancer.all[..size] {
    if last.has(newcomer) { continue }
    for gap in 1..=last.size { found.push(rings + [last[..gap] + [newcomer] + last[gap..]]) }
  }

  found
}

// How many places `to` is clockwise from `from`, or none unless both are dancing.
fn distance(ring: [Dancer], from: Dancer, to: Dancer) -> Int? {
  (try ring.find(to) - try ring.find(from)).floor_mod(ring.size)
}

fn holds(ring: [Dancer], from: Dancer, hand: Hand, to: Dancer) -> Bool {
  distance(ring, from, to) == if hand == :left { 1 } else { ring.size - 1 }
}

fn touches(ring: [Dancer], from: Dancer, to: Dancer) -> Bool {
  holds(ring, from, :left, to) or holds(ring, from, :right, to)
}

fn faces(ring: [Dancer], from: Dancer, to: Dancer) -> Bool {
  (distance(ring, from, to) else 0) * 2 == ring.size
}

fn first_ring_with(rings: Rings, dancer: Dancer) -> Int {
  rings.find_where(ring => ring.has(dancer)) else panic("everyone dances in the end")
}

pub fn is_true(memory: Memory, rings: Rings) -> Bool {
  me = memory.speaker
  came = first_ring_with(rings, me)
  match memory.recalls {
    :parted(partner, newcomer) => {
      moment = first_ring_with(rings, newcomer)
      moment > 0
        and touches(rings[moment - 1], me, partner)
        and not touches(rings[moment], me, partner)
    }
    :faced(other, size) => faces(rings[size - 3], me, other)
    :held(other, size) => touches(rings[size - 3], me, other)
    :held_by(hand, other, size) => holds(rings[size - 3], me, hand, other)
    :never_held(other) => not rings.any(ring => touches(ring, me, other))
    :arrived_by(hand, other) => came > 0 and holds(rings[came], me, hand, other)
    :arrived_facing(other) => came > 0 and faces(rings[came], me, other)
    :arrived_after(other) => first_ring_with(rings, other) < came
    :arrived_as(size) => rings[came].size == size
    :opened => came == 0
  }
}

// Every name that a player would write for this dance.
pub fn names_in(rings: Rings) -> List<Entry> {
  var names = List<Entry>()
  for at, ring in rings {
    for seat, dancer in ring {
      if seat > 0 { names.push(Entry { place: :seat(ring.size, seat), dancer }) }
      if at > 0 and not rings[at - 1].has(dancer) {
        names.push(Entry { place: :arrival(ring.size), dancer })
      }
    }
  }

  names
}

// Every name that could be rightly crossed out for this dance.
pub fn absences_in(rings: Rings) -> List<Entry> {
  names_in(rings).flat_map(name => {
    others = rings[rings.size - 1][1..].filter(dancer => dancer != name.dancer)
    others.map(dancer => Entry { place: name.place, dancer })
  })
}

pub fn having(dances: [Rings], marks: [Mark]) -> List<Rings> {
  dances.filter(rings => {
    names = names_in(rings)
    marks.all(mark => match mark {
      :name(entry) => names.has(entry)
      :crossing(entry) => not names.has(entry)
    })
  })
}

pub fn shared_names(dances: [Rings]) -> List<Entry> {
  var names = names_in(dances.first() else return [])
  for rings in dances {
    theirs = names_in(rings)
    names.retain(name => theirs.has(name))
  }

  names
}

pub fn open_names(dances: [Rings]) -> Set<Entry> { Set.of(dances.flat_map(names_in)) }

pub fn dimmed(everything: [Rings], marks: [Mark]) -> List<Entry> {
  open = open_names(having(everything, marks))
  if open.size == 0 { return [] }

  var names = open_names(everything).keys().filter(name => not open.has(name))
  for mark in marks {
    match mark {
      :name(written) => names.retain(name => name.place != written.place)
      :crossing(crossed) => names.retain(name => name != crossed)
    }
  }

  names
}

// The fewest of the memories that settle another name, and of those the ones that come first.
pub fn fewest_that_settle(dances: [Rings], memories: [Memory], most: Int) -> List<Memory>? {
  known = shared_names(dances).size
  for count in 1..=most {
    for chosen in choices(memories, count) {
      left = dances.filter(rings => chosen.all(memory => is_true(memory, rings)))
      if shared_names(left).size > known { return chosen }
    }
  }

  none
}

fn choices(memories: [Memory], count: Int) -> List<List<Memory>> {
  if count == 0 { return [[]] }
  first = memories.first() else return []
  choices(memories[1..], count - 1).map(rest => [first] + rest) + choices(memories[1..], count)
}

// The memory, place and ruled-out names of the smaller step, if there is one.
pub fn smaller_step(dances: [Rings], memories: [Memory]) -> (Memory, Set<Entry>)? {
  open = open_names(dances).keys()
  var steps = List<((Int, Int, Int, Int), Memory, Set<Entry>)>()
  for position, memory in memories {
    left = open_names(dances.filter(rings => is_true(memory, rings)))
    for name in open.filter(other => not left.has(other)) {
      here = open.filter(other => other.place == name.place)
      (size, seat) = match name.place {
        :arrival(size) => (size, 0)
        :seat(size, seat) => (size, seat)
      }

      order = (here.count(other => left.has(other)), position, size, seat)
      steps.push((order, memory, Set.of(here.filter(other => not left.has(other)))))
    }
  }

  (_, memory, names) = try steps.sorted_by(step => step.0).first()
  (memory, names)
}
