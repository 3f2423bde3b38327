// Tests spell a ring by its dancers' initials, as in "mbn".
import random
import ./dance { Dance }
import ./dancer { Dancer }
import ./deduction { given_names, next_deduction }
import ./mark { Mark, as_crossings, as_names }
import ./memory { Memory }
import ./place { Entry }
import ./plain
import ./puzzle { Puzzle }
import ./ring { Ring }
import ./setter { Level, compose }
import ./solver { Possibilities }

pub fn dancers(initials: Str) -> List<Dancer> {
  List.filled_by(initials.size, at => {
    Dancer.all.first_where(dancer => dancer.name[0] == initials[at]) else panic("no such dancer")
  })
}

pub fn spell(ring: Ring) -> Text { ring.dancers.map(dancer => dancer.initial()).join("") }

pub fn dance(last: Str, arrivals: Str) -> Dance {
  Dance.ending_in(Ring(dancers(last)), dancers(arrivals)) else panic("that isn't a dance")
}

pub fn random_dance(size: Int, seed: Int) -> Dance {
  var rng = random.new(seed)
  others = Dancer.all[1..size]
  last = Ring([Dancer.mayor] + rng.sample(others, others.size))
  Dance.ending_in(last, rng.sample(others, size - 3)) else panic("that isn't a dance")
}

pub fn seated(size: Int, seat: Int, dancer: Dancer) -> Entry {
  Entry { place: :seat(size, seat), dancer }
}

pub fn arriving(size: Int, dancer: Dancer) -> Entry { Entry { place: :arrival(size), dancer } }

// Its rings are mbn, mbpn and mfbpn.
pub fn small_puzzle() -> Puzzle {
  memories: List<Memory> = [
    Memory { speaker: :baker, recalls: :parted(:nurse, :painter) },
    Memory { speaker: :baker, recalls: :parted(:mayor, :fisherman) },
    Memory { speaker: :painter, recalls: :arrived_as(4) },
    Memory { speaker: :fisherman, recalls: :arrived_by(:left, :baker) },
  ]
  Puzzle.of(Possibilities.all(5), memories) else panic("that isn't a puzzle")
}

// Writes in every name that hints would reach. It tries every choice of memories, where the setter
// skips most, so keep the two apart.
pub fn after_deductions(
  take possible: Possibilities,
  memories: [Memory],
  most: Int,
) -> Possibilities {
  var left = possible
  while next_deduction(left, memories, most) is some(deduction) {
    left = given_names(left, deduction.entries)
  }

  left
}

// A puzzle that the plain model can manage, some right marks, and some memories that are set aside.
pub data Position { level: Level, puzzle: Puzzle, marks: List<Mark>, aside: List<Memory> }

pub fn random_position(number: Int, seed: Int) -> Position {
  var rng = random.new(seed)
  level = if rng.below(4) == 0 { Level.sunday } else { Level.rehearsal }
  puzzle = compose(level, number)
  answer = plain.rings_of(puzzle.answer)
  (written, crossed_out, count) = (rng.below(4), rng.below(16), rng.below(puzzle.memories.size + 1))
  marks = as_names(rng.sample(plain.names_in(answer), written))
    + as_crossings(rng.sample(plain.absences_in(answer), crossed_out))
  Position { level, marks, aside: rng.sample(puzzle.memories, count), puzzle }
}
