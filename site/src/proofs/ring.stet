part of ring

// The solver tells rings apart by rank alone. If two shared one, it would keep steps that lead
// nowhere.
pub proof fn rank_identifies(one: Ring, other: Ring) {
  require one.size() == other.size() and one.rank == other.rank
  claim one == other

  same_digits(one.dancers, other.dancers)
}

// A rank is a number with a digit for each seat, in a base that's one smaller each time.
spec fn rank_by_digits(dancers: [Dancer]) -> Int {
  if dancers.size <= 1 { return 0 }
  seat = dancers.size - 1
  rank_by_digits(dancers[..seat]) * (Dancer.all.size - seat)
    + unseated_below(dancers[..seat], Int(dancers[seat]))
}

// A dancer's digit counts those who come earlier in the cast, and are still to be seated.
spec fn unseated_below(seated: [Dancer], number: Int) -> Int {
  number - seated.count(dancer => Int(dancer) < number)
}

// How many rings there are of this size.
spec fn ring_count(size: Int) -> Int {
  if size <= 1 { 1 } else { ring_count(size - 1) * (Dancer.all.size - size + 1) }
}

proof fn rank_fits(dancers: [Dancer]) {
  require is_ring(dancers)
  claim 0 <= rank_by_digits(dancers) < ring_count(dancers.size) <= rank_limit

  if dancers.size > 1 {
    seat = dancers.size - 1
    rank_fits(dancers[..seat])
    digit_fits(dancers[..seat], dancers[seat])
  }
}

proof fn same_digits(one: [Dancer], other: [Dancer]) {
  require is_ring(one) and is_ring(other) and one.size == other.size
  require rank_by_digits(one) == rank_by_digits(other)
  claim one == other

  if one.size > 1 {
    seat = one.size - 1
    digit_fits(one[..seat], one[seat])
    digit_fits(other[..seat], other[seat])
    prove rank_by_digits(one[..seat]) == rank_by_digits(other[..seat])
    same_digits(one[..seat], other[..seat])
    (first, second) = (Int(one[seat]), Int(other[seat]))
    digits_grow(one[..seat], min(first, second), max(first, second))
    prove one[seat] == other[seat]
  }
}

proof fn digit_fits(seated: [Dancer], next: Dancer) {
  require is_ring(seated) and not seated.has(next)
  claim 0 <= unseated_below(seated, Int(next)) < Dancer.all.size - seated.size

  digits_grow(seated, 0, Int(next))
  digits_grow(seated, Int(next), Dancer.all.size)
}

proof fn digits_grow(seated: [Dancer], from: Int, to: Int) {
  require is_ring(seated) and 0 <= from <= to <= Dancer.all.size
  claim unseated_below(seated, from) <= unseated_below(seated, to)
  claim if from < to and seated.all(dancer => Int(dancer) != from) {
    unseated_below(seated, from) < unseated_below(seated, to)
  }

  decreases to - from

  if from < to { digits_grow(seated, from + 1, to) }
}
