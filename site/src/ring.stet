// A ring of dancers at one moment, and the step by which it gains one more.
import ./dancer { Dancer, anchor }
import ./meaning { faces, gives, touches }

part proofs/ring

pub type Hand = left | right

// The dancers are listed clockwise, as seen from above. A position in that list is called a seat.
pub type Ring { pub readonly dancers: List<Dancer>, pub readonly rank: Int }
  claim is_ring(@dancers)
  claim @rank == rank_by_digits(@dancers) and 0 <= @rank < rank_limit

// A ring begins with the anchor, and has nobody in it twice.
pub fn is_ring(dancers: [Dancer]) -> Bool {
  claim result
    == (dancers.first() == anchor and every later in 0..dancers.size {
      every earlier in 0..later { dancers[earlier] != dancers[later] }
    })

  for seat, dancer in dancers {
    if dancers[..seat].has(dancer) { return false }
  }

  dancers.first() == anchor
}

pub fn Ring.new(take dancers: List<Dancer>) -> Ring {
  require is_ring(dancers)

  proof rank_fits(dancers)
  Ring { rank: rank_of(dancers), dancers }
}

// Seven people can follow the anchor in this many orders, so every rank is below it.
pub const rank_limit = 5040

// Numbers the rings of one size, so that the solver can keep a flag for each in a plain list.
fn rank_of(dancers: [Dancer]) -> Int {
  claim result == rank_by_digits(dancers)

  var rank = 0
  for seat in 1..dancers.size {
    seated_earlier = dancers[..seat].count(dancer => Int(dancer) < Int(dancers[seat]))
    rank = rank * (Dancer.all.size - seat) + Int(dancers[seat]) - seated_earlier
  }

  rank
}

pub fn Ring.size(self) -> Size { @dancers.size }

pub fn Ring.has(self, dancer: Dancer) -> Bool { @dancers.has(dancer) }

// Everyone faces the middle, so a dancer's left hand is held by the next one clockwise.
fn seat_beside(seat: Int, hand: Hand, size: Int) -> Int {
  match hand {
    :left => (seat + 1) % size
    :right => (seat + size - 1) % size
  }
}

// Who holds this hand of `dancer`. It's none if `dancer` hasn't arrived.
pub fn Ring.neighbor(self, dancer: Dancer, hand: Hand) -> Dancer? {
  claim every other: Dancer {
    if @size() > 1 { (result == other) == gives(@dancers, dancer, hand, other) }
  }

  seat = try @dancers.find(dancer)
  @dancers[seat_beside(seat, hand, @size())]
}

pub fn Ring.joins_hands(self, one: Dancer, other: Dancer) -> Bool {
  claim if @size() > 1 { result == touches(@dancers, one, other) }

  @neighbor(one, :left) == other or @neighbor(one, :right) == other
}

// Nobody is directly opposite anybody in a ring of an odd size.
pub fn Ring.opposite(self, dancer: Dancer) -> Dancer? {
  claim every other: Dancer { (result == other) == faces(@dancers, dancer, other) }

  if @size() % 2 == 1 { return none }
  seat = try @dancers.find(dancer)
  @dancers[(seat + @size() / 2) % @size()]
}

// One arrival. The newcomer takes `seat` in the ring that follows.
pub type Step {
  pub readonly before: Ring,
  pub readonly after: Ring,
  pub readonly newcomer: Dancer,
  pub readonly seat: Int,
}
  // The new ring is exactly the old one with one person inserted, and nobody else changes order.
  claim 1 <= @seat <= @before.dancers.size
  claim @after.dancers == @before.dancers[..@seat] + [@newcomer] + @before.dancers[@seat..]

// The step that made `after`, if its newcomer is the one at `seat`.
pub fn Step.new(after: Ring, seat: Int) -> Step {
  require 1 <= seat < after.size()
  claim result.after == after and result.seat == seat

  var dancers = after.dancers
  newcomer = dancers.remove(seat)
  Step { before: Ring(dancers), after, newcomer, seat }
}
