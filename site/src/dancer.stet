// The people of the square.

// A dancer is known by a trade, and has a given name with the same initial. So a memory of "the
// baker" is easy to match with the "Berta" who's written in a ring.
pub table Dancer | given_name: Str {
  mayor          | "Montse"
  baker          | "Berta"
  nurse          | "Núria"
  painter        | "Pau"
  fisherman      | "Ferran"
  librarian      | "Laia"
  tailor         | "Toni"
  gardener       | "Gemma"
}

// She stands at the top of every ring, so a ring that's merely turned is never another answer.
pub const anchor = Dancer.mayor

// Every dance is opened by this many people.
pub const opening_size = 3

// How many people are dancing by the end.
pub type CastSize = Int where opening_size < it <= 8

pub fn Dancer.is_in_cast(self, size: Int) -> Bool { Int(self) < size }

pub fn cast(size: CastSize) -> List<Dancer> {
  claim every dancer: Dancer { result.has(dancer) == dancer.is_in_cast(size) }

  Dancer.all.filter(dancer => dancer.is_in_cast(size))
}

pub fn Dancer.initial(self) -> Text { @name.first_bytes(1) }

pub fn Dancer.full_name(self) -> Text { "{@given_name} the {@name}" }

test "each dancer has an initial of their own, which their name and trade share" {
  expect Set.of(Dancer.all.map(dancer => dancer.initial())).size == Dancer.all.size
  for dancer in Dancer.all {
    expect dancer.given_name.lower_ascii().starts_with(dancer.initial())
  }
}
