// The places where a name can be written, and who belongs in each.
import json { Json }
import ./dance { Dance }
import ./dancer { CastSize, Dancer, anchor, opening_size }
import ./ring { Step }

// A place is a seat in the ring of some size, or the arrival that made the ring that size.
pub type Place = seat(size: Int, seat: Int) | arrival(size: Int)
pub Place is Json

pub data Entry { place: Place, dancer: Dancer }
pub Entry is Json

// Whether a puzzle for this many dancers has this place to fill in. The anchor's seats are given.
pub fn Place.is_fillable(self, cast_size: Int) -> Bool {
  match self {
    :seat(size, seat) => opening_size <= size <= cast_size and 1 <= seat < size
    :arrival(size) => opening_size < size <= cast_size
  }
}

// Every place but the anchor's, from the inside out.
pub fn fillable_places(cast_size: CastSize) -> List<Place> {
  claim every place: Place { result.has(place) == place.is_fillable(cast_size) }

  var places = List<Place>()
  for size in opening_size..=cast_size {
    if size > opening_size { places.push(:arrival(size)) }
    for seat in 1..size { places.push(:seat(size, seat)) }
  }

  places
}

pub fn Place.size(self) -> Int {
  match self {
    :seat(size, _) | :arrival(size) => size
  }
}

// The id of the place's element on the page.
pub fn Place.id(self) -> HtmlName {
  match self {
    :seat(size, seat) => "seat-{size}-{seat}"
    :arrival(size) => "arrival-{size}"
  }
}

// A row is a ring, or the order of arrival. Nobody is in the same row twice.
pub fn Place.shares_row(self, other: Place) -> Bool {
  match (self, other) {
    (:seat(size, _), :seat(other_size, _)) => size == other_size
    (:arrival(_), :arrival(_)) => true
    else => false
  }
}

// Which of a dance's steps shows this place. The first step shows the opening ring too.
pub fn Place.step_index(self) -> Int { max(@size(), opening_size + 1) - opening_size - 1 }

// Who's here, according to `step`. It's none if that's a step of some other moment.
pub fn Place.in_step(self, step: Step) -> Dancer? {
  if step.after.size() != max(@size(), opening_size + 1) { return none }

  match self {
    :seat(size, seat) if size == opening_size => step.before.dancers.get(seat)
    :seat(_, seat) => step.after.dancers.get(seat)
    :arrival(_) => step.newcomer
  }
}

// Who belongs here. It's none unless this is one of the places that the player fills in.
pub fn Place.in_dance(self, dance: Dance) -> Dancer? {
  claim (result is not none) == @is_fillable(dance.size)
  claim if result is some(dancer) {
    match self {
      :seat(size, seat) => dance.ring_of(size).get(seat) == dancer
      :arrival(size) => dance.arrives_as(dancer, size)
    }
  }

  if not @is_fillable(dance.size) { return none }
  @in_step(try dance.steps.get(@step_index()))
}

pub fn Place.entries_for(self, dancers: [Dancer]) -> List<Entry> {
  claim every entry: Entry {
    result.has(entry) == (entry.place == self and dancers.has(entry.dancer))
  }

  dancers.map(dancer => Entry { place: self, dancer })
}

pub fn Entry.allows(self, step: Step) -> Bool { (@place.in_step(step) else @dancer) == @dancer }

// Whether this could be written in a puzzle for this many dancers, rightly or wrongly.
pub fn Entry.suits(self, cast_size: Int) -> Bool {
  @place.is_fillable(cast_size) and @dancer.is_in_cast(cast_size) and @dancer != anchor
}

pub fn Entry.is_true_of(self, dance: Dance) -> Bool { @place.in_dance(dance) == @dancer }

pub proof fn right_name_is_never_refused(entry: Entry, dance: Dance) {
  require entry.is_true_of(dance)
  claim entry.suits(dance.size)
}

pub fn name_at(entries: [Entry], place: Place) -> Dancer? {
  entries.first_where(entry => entry.place == place)?.dancer
}

// So a sheet that has the right name in every place fits no other dance.
pub proof fn places_tell_dances_apart(one: Dance, other: Dance) {
  require one.size == other.size
  require every place: Place { place.in_dance(one) == place.in_dance(other) }
  claim one == other

  prove every at, step in one.steps { step == other.steps[at] } by {
    size = step.after.size()
    prove Place.arrival(size).in_dance(one) == step.newcomer
    prove step.newcomer == other.steps[at].newcomer
    prove every seat in 1..size {
      step.after.dancers[seat] == other.steps[at].after.dancers[seat]
    } by {
      prove Place.seat(size, seat).in_dance(one) == step.after.dancers[seat]
    }

    prove step.after == other.steps[at].after
  }
}
