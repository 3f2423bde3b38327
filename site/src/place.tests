import ./helpers { dance }
import ./plain

test "the places spell out each arrival and each ring, apart from the mayor" {
  names = fillable_places(6).filter_map(place => place.in_dance(dance("mfbnlp", "nfl")))
  expect names.map(dancer => dancer.initial()).join("") == "bp" + "nbnp" + "ffbnp" + "lfbnlp"
}

test "a place beyond the dance has nobody in it" {
  for place in [Place.seat(7, 1), :seat(4, 4), :seat(4, -1), :arrival(7)] {
    expect place.in_dance(dance("mfbnlp", "nfl")) is none
  }
}

test "no name is right in a place before the opening, or in the mayor's own" {
  for place in [
    Place.seat(2, 1), :seat(Int.min_value(), 1), :arrival(3), :arrival(0), :seat(4, 0),
  ] {
    expect place.in_dance(dance("mfbnlp", "nfl")) is none
  }
}

// The claims on Play share `suits` with its code, so this is what says that it's strict enough.
test "a name suits a puzzle exactly when it's right in some dance" {
  for cast_size in [5, 6] {
    possible = Set.of(plain.every_dance(cast_size).flat_map(plain.names_in))
    for size in -1..=9 {
      for place in List.filled_by(11, at => Place.seat(size, at - 1)) + [Place.arrival(size)] {
        for dancer in Dancer.all {
          entry = Entry { place, dancer }
          expect entry.suits(cast_size) == possible.has(entry)
        }
      }
    }
  }
}
