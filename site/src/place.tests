import ./helpers { dance }

test "the places spell out each arrival and each ring, apart from the mayor" {
  names = open_places(6).filter_map(place => place.in_dance(dance("mfbnlp", "nfl")))
  expect names.map(dancer => dancer.initial()).join("") == "bp" + "nbnp" + "ffbnp" + "lfbnlp"
}

test "a place beyond the dance has nobody in it" {
  for place in [Place.seat(7, 1), :seat(4, 4), :seat(4, -1), :arrival(7)] {
    expect place.in_dance(dance("mfbnlp", "nfl")) is none
  }
}

test "no name is right in a place before the opening, or in the mayor's own" {
  for place in [
    Place.seat(2, 1), :seat(Int.min_value(), 1), :arrival(3), :arrival(0), :seat(4, 0),
  ] {
    expect place.in_dance(dance("mfbnlp", "nfl")) is none
  }
}
