// A puzzle, together with the sheet that's being filled in for it.
import ./dance { Dance }
import ./dancer { Dancer }
import ./place { Entry, Place }
import ./puzzle_id { PuzzleId }
import ./sheet { Sheet }

pub type Play { pub readonly id: PuzzleId, pub readonly sheet: Sheet }
  // Every name is one of this puzzle's cast, in one of this puzzle's places.
  claim @sheet.entries.all(entry => entry.suits(@id.level.size))
  claim @sheet.crossings.all(crossing => crossing.suits(@id.level.size))

// Stray marks were dropped as the save was read, but the claims above can't rest on that. Progress
// has no claim about them, since a save that broke it would lose every sheet and star.
pub fn Play.new(id: PuzzleId, saved: Sheet) -> Play {
  claim result.id == id
  claim result.sheet.entries == saved.entries.filter(entry => entry.suits(id.level.size))
  claim result.sheet.crossings == saved.crossings.filter(entry => entry.suits(id.level.size))

  Play { id, sheet: saved.suited_to(id.level.size) }
}

// Ignores a name or a place that this puzzle doesn't have.
pub fn Play.write(edit self, entry: Entry) {
  claim @id == old @id
  claim if entry.suits(@id.level.size) { @sheet.entries.has(entry) } else { @sheet == old @sheet }

  // Its own crossing in this place is lifted, and the others are left.
  claim every other: Entry {
    @sheet.crossings.has(other) == (other != entry and (old @sheet).crossings.has(other))
  }

  // No other name appears, and none is lost unless it was in this place or is this dancer's.
  claim @sheet.entries.all(other => other == entry or (old @sheet).entries.has(other))
  claim every other in (old @sheet).entries {
    other.place == entry.place or other.dancer == entry.dancer or @sheet.entries.has(other)
  }

  // Writing a right name never costs another, so the whole answer can be written down.
  claim every dance: Dance {
    every other in (old @sheet).entries {
      if entry.is_true_of(dance) and other.is_true_of(dance) { @sheet.entries.has(other) }
    }
  }

  if entry.suits(@id.level.size) { @sheet.write(entry) }
}

// Crosses the name out, or lifts its crossing if it has one. It too ignores a stray name or place.
pub fn Play.flip_crossing(edit self, entry: Entry) {
  claim @id == old @id
  claim @sheet.crossings.has(entry)
    == (entry.suits(@id.level.size) and not (old @sheet).crossings.has(entry))

  // The name is rubbed out if it was written there, and no other mark comes or goes.
  claim not @sheet.entries.has(entry)
  claim every other: Entry {
    if other != entry {
      @sheet.entries.has(other) == (old @sheet).entries.has(other)
        and @sheet.crossings.has(other) == (old @sheet).crossings.has(other)
    }
  }

  if @sheet.crossings.has(entry) {
    @sheet.lift(entry)
  } else if entry.suits(@id.level.size) {
    @sheet.cross_out(entry)
  }
}

// Crosses several names out of one place, and lifts none.
pub fn Play.cross_out(edit self, place: Place, dancers: [Dancer]) {
  claim @id == old @id
  claim every entry: Entry {
    is_meant = entry.place == place and dancers.has(entry.dancer) and entry.suits(@id.level.size)
    @sheet.crossings.has(entry) == (is_meant or (old @sheet).crossings.has(entry))
      and @sheet.entries.has(entry) == (not is_meant and (old @sheet).entries.has(entry))
  }

  for dancer in dancers {
    entry = Entry { place, dancer }
    if entry.suits(@id.level.size) { @sheet.cross_out(entry) }
  }
}

pub fn Play.rub_out(edit self, place: Place) {
  claim @id == old @id
  claim @sheet.is_rubbed_out_from(old @sheet, place)

  @sheet.rub_out(place)
}
