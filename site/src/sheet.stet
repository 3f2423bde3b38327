// The names that the player has written or crossed out, which may well be wrong.
import json { Json }
import ./dance { Dance }
import ./mark { Mark, as_crossings, as_names }
import ./memory { arrives_once }
import ./place { Entry, Place }

// Both lists have the earliest first.
pub type Sheet { pub readonly entries: List<Entry>, pub readonly crossings: List<Entry> = [] }
  // allow(slow-guard): the largest puzzle has only 32 places.
  claim every later in 0..@entries.size {
    every earlier in 0..later { not displaces(@entries[later], @entries[earlier]) }
  }
  // A name is never written in a place where it stands crossed out.
  // allow(slow-guard): each of those places has only seven names to cross out.
  claim every at, crossing in @crossings {
    not @entries.has(crossing) and not @crossings[..at].has(crossing)
  }

// A sheet with no crossings is saved as it was before there were any, so an old save reads as
// whole.
pub Sheet is Json { omits_defaults = true }

// A place holds one name, and a name is only once in each row.
fn displaces(new: Entry, other: Entry) -> Bool {
  new.place == other.place or (new.dancer == other.dancer and new.place.shares_row(other.place))
}

proof fn right_names_stand_together(one: Entry) {
  claim every dance: Dance {
    every other: Entry {
      if one.is_true_of(dance) and other.is_true_of(dance) and one != other {
        not displaces(one, other)
      }
    }
  } by {
    if one.is_true_of(dance) { arrives_once(dance, one.dancer) }
  }
}

pub fn Sheet.new() -> Sheet { Sheet { entries: [] } }

// The names come first, since a hint points out the first mark that's wrong.
pub fn Sheet.marks(self) -> List<Mark> {
  claim every entry: Entry {
    result.has(:name(entry)) == @entries.has(entry)
      and result.has(:crossing(entry)) == @crossings.has(entry)
  }

  as_names(@entries) + as_crossings(@crossings)
}

pub fn Sheet.is_blank_at(self, place: Place) -> Bool {
  not (@entries + @crossings).any(entry => entry.place == place)
}

// If the name is elsewhere in the same row, it moves.
pub fn Sheet.write(edit self, entry: Entry) {
  claim @entries.has(entry)
  claim @crossings == (old @crossings).filter(other => other != entry)
  claim every other in old @entries { displaces(entry, other) or @entries.has(other) }
  claim every other in @entries { other == entry or (old @entries).has(other) }

  // A right name never costs another, so the whole answer can be written down.
  claim every dance: Dance {
    every other in old @entries {
      if entry.is_true_of(dance) and other.is_true_of(dance) { @entries.has(other) }
    }
  }

  proof right_names_stand_together(entry)

  @lift(entry)
  if @entries.has(entry) { return }
  @entries.retain(other => not displaces(entry, other))
  @entries.push(entry)
}

pub fn Sheet.cross_out(edit self, entry: Entry) {
  claim @entries == (old @entries).filter(other => other != entry)
  claim @crossings
    == if (old @crossings).has(entry) { old @crossings } else { old @crossings + [entry] }

  @entries.retain(other => other != entry)
  if not @crossings.has(entry) { @crossings.push(entry) }
}

pub fn Sheet.lift(edit self, crossing: Entry) {
  claim @entries == old @entries
  claim @crossings == (old @crossings).filter(other => other != crossing)

  @crossings.retain(other => other != crossing)
}

pub fn Sheet.rub_out(edit self, place: Place) {
  claim @is_rubbed_out_from(old self, place)

  if @entries.any(entry => entry.place == place) {
    @entries.retain(entry => entry.place != place)
  } else {
    @crossings.retain(crossing => crossing.place != place)
  }
}

// The place has lost its written name or, if it had none, all its crossings. Nothing else has gone.
pub spec fn Sheet.is_rubbed_out_from(self, before: Sheet, place: Place) -> Bool {
  @entries == before.entries.filter(entry => entry.place != place)
    and if before.entries.any(entry => entry.place == place) {
      @crossings == before.crossings
    } else {
      @crossings == before.crossings.filter(crossing => crossing.place != place)
    }
}

pub fn Sheet.suited_to(self, cast_size: Int) -> Sheet {
  Sheet {
    entries: @entries.filter(entry => entry.suits(cast_size)),
    crossings: @crossings.filter(crossing => crossing.suits(cast_size)),
  }
}
