// The names that the player has written, which may well be wrong.
import json { Json }
import ./dance { Dance }
import ./memory { arrives_once }
import ./place { Entry, Place }

pub type Sheet { pub readonly entries: List<Entry> }
  // allow(slow-guard): the largest puzzle has only 32 places.
  claim every later in 0..@entries.size {
    every earlier in 0..later { not displaces(@entries[later], @entries[earlier]) }
  }

pub Sheet is Json

// A place holds one name, and a name is only once in each row.
fn displaces(new: Entry, other: Entry) -> Bool {
  new.place == other.place or (new.dancer == other.dancer and new.place.shares_row(other.place))
}

proof fn right_names_stand_together(one: Entry) {
  claim every dance: Dance {
    every other: Entry {
      if one.is_true_of(dance) and other.is_true_of(dance) and one != other {
        not displaces(one, other)
      }
    }
  } by {
    if one.is_true_of(dance) { arrives_once(dance, one.dancer) }
  }
}

pub fn Sheet.new() -> Sheet { Sheet { entries: [] } }

// If the name is elsewhere in the same row, it moves.
pub fn Sheet.write(edit self, entry: Entry) {
  claim @entries.has(entry)
  claim every other in old @entries { displaces(entry, other) or @entries.has(other) }
  claim every other in @entries { other == entry or (old @entries).has(other) }

  // A right name never costs another, so the whole answer can be written down.
  claim every dance: Dance {
    every other in old @entries {
      if entry.is_true_of(dance) and other.is_true_of(dance) { @entries.has(other) }
    }
  }

  proof right_names_stand_together(entry)

  if @entries.has(entry) { return }
  @entries.retain(other => not displaces(entry, other))
  @entries.push(entry)
}

pub fn Sheet.rub_out(edit self, place: Place) {
  claim @entries == (old @entries).filter(entry => entry.place != place)

  @entries.retain(entry => entry.place != place)
}

pub fn Sheet.suited_to(self, cast_size: Int) -> Sheet {
  Sheet { entries: @entries.filter(entry => entry.suits(cast_size)) }
}
