// The puzzle that's being played, and what the player has done to it.
import ./dancer { Dancer }
import ./place { Entry, Mark, Place, name_at }
import ./review { review }
import ./setter { compose }
import ./sheet { Sheet }

// A name is written by picking it and its place, in either order. This is whichever came first.
pub type Pick = nothing | place(Place) | name(Dancer)

pub var pick = Pick.nothing
var sheet = Sheet()

pub live puzzle = Frozen.of(compose(:rehearsal, 1))
pub live findings = review(@puzzle, @sheet.entries)
pub live can_rub_out = @pick is :place(place) and name_at(@sheet.entries, place) is not none

pub fn name_in(place: Place) -> Dancer? { name_at(@sheet.entries + @findings.names, place) }

pub fn mark_of(place: Place) -> Mark {
  if name_at(@findings.clash, place) is not none { return :clashing }
  if name_at(@sheet.entries, place) is not none { return :written }
  if name_at(@findings.names, place) is not none { :pencilled } else { :blank }
}

pub fn pick_place(place: Place) {
  if @pick is :name(dancer) {
    write(Entry { place, dancer })
    drop_pick()
  } else {
    @pick = :place(place)
  }
}

pub fn pick_name(dancer: Dancer) {
  if @pick is :place(place) {
    write(Entry { place, dancer })
    drop_pick()
  } else {
    @pick = if @pick == :name(dancer) { :nothing } else { :name(dancer) }
  }
}

pub fn drop_pick() { @pick = :nothing }

pub fn write(entry: Entry) { @sheet.write(entry) }

pub fn rub_out() {
  if @pick is :place(place) { @sheet.rub_out(place) }
}
