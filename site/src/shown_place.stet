// What a seat or an arrival shows, from the player's marks and what follows from them.
import ./dancer { Dancer }
import ./place { Place, name_at }
import ./review { Review }
import ./sheet { Sheet }

// A pencilled name wasn't written, but follows from the player's marks.
pub type Look = blank | written | pencilled | clashing

pub data ShownCrossing { key dancer: Dancer, is_clashing: Bool }

pub data ShownPlace { place: Place, dancer: Dancer?, look: Look, crossings: List<ShownCrossing> }

pub fn ShownPlace.of(place: Place, sheet: Sheet, findings: Review) -> ShownPlace {
  ShownPlace {
    place,
    dancer: name_in(place, sheet, findings),
    look: look_of(place, sheet, findings),
    crossings: crossings_in(place, sheet, findings),
  }
}

pub fn name_in(place: Place, sheet: Sheet, findings: Review) -> Dancer? {
  name_at(sheet.entries + findings.names, place)
}

fn look_of(place: Place, sheet: Sheet, findings: Review) -> Look {
  if findings.clash.any(mark => mark.entry().place == place) { return :clashing }
  if name_at(sheet.entries, place) is not none { return :written }
  if name_at(findings.names, place) is not none { :pencilled } else { :blank }
}

// They're in the order of the cast, so that an initial is easy to find.
fn crossings_in(place: Place, sheet: Sheet, findings: Review) -> List<ShownCrossing> {
  here = sheet.crossings.filter(entry => entry.place == place).sorted_by(entry => Int(entry.dancer))
  here.map(entry => ShownCrossing {
    dancer: entry.dancer,
    is_clashing: findings.clash.has(:crossing(entry)),
  })
}
