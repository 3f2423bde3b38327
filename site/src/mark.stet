// What a player can say about a place: who was there, or who wasn't.
import ./dance { Dance }
import ./place { Entry }
import ./ring { Step }

pub type Mark = name(Entry) | crossing(Entry)

pub fn as_names(entries: [Entry]) -> List<Mark> { entries.map(entry => Mark.name(entry)) }

pub fn as_crossings(entries: [Entry]) -> List<Mark> { entries.map(entry => Mark.crossing(entry)) }

pub fn Mark.entry(self) -> Entry {
  match self {
    :name(entry) | :crossing(entry) => entry
  }
}

pub fn Mark.is_true_of(self, dance: Dance) -> Bool {
  match self {
    :name(entry) => entry.is_true_of(dance)
    :crossing(entry) => not entry.is_true_of(dance)
  }
}

pub fn Mark.allows(self, step: Step) -> Bool {
  match self {
    :name(entry) => entry.allows(step)
    :crossing(entry) => entry.place.in_step(step) != entry.dancer
  }
}
