// Puts memories and places into words.
import ./dance { Dance }
import ./dancer { Dancer, opening_size }
import ./memory { Recollection }
import ./place { Place }
import ./shown_place { ShownCrossing, ShownPlace }

// A sentence comes in pieces, so that the page can stress some and color others.
pub type Piece = words(Text) | stressed(Text) | person(Dancer)

pub fn sentence(recalls: Recollection) -> List<Piece> {
  var pieces = List<Piece>()
  for at, part in marked_up(recalls).split('*').list() {
    pieces.push(if at % 2 == 0 { :words(part) } else { marked_piece(part) })
  }

  pieces
}

fn marked_piece(word: Str) -> Piece {
  if Dancer.from_name(word) is some(dancer) { :person(dancer) } else { :stressed(word) }
}

// A word between stars is stressed, unless it's a trade, which stands for "the baker" or the like.
fn marked_up(recalls: Recollection) -> Text {
  match recalls {
    :parted(partner, newcomer) => "I held *{partner.name}*’s hand until *{newcomer.name}* arrived."
    :faced(other, size) => "{when(size)}, I stood directly opposite *{other.name}*."
    :held(other, size) => "{when(size)}, I was hand in hand with *{other.name}*."
    :held_by(hand, other, size) => "{when(size)}, *{other.name}* held my *{hand.name}* hand."
    :never_held(other) => "I *never* held *{other.name}*’s hand."
    :arrived_by(hand, other) => "As I stepped in, I gave my *{hand.name}* hand to *{other.name}*."
    :arrived_facing(other) => "I stepped in directly opposite *{other.name}*."
    :arrived_after(other) => "When I stepped in, *{other.name}* was already dancing."
    :arrived_as(size) => "When I stepped in, that made *{in_words(size)}* of us."
    :opened => "I was one of the *three* who opened the dance."
  }
}

fn when(size: Int) -> Text { "When there were *{in_words(size)}* of us" }

const numbers: List<Text> = ["no", "one", "two", "three", "four", "five", "six", "seven", "eight"]

pub fn in_words(number: Int) -> Text { numbers[number] }

// Places in a ring are counted clockwise, and the mayor's is the first.
pub fn place_name(place: Place) -> Text {
  match place {
    :seat(size, seat) => "Ring of {size}, place {seat + 1}"
    :arrival(size) => "Arrived {size}th"
  }
}

// What a screen reader says of a place.
pub fn place_label(shown: ShownPlace) -> Text {
  ShownPlace { place, dancer, look, crossings } = shown
  var label = "{place_name(place)}: {dancer?.given_name else "empty"}"
  if dancer is not none and look is :pencilled | :clashing { label.add(", {look.name}") }
  if not crossings.is_empty() {
    label.add(". Crossed out: {crossings.map(crossing => crossing_label(crossing)).join(", ")}")
  }

  label
}

fn crossing_label(crossing: ShownCrossing) -> Text {
  name = crossing.dancer.given_name
  if crossing.is_clashing { "{name} (clashing)" } else { name }
}

// What happens in the replay as the ring reaches this size.
pub fn caption(dance: Dance, size: Int) -> Text {
  if size == opening_size {
    names = dance.opening().dancers.map(dancer => dancer.given_name)
    return "{names[0]}, {names[1]} and {names[2]} put down their bags and join hands."
  }

  step = dance.steps[size - opening_size - 1]
  (one, other) = (step.after.dancers[step.seat - 1], step.after.dancers[(step.seat + 1) % size])
  "{step.newcomer.full_name()} steps in between {one.given_name} and {other.given_name}."
}
