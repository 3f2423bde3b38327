// The marks that the player's clicks, drags and keys make. choice.stet says what stays chosen.
import ./choice { Pick }
import ./dancer { Dancer }
import ./game
import ./place { Entry, Place }

pub live can_rub_out = game.choice.place() is some(place) and not game.sheet.is_blank_at(place)

pub fn pick_place(place: Place) {
  game.work_on(place)
  choose(:place(place))
}

pub fn pick_name(dancer: Dancer) {
  if not game.findings.is_solved { choose(:name(dancer)) }
}

fn choose(pick: Pick) {
  if game.change_choice(it => it.choose(pick)) is some(entry) { mark(entry) }
}

pub fn focus_on(place: Place) {
  game.work_on(place)
  game.change_choice(it => it.focus_on(place))
}

// Typing leaves the place picked, so that a slip can be typed over.
pub fn type_name(dancer: Dancer) {
  if game.pick is :place(place) { mark(Entry { place, dancer }) } else { pick_name(dancer) }
}

pub fn drop_name(entry: Entry) {
  mark(entry)
  game.change_choice(it => it.drop_on_place())
}

// The switch is out of sight once the puzzle is solved.
pub fn flip_switch() {
  if not game.findings.is_solved { game.change_choice(it => it.flip_switch()) }
}

fn mark(entry: Entry) {
  game.follow_other_tabs()
  if game.findings.is_solved { return }

  game.work_on(entry.place)
  game.change_sheet(it => if game.is_crossing { it.flip_crossing(entry) } else { it.write(entry) })
}

// A place keeps the focus after its pick has been used up, and is then still the one that's meant.
pub fn rub_out(focused: Place? = none) {
  // The player hasn't seen what a save that was missed has in the place, so it's left alone.
  if game.take_in_other_tabs() { return game.change_choice(it => it.rub_out(none)) }

  place = game.choice.place() else focused else return
  if game.findings.is_solved { return game.change_choice(it => it.focus_on(place)) }

  game.change_choice(it => it.rub_out(place))
  game.change_sheet(it => it.rub_out(place))
}
