// Asking for a hint, and taking it.
import ./game
import ./hint { Hint, next_hint }

pub live hint = game.desk.hint
pub live smaller_step = @hint?.smaller_step(game.puzzle, game.marks, game.desk.aside)

pub fn ask_for_hint() {
  show(next_hint(game.puzzle, game.marks, game.desk.aside, game.current.level.at_once))
}

pub fn ask_for_smaller_step() { show(@smaller_step) }

fn show(hint: Hint?) {
  given = hint else return
  game.change_desk(it => it.show(given))
  game.work_on(given.place())
  game.change_choice(it => it.set(:place(given.place())))
}

pub fn take_hint() {
  game.follow_other_tabs()
  given = @hint else return
  game.change_choice(it => it.set(:nothing))
  game.change_sheet(it => match given {
    :mistake(:name(entry)) => it.rub_out(entry.place)
    :mistake(:crossing(entry)) => it.flip_crossing(entry)
    :deduction(_, entry) => it.write(entry)
    :elimination(found) => it.cross_out(found.place, found.ruled_out)
  })
}
