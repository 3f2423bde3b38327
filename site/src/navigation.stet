// Going from one puzzle to another, by the page's controls or by its address.
import ./address
import ./game
import ./puzzle_id { PuzzleId }
import ./saving
import ./setter { Level }

// How the player came to a puzzle. Only a turn moves their bookmark in its level.
pub type Way = turn | back_to_bookmark | link

// The bookmark in this level, while some other puzzle is in play.
pub live way_back: PuzzleId? = if game.progress.bookmark(game.current.level) is some(id)
    and id != game.current {
  id
} else {
  none
}

// A level that has no bookmark yet starts at its first puzzle.
pub fn go_to_bookmark_in(level: Level) {
  go_to(game.progress.bookmark(level) else PuzzleId { level }, :back_to_bookmark)
}

pub action go_to(id: PuzzleId, way: Way) {
  restart if running

  // A large puzzle takes a moment to compose, so the page is given time to say so.
  await sleep(50ms)
  game.follow_other_tabs()
  match way {
    :turn => saving.visit(id)
    :back_to_bookmark => saving.stay_at(id)
    :link => {}
  }

  if id != game.current { game.begin(id) }
}

task show_address {
  restart on game.current

  address.show(game.current)
}

// Back and Forward can change the address without loading the page again.
task follow_address {
  restart on address.linked

  if address.linked is some(id) and id != game.current { go_to(id, :link) }
}
