// The address always names the puzzle, so that it can be sent to a friend.
import router
import ./puzzle_id { PuzzleId }

pub live linked = PuzzleId.parse(router.query("puzzle") else "")

pub fn show(id: PuzzleId) { router.replace("?puzzle={id.text()}") }
