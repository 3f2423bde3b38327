// What's remembered between visits: each puzzle's sheet, and where the player was on each level.
import json { Json }
import ./setter { Level }
import ./sheet { Sheet }

pub const last_number = 9999

pub type Number = Int where 1 <= it <= last_number

pub data PuzzleId { level: Level, number: Number = 1 }
pub PuzzleId is Json

// This is how a link names a puzzle, as in "sunday-3".
pub fn PuzzleId.text(self) -> Text { "{@level.name}-{@number}" }

pub fn PuzzleId.parse(text: Str) -> PuzzleId? {
  (level, some(number)) = text.cut('-') else return none
  PuzzleId { level: try Level.from_name(level), number: try Number.of(try number.to_int()) }
}

// The puzzle that's `steps` further along the same level, if there is one.
pub fn PuzzleId.plus(self, steps: Int) -> PuzzleId? {
  PuzzleId { level: @level, number: try Number.of(@number + steps) }
}

data Attempt { id: PuzzleId, sheet: Sheet, was_solved: Bool }
Attempt is Json

// The bookmarks are one for each level that's been tried, with the latest last.
pub type Progress { attempts: List<Attempt>, bookmarks: List<PuzzleId> }
pub Progress is Json

pub fn Progress.new() -> Progress { Progress { attempts: [], bookmarks: [] } }

pub fn Progress.latest(self) -> PuzzleId { @bookmarks.last() else PuzzleId { level: :rehearsal } }

pub fn Progress.bookmark(self, level: Level) -> PuzzleId {
  @bookmarks.first_where(id => id.level == level) else PuzzleId { level }
}

pub fn Progress.visit(edit self, id: PuzzleId) {
  @bookmarks.retain(other => other.level != id.level)
  @bookmarks.push(id)
}

pub fn Progress.sheet(self, id: PuzzleId) -> Sheet {
  @attempts.first_where(attempt => attempt.id == id)?.sheet else Sheet()
}

pub fn Progress.was_solved(self, id: PuzzleId) -> Bool {
  @attempts.any(attempt => attempt.id == id and attempt.was_solved)
}

pub fn Progress.solved_count(self, level: Level) -> Int {
  @attempts.count(attempt => attempt.id.level == level and attempt.was_solved)
}

// A puzzle that was once solved still counts after it's been started over.
pub fn Progress.record(edit self, id: PuzzleId, sheet: Sheet, is_solved: Bool) {
  was_solved = is_solved or @was_solved(id)
  @attempts.retain(attempt => attempt.id != id)
  @attempts.push(Attempt { id, sheet, was_solved })
}

test "a link leads back to its puzzle" (id: PuzzleId) { expect PuzzleId.parse(id.text()) == id }

test "a garbled link names no puzzle" {
  for text in ["", "sunday", "sunday-", "sunday-0", "sunday--1", "sunday-10000", "monday-1"] {
    expect PuzzleId.parse(text) is none
  }
}
