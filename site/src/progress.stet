// What's remembered between visits: each puzzle's sheet, and where the player was on each level.
import json { Json }
import ./puzzle_id { PuzzleId }
import ./setter { Level }
import ./sheet { Sheet }

pub data Attempt { id: PuzzleId, sheet: Sheet, was_solved: Bool }
pub Attempt is Json

// A bookmark is where the player has got to in a level. Each has at most one, with the latest last.
pub type Progress { pub readonly attempts: List<Attempt>, pub readonly bookmarks: List<PuzzleId> }
pub Progress is Json

pub fn Progress.new() -> Progress { Progress { attempts: [], bookmarks: [] } }

pub fn Progress.of(take attempts: List<Attempt>, take bookmarks: List<PuzzleId>) -> Progress {
  Progress { attempts, bookmarks }
}

// A stray mark has a dancer or a place that its puzzle doesn't.
pub fn Progress.drop_strays(edit self) {
  for edit attempt in @attempts {
    attempt.sheet = attempt.sheet.suited_to(attempt.id.level.size)
  }
}

pub fn Progress.latest(self) -> PuzzleId { @bookmarks.last() else PuzzleId { level: :rehearsal } }

pub fn Progress.bookmark(self, level: Level) -> PuzzleId? {
  claim if result is some(id) { id.level == level }

  @bookmarks.first_where(id => id.level == level)
}

pub fn Progress.visit(edit self, id: PuzzleId) {
  claim @latest() == id and @bookmark(id.level) == id
  claim every level: Level {
    level == id.level or @bookmark(level) == (old self).bookmark(level)
  }

  claim @attempts == old @attempts

  @bookmarks.retain(other => other.level != id.level)
  @bookmarks.push(id)
}

// Notes that the player is at this puzzle, but didn't turn to it.
pub fn Progress.stay_at(edit self, id: PuzzleId) {
  claim @keeps_bookmarks_of(old self, id)
  claim @attempts == old @attempts

  if (@bookmark(id.level) else id) == id { @visit(id) }
}

// No bookmark has moved, and `id` is one if its level had none. If it's one, it's the latest.
pub spec fn Progress.keeps_bookmarks_of(self, before: Progress, id: PuzzleId) -> Bool {
  @bookmark(id.level) == (before.bookmark(id.level) else id)
    and @latest() == (if @bookmark(id.level) == id { id } else { before.latest() })
    and every level: Level {
      level == id.level or @bookmark(level) == before.bookmark(level)
    }
}

pub fn Progress.sheet(self, id: PuzzleId) -> Sheet {
  @attempts.first_where(attempt => attempt.id == id)?.sheet else Sheet()
}

pub fn Progress.was_solved(self, id: PuzzleId) -> Bool {
  @attempts.any(attempt => attempt.id == id and attempt.was_solved)
}

// Whether the two have the same sheet and star for this puzzle.
pub spec fn Progress.agrees_on(self, id: PuzzleId, other: Progress) -> Bool {
  @sheet(id) == other.sheet(id) and @was_solved(id) == other.was_solved(id)
}

// It's a set, so that a puzzle has one star even in a save that's been altered to list it twice.
pub fn Progress.solved(self, level: Level) -> Set<PuzzleId> {
  claim every id: PuzzleId { result.has(id) == (id.level == level and @was_solved(id)) }

  var ids = Set<PuzzleId>()
  for attempt in @attempts {
    if attempt.id.level == level and attempt.was_solved { ids.add(attempt.id) }
  }

  ids
}

// A puzzle that was once solved still counts after it's been started over.
pub fn Progress.record(edit self, id: PuzzleId, sheet: Sheet, is_solved: Bool) {
  claim @sheet(id) == sheet
  claim @was_solved(id) == (is_solved or old @was_solved(id))

  // Every other sheet and star stays as it was, and so does each bookmark.
  claim every other: PuzzleId {
    if other != id {
      @sheet(other) == (old self).sheet(other)
        and @was_solved(other) == (old self).was_solved(other)
    }
  }

  claim @bookmarks == old @bookmarks

  was_solved = is_solved or @was_solved(id)
  @attempts.retain(attempt => attempt.id != id)
  @attempts.push(Attempt { id, sheet, was_solved })
}

test "a save that lists a puzzle twice gives it one star" {
  attempt = Attempt { id: PuzzleId { level: :market }, sheet: Sheet(), was_solved: true }
  progress = Progress { attempts: [attempt, attempt], bookmarks: [] }
  expect Level.all.map(level => progress.solved(level).size) == [0, 0, 1, 0]
}
