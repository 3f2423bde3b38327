// What's remembered between visits: each puzzle's sheet, and where the player was on each level.
import json { Json, RawJson }
import ./place { Entry }
import ./puzzle_id { Number, PuzzleId }
import ./setter { Level }
import ./sheet { Sheet }

data Attempt { id: PuzzleId, sheet: Sheet, was_solved: Bool }
Attempt is Json

// A bookmark is where the player has got to in a level. Each has at most one, with the latest last.
pub type Progress { attempts: List<Attempt>, pub readonly bookmarks: List<PuzzleId> }
pub Progress is Json

pub fn Progress.new() -> Progress { Progress { attempts: [], bookmarks: [] } }

// That it decodes isn't enough, since a garbled "number" is skipped, and passes for No. 1.
pub fn Progress.from_text(text: Str) -> Progress? {
  if json.try_decode<Progress>(text) is some(whole) and json.encode(whole) == text { return whole }
  salvaged(text)
}

// What could be read of a save, and whether that's less than all of it.
pub data Reading { progress: Progress, is_damaged: Bool }

// `text` is none if nothing has been saved yet.
pub fn Reading.of(text: Str?) -> Reading {
  saved = text else return Reading { progress: Progress(), is_damaged: false }
  var progress = Progress.from_text(saved) else Progress()
  progress.drop_strays()

  kept = json.encode(progress)
  Reading { progress, is_damaged: kept != saved and not json.equals(kept, saved) }
}

// A name that isn't for its puzzle is damage too, and mustn't be left for the next reading to find.
fn Progress.drop_strays(edit self) {
  for edit attempt in @attempts {
    attempt.sheet = attempt.sheet.suited_to(attempt.id.level.size)
  }
}

// A save's outline, with each item of its lists left to be read by itself.
data LooseProgress is Json { attempts: List<RawJson>, bookmarks: List<RawJson> = [] }
data LooseAttempt is Json { id: WholeId, sheet: LooseSheet, was_solved: Bool }
data LooseSheet is Json { entries: List<RawJson>, crossings: RawJson? }

// Unlike a PuzzleId, this can't be read without its number. A saved type can't give up a default.
data WholeId is Json { level: Level, number: Number }

fn WholeId.puzzle(self) -> PuzzleId { PuzzleId { level: @level, number: @number } }

// A save may have been altered, by hand or by another version of the page. This drops each name,
// crossing, puzzle or bookmark that can't be read, and keeps the rest.
fn salvaged(text: Str) -> Progress? {
  loose = try json.try_decode<LooseProgress>(text)
  attempts = readable<LooseAttempt>(loose.attempts).map(attempt => {
    Attempt {
      id: attempt.id.puzzle(),
      sheet: attempt.sheet.salvaged(),
      was_solved: attempt.was_solved,
    }
  })

  Progress { attempts, bookmarks: readable<WholeId>(loose.bookmarks).map(id => id.puzzle()) }
}

// The names go in last, so that one that's also crossed out is kept.
fn LooseSheet.salvaged(self) -> Sheet {
  var sheet = Sheet()
  if @crossings is some(list) and json.try_decode<List<RawJson>>(list.text()) is some(items) {
    for crossing in readable<Entry>(items) { sheet.cross_out(crossing) }
  }

  for entry in readable<Entry>(@entries) { sheet.write(entry) }
  sheet
}

fn readable<T: Json + Owned>(items: [RawJson]) -> List<T> {
  items.filter_map(item => json.try_decode<T>(item.text()))
}

pub fn Progress.latest(self) -> PuzzleId { @bookmarks.last() else PuzzleId { level: :rehearsal } }

pub fn Progress.bookmark(self, level: Level) -> PuzzleId? {
  claim if result is some(id) { id.level == level }

  @bookmarks.first_where(id => id.level == level)
}

pub fn Progress.visit(edit self, id: PuzzleId) {
  claim @latest() == id and @bookmark(id.level) == id
  claim every level: Level {
    level == id.level or @bookmark(level) == (old self).bookmark(level)
  }

  claim @attempts == old @attempts

  @bookmarks.retain(other => other.level != id.level)
  @bookmarks.push(id)
}

// Notes that the player is at this puzzle, but didn't turn to it.
pub fn Progress.stay_at(edit self, id: PuzzleId) {
  claim @keeps_bookmarks_of(old self, id)
  claim @attempts == old @attempts

  if (@bookmark(id.level) else id) == id { @visit(id) }
}

// No bookmark has moved, and `id` is one if its level had none. If it's one, it's the latest.
pub spec fn Progress.keeps_bookmarks_of(self, before: Progress, id: PuzzleId) -> Bool {
  @bookmark(id.level) == (before.bookmark(id.level) else id)
    and @latest() == (if @bookmark(id.level) == id { id } else { before.latest() })
    and every level: Level {
      level == id.level or @bookmark(level) == before.bookmark(level)
    }
}

pub fn Progress.sheet(self, id: PuzzleId) -> Sheet {
  @attempts.first_where(attempt => attempt.id == id)?.sheet else Sheet()
}

pub fn Progress.was_solved(self, id: PuzzleId) -> Bool {
  @attempts.any(attempt => attempt.id == id and attempt.was_solved)
}

// Whether the two have the same sheet and star for this puzzle.
pub spec fn Progress.agrees_on(self, id: PuzzleId, other: Progress) -> Bool {
  @sheet(id) == other.sheet(id) and @was_solved(id) == other.was_solved(id)
}

// It's a set, so that a puzzle has one star even in a save that's been altered to list it twice.
pub fn Progress.solved(self, level: Level) -> Set<PuzzleId> {
  claim every id: PuzzleId { result.has(id) == (id.level == level and @was_solved(id)) }

  var ids = Set<PuzzleId>()
  for attempt in @attempts {
    if attempt.id.level == level and attempt.was_solved { ids.add(attempt.id) }
  }

  ids
}

// A puzzle that was once solved still counts after it's been started over.
pub fn Progress.record(edit self, id: PuzzleId, sheet: Sheet, is_solved: Bool) {
  claim @sheet(id) == sheet
  claim @was_solved(id) == (is_solved or old @was_solved(id))

  // Every other sheet and star stays as it was, and so does each bookmark.
  claim every other: PuzzleId {
    if other != id {
      @sheet(other) == (old self).sheet(other)
        and @was_solved(other) == (old self).was_solved(other)
    }
  }

  claim @bookmarks == old @bookmarks

  was_solved = is_solved or @was_solved(id)
  @attempts.retain(attempt => attempt.id != id)
  @attempts.push(Attempt { id, sheet, was_solved })
}

test "a save that lists a puzzle twice gives it one star" {
  attempt = Attempt { id: PuzzleId { level: :market }, sheet: Sheet(), was_solved: true }
  progress = Progress { attempts: [attempt, attempt], bookmarks: [] }
  expect Level.all.map(level => progress.solved(level).size) == [0, 0, 1, 0]
}
