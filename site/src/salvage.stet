// Reads a save, which may have been altered, by hand or by another version of the page.
import json { Json, RawJson }
import ./place { Entry }
import ./progress { Attempt, Progress }
import ./puzzle_id { Number, PuzzleId }
import ./setter { Level }
import ./sheet { Sheet }

// What could be read of a save, and whether that's less than all of it.
pub data Salvage { progress: Progress, is_damaged: Bool }

// `text` is none if nothing has been saved yet.
pub fn Salvage.of(text: Str?) -> Salvage {
  saved = text else return Salvage { progress: Progress(), is_damaged: false }
  var progress = read_save(saved) else Progress()

  // `Play.new` keeps a stray mark off the board, but only of the puzzle that's open, and silently.
  // Dropping it here makes it count as damage, and leaves it out of the next save.
  progress.drop_strays()
  Salvage { progress, is_damaged: not keeps_all_of(saved, progress) }
}

// Another layout or order of the same JSON has lost nothing.
fn keeps_all_of(saved: Str, progress: Progress) -> Bool {
  kept = json.encode(progress)
  kept == saved or json.equals(kept, saved)
}

// It's none if the text has no list of puzzles.
pub fn read_save(text: Str) -> Progress? { read_at_once(text) else try read_by_items(text) }

// The quick way, for a save that's just as the page wrote it. Decoding alone can't tell, since it
// gives an id that has lost its number the default of 1. That id isn't written back the same.
fn read_at_once(text: Str) -> Progress? {
  progress = try json.try_decode<Progress>(text)
  if json.encode(progress) == text { progress } else { none }
}

// A save's outline, with each item of its lists left to be read by itself.
data LooseProgress is Json { attempts: List<RawJson>, bookmarks: List<RawJson> = [] }
data LooseAttempt is Json { id: WholeId, sheet: LooseSheet, was_solved: Bool }
data LooseSheet is Json { entries: List<RawJson>, crossings: RawJson? }

// Unlike a PuzzleId, this can't be read without its number. A saved type can't give up a default.
data WholeId is Json { level: Level, number: Number }

fn WholeId.puzzle(self) -> PuzzleId { PuzzleId { level: @level, number: @number } }

// Drops each name, crossing, puzzle or bookmark that can't be read, and keeps the rest.
fn read_by_items(text: Str) -> Progress? {
  loose = try json.try_decode<LooseProgress>(text)
  attempts = readable<LooseAttempt>(loose.attempts).map(attempt => {
    Attempt {
      id: attempt.id.puzzle(),
      sheet: attempt.sheet.salvaged(),
      was_solved: attempt.was_solved,
    }
  })

  Progress.of(attempts, readable<WholeId>(loose.bookmarks).map(id => id.puzzle()))
}

// The names go in last, so that one that's also crossed out is kept.
fn LooseSheet.salvaged(self) -> Sheet {
  var sheet = Sheet()
  if @crossings is some(list) and json.try_decode<List<RawJson>>(list.text()) is some(items) {
    for crossing in readable<Entry>(items) { sheet.cross_out(crossing) }
  }

  for entry in readable<Entry>(@entries) { sheet.write(entry) }
  sheet
}

fn readable<T: Json + Owned>(items: [RawJson]) -> List<T> {
  items.filter_map(item => json.try_decode<T>(item.text()))
}
