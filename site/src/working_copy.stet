// One tab's progress, which runs ahead of the save while there's no room to store it.
import ./progress { Progress }
import ./puzzle_id { PuzzleId }
import ./setter { Level }
import ./sheet { Sheet }

// `base` is the save as this tab last saw it, and `touched` has the puzzles recorded since.
pub type WorkingCopy { pub readonly progress: Progress, base: Progress, touched: List<PuzzleId> }
  claim every id: PuzzleId { @touched.has(id) or @progress.agrees_on(id, @base) }

pub fn WorkingCopy.new(saved: Progress) -> WorkingCopy {
  claim result.progress == saved and result.base == saved

  WorkingCopy { progress: saved, base: saved, touched: [] }
}

pub fn WorkingCopy.record(edit self, id: PuzzleId, sheet: Sheet, is_solved: Bool) {
  claim @base == old @base
  claim @progress.sheet(id) == sheet
  claim @progress.was_solved(id) == (is_solved or (old @progress).was_solved(id))
  claim every other: PuzzleId { other == id or @progress.agrees_on(other, old @progress) }
  claim @progress.keeps_bookmarks_of(old @progress, id)

  @progress.record(id, sheet, is_solved)
  @progress.stay_at(id)
  if not @touched.has(id) { @touched.push(id) }
}

pub fn WorkingCopy.visit(edit self, id: PuzzleId) {
  claim @base == old @base
  claim every other: PuzzleId { @progress.agrees_on(other, old @progress) }

  @progress.visit(id)
}

pub fn WorkingCopy.stay_at(edit self, id: PuzzleId) {
  claim @base == old @base
  claim every other: PuzzleId { @progress.agrees_on(other, old @progress) }
  claim @progress.keeps_bookmarks_of(old @progress, id)

  @progress.stay_at(id)
}

// Takes in another tab's save. Where both have changed a sheet or a bookmark, theirs wins.
pub fn WorkingCopy.take_in(edit self, theirs: Progress) {
  claim @base == theirs
  claim every id: PuzzleId {
    if theirs.sheet(id) == (old @base).sheet(id) {
      @progress.sheet(id) == (old @progress).sheet(id)
    } else {
      @progress.sheet(id) == theirs.sheet(id)
    }
  }

  // No star of theirs is lost, nor one that's waiting to be saved, and none is made up.
  claim every id: PuzzleId {
    if @progress.was_solved(id) {
      theirs.was_solved(id) or (old @progress).was_solved(id)
    } else {
      not theirs.was_solved(id)
        and ((old @base).was_solved(id) or not (old @progress).was_solved(id))
    }
  }

  claim every level: Level {
    ours = (old @progress).bookmark(level)
    if theirs.bookmark(level) == (old @base).bookmark(level) and ours is not none {
      @progress.bookmark(level) == ours
    } else {
      @progress.bookmark(level) == theirs.bookmark(level)
    }
  }

  var merged = theirs
  for at, id in @touched {
    invariant every other: PuzzleId {
      if @touched[..at].has(other) {
        merged.sheet(other) == @sheet_to_keep(other, theirs)
          and merged.was_solved(other) == (theirs.was_solved(other) or @progress.was_solved(other))
      } else {
        merged.agrees_on(other, theirs)
      }
    }

    merged.record(id, @sheet_to_keep(id, theirs), @progress.was_solved(id))
  }

  for at, id in @progress.bookmarks {
    invariant every level: Level {
      if @progress.bookmarks[..at].any(done => done.level == level and @keeps_move(done, theirs)) {
        merged.bookmark(level) == @progress.bookmark(level)
      } else {
        merged.bookmark(level) == theirs.bookmark(level)
      }
    }

    if @keeps_move(id, theirs) { merged.visit(id) }
  }

  (@progress, @base) = (merged, theirs)
}

fn WorkingCopy.sheet_to_keep(self, id: PuzzleId, theirs: Progress) -> Sheet {
  if theirs.sheet(id) == @base.sheet(id) { @progress.sheet(id) } else { theirs.sheet(id) }
}

// Whether this tab has moved a bookmark to this puzzle, and the other has left it alone.
fn WorkingCopy.keeps_move(self, id: PuzzleId, theirs: Progress) -> Bool {
  was = @base.bookmark(id.level)
  @progress.bookmark(id.level) == id and was != id and theirs.bookmark(id.level) == was
}
