// Keeps the player's progress in the browser's storage, which other tabs share.
import storage
import ./progress { Progress }
import ./puzzle_id { PuzzleId }
import ./salvage { Salvage, read_save }
import ./sheet { Sheet }
import ./working_copy { WorkingCopy }

pub const key = "sardana"

// This is only written to. Once a save has failed, a slot stops taking in other tabs' saves, and
// its `change` refuses to go past one.
live slot = storage.slot(key, Progress(), from_text: read_save)

var seen_text = Storage.get(:local, key)
var first_salvage = Salvage.of(@seen_text)
var working = WorkingCopy(@first_salvage.progress)

pub var has_damage_to_report = @first_salvage.is_damaged

pub live current = @working.progress

pub fn dismiss_damage() { @has_damage_to_report = false }

// Takes in whatever another tab has saved.
pub fn catch_up() {
  text = Storage.get(:local, key)
  if text == @seen_text { return }

  salvage = Salvage.of(text)
  @working.take_in(salvage.progress)
  if salvage.is_damaged { @has_damage_to_report = true }
  @seen_text = text
}

pub fn record(id: PuzzleId, sheet: Sheet, is_solved: Bool) {
  save(it => it.record(id, sheet, is_solved))
}

pub fn visit(id: PuzzleId) { save(it => it.visit(id)) }

pub fn stay_at(id: PuzzleId) { save(it => it.stay_at(id)) }

fn save(change: fn(edit WorkingCopy)) {
  catch_up()
  change(edit @working)
  @slot.set(@working.progress)
  if @slot.has_failed { return }

  @working = WorkingCopy(@working.progress)
  @seen_text = Storage.get(:local, key)
}
