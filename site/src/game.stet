// The puzzle that's being played, and what the player has done to it. moves.stet, hinting.stet and
// navigation.stet make their changes through this.
import storage
import extra/undo
import ./address
import ./choice { Choice }
import ./dancer { Dancer }
import ./desk { Desk }
import ./place { Place, fillable_places }
import ./play { Play }
import ./puzzle_id { PuzzleId }
import ./review { review }
import ./saving
import ./setter { compose }
import ./sheet { Sheet }
import ./shown_place { ShownPlace, name_in }

live other_tabs = storage.watch(saving.key, on.outside_change: follow_other_tabs())

pub var choice = Choice()
pub var desk = Desk()

// The sheet has a var of its own, so that play goes on in a browser that won't save it.
var play = resume(address.linked else saving.current.latest())
var history = undo.History<Play>.new()

// The size of the ring that's being worked on, which a phone draws wider than the rest.
pub var worked_ring: Int = @play.id.level.size

pub live pick = @choice.shown()
pub live is_crossing = @choice.is_crossing
pub live sheet = @play.sheet
pub live marks = @sheet.marks()
pub live current = @play.id
pub live progress = saving.current
pub live puzzle = Frozen.of(compose(@current.level, @current.number))
pub live is_blank = @marks.is_empty()
pub live can_undo = @history.can_undo()
pub live can_redo = @history.can_redo()
pub live findings = review(@puzzle, @marks)

pub fn shown(place: Place) -> ShownPlace { ShownPlace.of(place, @sheet, @findings) }

pub fn newcomer_to(size: Int) -> Dancer? { name_in(:arrival(size), @sheet, @findings) }

pub fn place_with_id(id: Str) -> Place? {
  fillable_places(@current.level.size).first_where(place => "{place.id()}" == id)
}

pub fn work_on_ring(size: Int) { @worked_ring = size }

pub fn work_on(place: Place) {
  if place is :seat(size, _) { work_on_ring(size) }
}

pub fn change_choice<R>(change: fn(edit Choice) -> R) -> R { change(edit @choice) }

pub fn change_desk(change: fn(edit Desk)) { change(edit @desk) }

// The whole sheet is saved, so a change has to start from the newest one, by `follow_other_tabs`. A
// tab that was frozen or cached may not have heard of it.
pub fn change_sheet(change: fn(edit Play)) {
  @history.change(edit @play, it => change(edit it))
  after_change()
}

pub fn start_over() {
  follow_other_tabs()
  @desk = Desk()
  @choice.set(:nothing)
  change_sheet(it => it = Play(it.id, Sheet()))
}

pub fn undo_change() {
  follow_other_tabs()
  if @history.undo(edit @play) { after_change() }
}

pub fn redo_change() {
  follow_other_tabs()
  if @history.redo(edit @play) { after_change() }
}

fn after_change() {
  after_new_sheet()
  saving.record(@current, @sheet, @findings.is_solved)
}

fn after_new_sheet() {
  @desk.put_hint_away()
  if @findings.is_solved { @choice.finish_puzzle() }
}

pub fn follow_other_tabs() {
  if take_in_other_tabs() { @choice.set(:nothing) }
}

// Returns whether another tab had changed this sheet.
pub fn take_in_other_tabs() -> Bool {
  saving.catch_up()
  theirs = resume(@current)
  if theirs == @play { return false }

  load(theirs)
  true
}

// Puts another puzzle in play.
pub fn begin(id: PuzzleId) {
  work_on_ring(id.level.size)
  @choice.begin_puzzle()
  @desk = Desk()
  load(resume(id))
}

fn resume(id: PuzzleId) -> Play { Play(id, saving.current.sheet(id)) }

fn load(take play: Play) {
  @play = play
  @history.clear()
  after_new_sheet()
}
