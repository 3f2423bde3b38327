// The puzzle that's being played, and what the player has done to it.
import storage
import extra/undo
import ./address
import ./dancer { Dancer }
import ./desk { Desk }
import ./place { Entry, Place, fillable_places }
import ./play { Play }
import ./puzzle_id { PuzzleId }
import ./review { review }
import ./saving
import ./setter { compose }
import ./sheet { Sheet }
import ./shown_place { ShownPlace, name_in }

// A name is written by picking it and its place, in either order. This is whichever came first.
pub type Pick = nothing | place(Place) | name(Dancer)

// How a name is shown among those to choose from, for the place that's been chosen.
pub type Standing = plain | crossed_out | dimmed

live other_tabs = storage.watch(saving.key, on.outside_change: follow_other_tabs())

pub var pick = Pick.nothing
pub var desk = Desk()

// While this is on, whatever would write a name crosses it out instead.
pub var is_crossing = false

// The sheet has a var of its own, so that play goes on in a browser that won't save it.
var play = resume(address.linked else saving.current.latest())
var history = undo.History<Play>.new()

// The size of the ring that's being worked on, which a phone draws wider than the rest.
pub var worked_ring: Int = @play.id.level.size

live sheet = @play.sheet

pub live marks = @sheet.marks()
pub live current = @play.id
pub live progress = saving.current
pub live puzzle = Frozen.of(compose(@current.level, @current.number))
pub live is_blank = @marks.is_empty()
pub live can_undo = @history.can_undo()
pub live can_redo = @history.can_redo()
pub live findings = review(@puzzle, @marks)
pub live can_rub_out = @pick is :place(place) and not @sheet.is_blank_at(place)

pub fn shown(place: Place) -> ShownPlace { ShownPlace.of(place, @sheet, @findings) }

pub fn newcomer_to(size: Int) -> Dancer? { name_in(:arrival(size), @sheet, @findings) }

pub fn standing_of(dancer: Dancer) -> Standing {
  :place(place) = @pick else return :plain
  entry = Entry { place, dancer }
  if @sheet.crossings.has(entry) { return :crossed_out }
  if @findings.dimmed.has(entry) { :dimmed } else { :plain }
}

pub fn place_with_id(id: Str) -> Place? {
  fillable_places(@current.level.size).first_where(place => "{place.id()}" == id)
}

pub fn work_on_ring(size: Int) { @worked_ring = size }

pub fn work_on(place: Place) {
  if place is :seat(size, _) { work_on_ring(size) }
}

pub fn pick_place(place: Place) {
  work_on(place)
  if @pick is :name(dancer) {
    mark(Entry { place, dancer })
    if not @is_crossing { drop_pick() }
  } else {
    @pick = :place(place)
  }
}

pub fn pick_name(dancer: Dancer) {
  if @findings.is_solved { return }

  if @pick is :place(place) {
    mark(Entry { place, dancer })
    if not @is_crossing { drop_pick() }
  } else {
    @pick = if @pick == :name(dancer) { :nothing } else { :name(dancer) }
  }
}

// Moving the focus to a place picks it, unless a name is waiting for the right one.
pub fn focus_on(place: Place) {
  work_on(place)
  if @pick is not :name(_) { @pick = :place(place) }
}

// Typing leaves the place picked, so that a slip can be typed over.
pub fn type_name(dancer: Dancer) {
  if @pick is :place(place) { mark(Entry { place, dancer }) } else { pick_name(dancer) }
}

pub fn aim_at(place: Place) { @pick = :place(place) }

pub fn drop_pick() { @pick = :nothing }

// A drag or a key picks the place that it aims at. Crossing out restores the pick `before`.
pub fn end_aim(before: Pick) {
  @pick = if @is_crossing and not @findings.is_solved { before } else { :nothing }
}

// The switch is out of sight once the puzzle is solved.
pub fn flip_switch() {
  if not @findings.is_solved { @is_crossing = not @is_crossing }
}

pub fn mark(entry: Entry) {
  follow_other_tabs()
  if @findings.is_solved { return }

  work_on(entry.place)
  change_sheet(it => if @is_crossing { it.flip_crossing(entry) } else { it.write(entry) })
}

// A place keeps the focus after its pick has been dropped, and is then still the one that's meant.
pub fn rub_out(focused: Place? = none) {
  before = @pick
  if before is not :place(_) and focused is some(place) { aim_at(place) }
  follow_other_tabs()
  if @findings.is_solved { return }

  if @pick is :place(place) { change_sheet(it => it.rub_out(place)) }
  if @is_crossing { end_aim(before) }
}

pub fn start_over() {
  follow_other_tabs()
  @desk = Desk()
  drop_pick()
  change_sheet(it => it = Play(it.id, Sheet()))
}

pub fn undo_change() {
  follow_other_tabs()
  if @history.undo(edit @play) { after_change() }
}

pub fn redo_change() {
  follow_other_tabs()
  if @history.redo(edit @play) { after_change() }
}

pub fn change_desk(change: fn(edit Desk)) { change(edit @desk) }

pub fn change_sheet(change: fn(edit Play)) {
  @history.change(edit @play, it => change(edit it))
  after_change()
}

fn after_change() {
  @desk.put_hint_away()
  if @findings.is_solved { drop_pick() }

  saving.record(@current, @sheet, @findings.is_solved)
}

fn resume(id: PuzzleId) -> Play { Play(id, saving.current.sheet(id)) }

// The whole sheet is saved, so each change calls this first, to start from the newest one. A tab
// that was frozen or cached may not have heard of it.
pub fn follow_other_tabs() {
  saving.catch_up()
  theirs = resume(@current)
  if theirs != @play { load(theirs) }
}

// Puts another puzzle in play.
pub fn begin(id: PuzzleId) {
  work_on_ring(id.level.size)
  @is_crossing = false
  @desk = Desk()
  load(resume(id))
}

fn load(take play: Play) {
  @play = play
  @history.clear()
  @desk.put_hint_away()
  drop_pick()
}
