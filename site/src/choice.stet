// What stays chosen. A name is written by picking it and its place, in either order. A move then
// uses the pick up, except while Cross out is on, since one pick then serves for many crossings.
import ./dancer { Dancer }
import ./place { Entry, Place }

pub type Pick = nothing | place(Place) | name(Dancer)

// Until a drag ends, its aim stands in for the pick, and takes whatever would have changed that.
type Drag =
  | idle
  // The name has been lifted, but the press hasn't left it, and may yet be a click.
  | on_name(aim: Pick)
  | away(aim: Pick)
  // The browser may still send a click, if the pointer is let go over the name.
  | ended

// While `is_crossing`, whatever would write a name crosses it out instead.
pub type Choice { pub readonly is_crossing: Bool, pick: Pick, drag: Drag }

pub fn Choice.new() -> Choice { Choice { is_crossing: false, pick: :nothing, drag: :idle } }

// What's lit up, and what a click or a key acts on.
pub fn Choice.shown(self) -> Pick {
  match @drag {
    :on_name(aim) | :away(aim) => aim
    :idle | :ended => @pick
  }
}

pub fn Choice.place(self) -> Place? {
  if @shown() is :place(place) { place } else { none }
}

// This pays no heed to Cross out. So a hint always picks its place, and the pick is always dropped
// by taking a hint, by Escape, by Start over and by another tab's change to the sheet.
pub fn Choice.set(edit self, pick: Pick) {
  claim @shown() == pick and @is_crossing == old @is_crossing
  claim if old @drag is :on_name(_) | :away(_) { @pick == old @pick }

  match @drag {
    :on_name(_) => @drag = :on_name(pick)
    :away(_) => @drag = :away(pick)
    :idle | :ended => @pick = pick
  }
}

// Every move ends with this, so it's the one place where Cross out keeps the pick.
fn Choice.use_up(edit self, leaving: Pick = :nothing) {
  claim if old @is_crossing { self == old self } else { @shown() == leaving }

  if not @is_crossing { @set(leaving) }
}

pub fn Choice.flip_switch(edit self) { @is_crossing = not @is_crossing }

// Nothing outlasts the solution, not even a drag. The switch stays as it is, in case of Undo.
pub fn Choice.finish_puzzle(edit self) { (@pick, @drag) = (:nothing, :idle) }

pub fn Choice.begin_puzzle(edit self) {
  @is_crossing = false
  @set(:nothing)
}

// Returns the entry to mark, if this is the second of a name and a place.
pub fn Choice.choose(edit self, pick: Pick) -> Entry? {
  match (@shown(), pick) {
    (:name(dancer), :place(place)) | (:place(place), :name(dancer)) => {
      @use_up()
      return Entry { place, dancer }
    }
    (:name(held), :name(dancer)) if held == dancer => @set(:nothing)
    else => @set(pick)
  }

  none
}

// Moving the focus to a place picks it, unless a name is waiting for the right one.
pub fn Choice.focus_on(edit self, place: Place) {
  if @shown() is not :name(_) { @set(:place(place)) }
}

// Rubbing out leaves its place picked, if it had one.
pub fn Choice.rub_out(edit self, place: Place?) { @use_up(leaving: pick_of(place)) }

// An Escape that's held down may be the one that canceled a drag, so it ends as the drag did.
pub fn Choice.escape(edit self, is_held: Bool) {
  if is_held { @use_up() } else { @set(:nothing) }
}

pub fn Choice.press_name(edit self) {
  if @drag == :ended { @drag = :idle }
}

pub fn Choice.lift_name(edit self) { @drag = :on_name(@shown()) }

// The place under the pointer lights up as it would for a click, once the press has left its name.
pub fn Choice.aim(edit self, place: Place?, is_over_name: Bool) {
  if @drag is :away(_) or not is_over_name { @drag = :away(pick_of(place)) }
}

pub fn Choice.drop_on_place(edit self) {
  @drag = :idle
  @use_up()
}

// Ends a drag that has reached no place. If it never left its name, it wasn't a move at all.
pub fn Choice.let_go(edit self) {
  match @drag {
    :on_name(aim) => (@pick, @drag) = (aim, :idle)
    :away(_) => {
      @drag = :ended
      @use_up()
    }
    :idle | :ended => {}
  }
}

pub fn Choice.cancel_drag(edit self) {
  @let_go()
  @drag = :ended
}

// The click that follows a drag would replace the pick that Cross out has just kept.
pub fn Choice.ignores_click(self) -> Bool { @drag == :ended and @is_crossing }

fn pick_of(place: Place?) -> Pick {
  if place is some(found) { :place(found) } else { :nothing }
}
