// The keyboard's shortcuts, and its way round the rings.
import browser
import widgets/shortcuts { Command }
import ./dancer { Dancer, anchor, cast, opening_size }
import ./game
import ./moves
import ./place { Place }

type Shortcut = name(Dancer) | flip_switch | rub_out | cancel | undo | redo

var listener = shortcuts.Listener()

live commands = cast(game.puzzle.size())
    .filter(dancer => dancer != anchor)
    .flat_map(initial_commands)
  + [
    Command { id: Shortcut.flip_switch, label: "Cross out", keys: "x" },
    Command { id: Shortcut.flip_switch, label: "Cross out", keys: "shift+x" },
    Command { id: Shortcut.rub_out, label: "Rub out", keys: "backspace" },
    Command { id: Shortcut.rub_out, label: "Rub out", keys: "delete" },
    Command { id: Shortcut.cancel, label: "Cancel", keys: "escape" },
    Command { id: Shortcut.undo, label: "Undo", keys: "mod+z" },
    Command { id: Shortcut.redo, label: "Redo", keys: "mod+shift+z" },
  ]

fn initial_commands(dancer: Dancer) -> List<Command<Shortcut>> {
  ["", "shift+"].map(modifier => Command {
    id: Shortcut.name(dancer),
    label: dancer.full_name(),
    keys: modifier + dancer.initial(),
  })
}

pub fn press(event: KeyEvent) {
  if event.in_text_field { return }

  shortcut = @listener.press(event, @commands) else return
  match shortcut {
    // A key that's held down would flip the switch or a crossing back and forth.
    :name(dancer) => if not (event.repeat and game.is_crossing) { moves.type_name(dancer) }
    :flip_switch => if not event.repeat { moves.flip_switch() }
    :rub_out => moves.rub_out(focused: focused_place())
    :cancel => game.change_choice(it => it.escape(event.repeat))
    :undo => game.undo_change()
    :redo => game.redo_change()
  }
}

fn focused_place() -> Place? { game.place_with_id((try document.active_element).id) }

// Handles a key that's pressed while a seat has the focus.
pub fn press_on_seat(event: KeyEvent, size: Int, seat: Int) {
  // These chords are the browser's, as Alt+Left is for Back.
  if event.alt or event.ctrl or event.meta { return }

  if event.key == "Enter" or event.key == " " {
    moves.pick_place(:seat(size, seat))
  } else {
    next = seat_toward(event.key, size, seat, game.puzzle.size()) else return
    Window.focus(next.id())
  }

  event.prevent_default()
}

// Left and Right go round a ring, past the anchor. Up and Down go outward and inward.
fn seat_toward(key: Str, size: Int, seat: Int, cast_size: Int) -> Place? {
  match key {
    "ArrowRight" => :seat(size, seat % (size - 1) + 1)
    "ArrowLeft" => :seat(size, if seat == 1 { size - 1 } else { seat - 1 })
    "ArrowUp" => nearest_seat(min(size + 1, cast_size), size, seat)
    "ArrowDown" => nearest_seat(max(size - 1, opening_size), size, seat)
    else => none
  }
}

fn nearest_seat(size: Int, from_size: Int, from_seat: Int) -> Place {
  :seat(size, ((2 * from_seat * size + from_size) / (2 * from_size)).clamp(1, size - 1))
}
