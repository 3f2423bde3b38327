// The buttons that act on the whole sheet.
import icons { Icon }
import ./game

pub view Toolbar() {
  <div class="toolbar">
    <button class="ghost" disabled={not game.can_undo} on.click={game.undo_change()}>
      <Icon name={icons.undo_2}/>"Undo"
    </button>
    <button class="ghost" disabled={not game.can_redo} on.click={game.redo_change()}>
      <Icon name={icons.redo_2}/>"Redo"
    </button>
    <button class="ghost" disabled={game.is_blank} on.click={game.start_over()}>
      <Icon name={icons.rotate_ccw}/>"Start over"
    </button>
  </div>
}
