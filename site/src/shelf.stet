// The controls for choosing a puzzle.
import icons { Icon }
import ./game
import ./progress { PuzzleId }
import ./setter { Level }

pub view Shelf() {
  <nav class="shelf" aria-label="Puzzles">
    <div class="levels" role="group" aria-label="Level">
      for level in Level.all { <LevelButton level={level}/> }
    </div>
    <div class="pager">
      <Turn steps={-1} label="Previous puzzle"><Icon name={icons.chevron_left}/></Turn>
      <span class="puzzle-number">
        "No. {game.current.number}"
        if game.progress.was_solved(game.current) {
          <span class="star" role="img" aria-label="solved">" ★"</span>
        }
      </span>
      <Turn steps={1} label="Next puzzle"><Icon name={icons.chevron_right}/></Turn>
    </div>
  </nav>
}

view LevelButton(level: Level) {
  live solved = game.progress.solved(level).size

  <button
    class="plain level"
    aria-pressed={game.current.level == level}
    on.click={
      if game.current.level != level {
        game.open(game.progress.bookmark(level) else PuzzleId { level })
      }
    }
  >
    <b>{level.title}</b>
    <small>
      "{level.size} dancers"
      if @solved > 0 {
        <span class="solved-count" title="{@solved} solved">" ★{@solved}"</span>
      }
    </small>
  </button>
}

view Turn(steps: Int, label: Str, children: view()) {
  live target = game.current.plus(steps)

  <button
    class="ghost icon"
    aria-label={label}
    disabled={@target is none}
    on.click={if @target is some(id) { game.open(id) }}
  >
    children()
  </button>
}
