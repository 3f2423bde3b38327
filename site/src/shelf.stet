// The controls for choosing a puzzle.
import icons { Icon }
import ./game
import ./progress { PuzzleId }
import ./setter { Level }

pub view Shelf() {
  <nav class="shelf" aria-label="Puzzles">
    <div class="levels" role="group" aria-label="Level">
      for level in Level.all { <LevelButton level={level}/> }
    </div>
    <div class="pager">
      <Turn steps={-1} label="Previous puzzle"><Icon name={icons.chevron_left}/></Turn>
      <span class="puzzle-number">
        "No. {game.current.number}"
        if game.progress.was_solved(game.current) {
          <span class="star" role="img" aria-label="solved">" ★"</span>
        }
      </span>
      <Turn steps={1} label="Next puzzle"><Icon name={icons.chevron_right}/></Turn>
    </div>
    // Once the puzzle is solved, the coach offers this.
    if game.way_back is some(id) and not game.findings.is_solved {
      <WayBack id={id} class="small"/>
    }
  </nav>
}

pub view WayBack(id: PuzzleId, ...button) {
  <button on.click={game.go_to_place_in(id.level)} ...>"Back to No. {id.number}"</button>
}

view LevelButton(level: Level) {
  live solved = game.progress.solved(level).size

  <button
    class="plain level"
    aria-pressed={game.current.level == level}
    on.click={if game.current.level != level { game.go_to_place_in(level) }}
  >
    <b>{level.title}</b>
    <small>
      "{level.size} dancers"
      if @solved > 0 {
        <span class="solved-count" title="{@solved} solved">" ★{@solved}"</span>
      }
    </small>
  </button>
}

view Turn(steps: Int, label: Str, children: view()) {
  live target = game.current.plus(steps)

  <button
    class="ghost icon"
    aria-label={label}
    disabled={@target is none}
    on.click={if @target is some(id) { game.open(id, :turn) }}
  >
    children()
  </button>
}
