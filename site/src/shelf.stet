// The controls for choosing a puzzle.
import browser
import icons { Icon }
import ./game
import ./navigation
import ./puzzle_id { PuzzleId, last_number }
import ./setter { Level }

pub view Shelf() {
  <nav class="shelf" aria-label="Puzzles">
    <div class="levels" role="group" aria-label="Level">
      for level in Level.all { <LevelButton level={level}/> }
    </div>
    <div class="pager">
      <Turn steps={-1} label="Previous puzzle"><Icon name={icons.chevron_left}/></Turn>
      <span class="puzzle-number">
        <NumberField key={game.current} id={game.current}/>
        if game.progress.was_solved(game.current) {
          <span class="star" role="img" aria-label="solved">"★"</span>
        }
      </span>
      <Turn steps={1} label="Next puzzle"><Icon name={icons.chevron_right}/></Turn>
    </div>
    // Once the puzzle is solved, the coach offers this.
    if navigation.way_back is some(id) and not game.findings.is_solved {
      <WayBack id={id} class="small"/>
    }
  </nav>
}

pub view WayBack(id: PuzzleId, ...button) {
  <button on.click={navigation.go_to_bookmark_in(id.level)} ...>"Back to No. {id.number}"</button>
}

// It asks for no numeric keypad, since an iPhone's has no Enter.
view NumberField(id: PuzzleId) {
  var typed = "{id.number}"
  var is_refused = false

  fn enter() {
    target = id.with_typed_number(@typed)
    @is_refused = target is none
    if target is some(chosen) { navigation.go_to(chosen, :turn) } else { select_number() }
  }

  fn cancel() { (@typed, @is_refused) = ("{id.number}", false) }

  <label for="number">"No. "</label>
  <input
    id="number"
    aria-label="Puzzle number"
    aria-invalid={@is_refused}
    autocomplete="off"
    enterkeyhint="go"
    value={edit @typed}
    on.focus={select_number()}
    on.keydown.enter={enter()}
    on.keydown.escape={cancel()}
    on.blur={cancel()}
  />
  if @is_refused {
    <span class="refusal" role="alert">"Choose a number from 1 to {last_number}."</span>
  }
}

// This lets the number be typed over.
fn select_number() {
  document.get_element_by_id("number")?.as<HTMLInputElement>()?.select()
}

view LevelButton(level: Level) {
  live solved = game.progress.solved(level).size

  <button
    class="plain level"
    aria-pressed={game.current.level == level}
    on.click={if game.current.level != level { navigation.go_to_bookmark_in(level) }}
  >
    <b>{level.title}</b>
    <small>
      "{level.size} dancers"
      if @solved > 0 {
        <span class="solved-count" title="{@solved} solved">" ★{@solved}"</span>
      }
    </small>
  </button>
}

view Turn(steps: Int, label: Str, children: view()) {
  live target = game.current.plus(steps)

  <button
    class="ghost icon"
    aria-label={label}
    disabled={@target is none}
    on.click={if @target is some(id) { navigation.go_to(id, :turn) }}
  >
    children()
  </button>
}
