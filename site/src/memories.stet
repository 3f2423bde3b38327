// The list of what the dancers remember.
import browser
import icons { Icon }
import ./game
import ./hinting
import ./memory { Memory }
import ./portrait { Portrait }
import ./review { Verdict }
import ./screen
import ./wording { sentence }

pub view Memories() {
  <section class="memories" aria-labelledby="memories-title">
    <h2 id="memories-title">"What they remember"</h2>
    <ol>
      for at in game.desk.listing(game.puzzle.memories) key at {
        <Card at={at} memory={game.puzzle.memories[at]} verdict={game.findings.verdicts[at]}/>
      }
    </ol>
  </section>
}

// After a key, the page would scroll to follow the focus. On a phone it has to stay where it is.
fn flip(memory: Memory) {
  game.change_desk(it => it.flip(memory))
  if screen.is_narrow and window.scroll_y.round().to_int() is some(top) {
    Window.scroll("html", 0, top)
  }
}

view Card(at: Int, memory: Memory, verdict: Verdict) {
  live is_aside = game.desk.aside.has(memory)
  live is_hinted = hinting.hint?.points_to(memory) else false

  <li
    id="memory-{at}"
    class="memory"
    class.aside={@is_aside}
    data-verdict={verdict.name}
    class.hinted={@is_hinted}
  >
    <span class="speaker"><Portrait dancer={memory.speaker}/></span>
    <div id="memory-{at}-words">
      <cite data-dancer={memory.speaker.name}>{memory.speaker.full_name()}</cite>
      <p>
        for index, piece in sentence(memory.recalls) key index {
          match piece {
            :words(text) => "{text}"
            :stressed(text) => <strong>{text}</strong>
            :person(dancer) => <b data-dancer={dancer.name}>"the {dancer.name}"</b>
          }
        }
      </p>
      if @is_aside { <span class="sr-only">"This is set aside."</span> }
      if @is_hinted { <span class="sr-only">"This is part of the hint."</span> }
    </div>
    <span class="verdict">
      match verdict {
        :open => {}
        :kept => {
          <Icon name={icons.check}/><span class="sr-only">"This fits."</span>
        }
        :broken => {
          <Icon name={icons.x}/><span class="sr-only">"This doesn’t fit."</span>
        }
      }
    </span>
    // The next memory's button slides under the finger, and may be tapped at once.
    <button aria-describedby="memory-{at}-words" data-allow-double-press="" on.click={flip(memory)}>
      if @is_aside { "Bring back" } else { "Set aside" }
    </button>
  </li>
}
