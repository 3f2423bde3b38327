// The list of what the dancers remember.
import icons { Icon }
import ./game
import ./memory { Memory }
import ./portrait { Portrait }
import ./review { Verdict }
import ./wording { sentence }

pub view Memories() {
  <section class="memories" aria-labelledby="memories-title">
    <h2 id="memories-title">"What they remember"</h2>
    <ol>
      for at, memory in game.puzzle.memories key at {
        <Card id="memory-{at}" memory={memory} verdict={game.findings.verdicts[at]}/>
      }
    </ol>
  </section>
}

view Card(memory: Memory, verdict: Verdict, ...li) {
  <li
    class="memory"
    data-verdict={verdict.name}
    class.hinted={game.hint?.points_to(memory) else false}
    ...
  >
    <Portrait dancer={memory.speaker}/>
    <div>
      <cite data-dancer={memory.speaker.name}>{memory.speaker.full_name()}</cite>
      <p>
        for at, piece in sentence(memory.recalls) key at {
          match piece {
            :words(text) => "{text}"
            :stressed(text) => <strong>{text}</strong>
            :person(dancer) => <b data-dancer={dancer.name}>"the {dancer.name}"</b>
          }
        }
      </p>
    </div>
    <span class="verdict">
      match verdict {
        :open => {}
        :kept => {
          <Icon name={icons.check}/><span class="sr-only">"This fits."</span>
        }
        :broken => {
          <Icon name={icons.x}/><span class="sr-only">"This doesn’t fit."</span>
        }
      }
    </span>
  </li>
}
