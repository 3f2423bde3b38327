// The list of what the dancers remember.
import ./game
import ./memory { Memory }
import ./portrait { Portrait }
import ./wording { sentence }

pub view Memories() {
  <section class="memories" aria-labelledby="memories-title">
    <h2 id="memories-title">"What they remember"</h2>
    <ol>
      for at, memory in game.puzzle.memories key at { <Card memory={memory}/> }
    </ol>
  </section>
}

view Card(memory: Memory) {
  <li class="memory">
    <Portrait dancer={memory.speaker}/>
    <div>
      <cite data-dancer={memory.speaker.name}>{memory.speaker.full_name()}</cite>
      <p>
        for at, piece in sentence(memory.recalls) key at {
          match piece {
            :words(text) => "{text}"
            :stressed(text) => <strong>{text}</strong>
            :person(dancer) => <b data-dancer={dancer.name}>"the {dancer.name}"</b>
          }
        }
      </p>
    </div>
  </li>
}
