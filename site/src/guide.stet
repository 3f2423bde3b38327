// The rules, which are unfolded for the easiest level.
import widgets/shortcuts { KeyCaps }
import ./game
import ./screen

pub view Guide() {
  <details class="guide" open={game.current.level == :rehearsal}>
    <summary>"How it works"</summary>
    <p>
      "The sardana is a Catalan circle dance that any passerby may join. Three people open it. "
      "Then each newcomer parts two hands and steps in, and nobody else changes order."
    </p>
    <ul>
      <li>"The rings are the same circle as it grew. Montse the mayor is always at the top."</li>
      <li>"Everyone faces the bags, so a dancer’s " <b>"left hand is clockwise"</b> "."</li>
      <li>
        "To note who wasn’t in a place, turn on "
        <b>"Cross out"</b>
        " and choose their name there. "
        "Choose it again to lift the crossing. A small × marks a place whose crossings don’t show."
      </li>
      <li>"Pale names follow from your names and crossings. A ★ marks a ring’s newcomer."</li>
      <li>"When you choose a place, anyone that your names and crossings rule out is dimmed."</li>
      <li>
        "Done with a memory? "
        <b>"Set aside"</b>
        " moves it to the end of the list, where it still has to fit. "
        "Hints go by the other memories, and bring one back only if those leave you stuck."
      </li>
      if screen.is_narrow { <li>"Tap a ring to widen it."</li> }
      <li>"Every memory is true, and exactly one dance fits them all."</li>
    </ul>
    <p class="keys">
      "Arrow keys move round the rings, an initial writes a name, and "
      <KeyCaps keys="backspace"/>
      " rubs it out. "
      <KeyCaps keys="x"/>
      " turns Cross out on and off."
    </p>
  </details>
}
