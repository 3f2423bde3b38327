// A puzzle about the sardana, a Catalan circle dance that passersby may join.
import ./arrivals { Arrivals }
import ./board { Board }
import ./coach { Coach }
import ./finale { Finale }
import ./game
import ./guide { Guide }
import ./keys
import ./memories { Memories }
import ./navigation
import ./saving
import ./shelf { Shelf }
import ./toolbar { Toolbar }
import ./tray { CrossOutSwitch, Tray }

view Page() {
  <div class="page light" on.keydown={keys.press(event)}>
    <header class="masthead">
      <hgroup>
        <h1>"Joining the Sardana"</h1>
        <p>"Rebuild the ring, one newcomer at a time, from the hands that they remember."</p>
      </hgroup>
      <Shelf/>
    </header>
    if saving.has_damage_to_report {
      <div class="damage">
        <p role="alert">"Some of your saved progress couldn't be read."</p>
        <button class="ghost" on.click={saving.dismiss_damage()}>"Dismiss"</button>
      </div>
    }
    <main class="table" class.tuning={navigation.go_to.running}>
      if game.findings.is_solved {
        <Finale key={game.current} dance={game.puzzle.answer}/>
      } else {
        <div class="cast"><Tray/><CrossOutSwitch/><Toolbar/></div>
        <div class="stage"><Board/><Arrivals/></div>
      }
      <div class="notes"><Coach/><Memories/><Guide/></div>
    </main>
  </div>
}
