// A puzzle about the sardana, a Catalan circle dance that passersby may join.
import ./board { Board }
import ./coach { Coach }
import ./memories { Memories }
import ./tray { Arrivals, Tray }

view Page() {
  <div class="page light">
    <header class="masthead">
      <hgroup>
        <h1>"Joining the Sardana"</h1>
        <p>"Rebuild the ring, one newcomer at a time, from the hands that they remember."</p>
      </hgroup>
    </header>
    <main class="table">
      <div class="cast"><Tray/></div>
      <div class="stage"><Board/><Arrivals/></div>
      <div class="notes"><Coach/><Memories/></div>
    </main>
  </div>
}
