// A line that says what to do next, or what's wrong, and the button for a hint.
import icons { Icon }
import ./double_press
import ./game
import ./hint { Hint }
import ./hinting
import ./navigation
import ./screen
import ./shelf { WayBack }
import ./wording { in_words, place_name }

live objector = game.findings.verdicts.find(:broken).map(at => game.puzzle.memories[at].speaker)

live culprits: Text = if game.findings.clash.all(mark => mark is :name(_)) {
  "names"
} else if game.findings.clash.all(mark => mark is :crossing(_)) {
  "crossings"
} else {
  "names and crossings"
}

live problem: Text? = if not game.findings.clash.is_empty() {
  "No ring can grow like that. The {@culprits} marked “!” can’t all be right."
} else if @objector is some(dancer) {
  "That isn’t how {dancer.full_name()} remembers it."
} else {
  none
}

live prompt = match game.pick {
  :nothing if game.is_crossing => "Choose a place, then each name that can’t be there."
  :name(dancer) if game.is_crossing => "Now choose each place where {dancer.given_name} can’t be."
  :place(:seat(size, _)) if game.is_crossing =>
    "Who didn’t stand here when {in_words(size)} were dancing?"
  :place(:arrival(size)) if game.is_crossing => "Who didn’t step in to make it {in_words(size)}?"
  :nothing =>
    "Each ring is the one inside it, with one newcomer slipped in. Choose a place, then a name."
  :name(dancer) => "Now choose a place for {dancer.given_name}."
  :place(:seat(size, _)) => "Who stood here when {in_words(size)} were dancing?"
  :place(:arrival(size)) => "Who stepped in to make it {in_words(size)}?"
}

live message: Text = if navigation.go_to.running {
  "The band is tuning up…"
} else if game.findings.is_solved {
  "That’s just how it went!"
} else {
  hinting.hint.map(hint => preface(game.desk.brought_back) + advice(hint))
    else @problem
    else @prompt
}

fn preface(brought_back: Int) -> Text {
  match brought_back {
    0 => ""
    1 => "This hint brings back a memory. "
    else => "This hint brings back {in_words(brought_back)} memories. "
  }
}

fn advice(hint: Hint) -> Text {
  match hint {
    :mistake(:name(entry)) =>
      "{entry.dancer.given_name} doesn’t belong in the place that’s outlined in blue."
    :mistake(:crossing(_)) => "A crossing is wrong in the place that’s outlined in blue."
    :deduction([memory], _) => "Look again at {memory.speaker.given_name}’s memory. It settles the place that’s outlined in blue."
    :deduction(memories, _) => "Read the {in_words(memories.size)} outlined memories together. They settle the place that’s outlined in blue."
    :elimination(found) => "{found.memory.speaker.given_name}’s memory rules someone out of the place that’s outlined in blue."
  }
}

// What a hint outlines, for a screen reader.
fn outlines(hint: Hint) -> Text {
  place = "Place: {place_name(hint.place())}."
  memories = game.puzzle.memories.filter(memory => hint.points_to(memory))
  speakers = memories.map(memory => "{memory.speaker.given_name}’s").join(", ")
  match memories.size {
    0 => place
    1 => "{place} Memory: {speakers}."
    else => "{place} Memories: {speakers}."
  }
}

fn give_hint(press: EventHandle) {
  hinting.ask_for_hint()
  double_press.ignore_second(press)
  scroll_to_hint()
}

// Its button goes away, so the focus moves to the one that takes the step.
fn give_smaller_step(press: EventHandle) {
  hinting.ask_for_smaller_step()
  double_press.ignore_second(press)
  Window.focus("hint")
  scroll_to_hint()
}

// On a phone the rings and the coach stay in view, which leaves room for just a few memories.
fn scroll_to_hint() {
  hint = hinting.hint else return
  if not screen.pins_rings() { return }

  if game.puzzle.memories.find_where(memory => hint.points_to(memory)) is some(at) {
    Window.scroll_into_view("memory-{at}")
  } else {
    Window.scroll_into_view("coach")
  }
}

pub view Coach() {
  <div
    id="coach"
    class="coach"
    class.problem={@problem is not none}
    class.hinting={hinting.hint is not none}
  >
    <p role="status">
      {@message}
      if hinting.hint is some(hint) and not navigation.go_to.running {
        <span class="sr-only">" {outlines(hint)}"</span>
      }
    </p>
    if game.findings.is_solved {
      if navigation.way_back is some(id) {
        <WayBack id={id} class="primary"/>
      } else if game.current.plus(1) is some(next) {
        <button class="primary" on.click={navigation.go_to(next, :turn)}>"Another dance"</button>
      }
    } else {
      <div class="offers">
        <button
          id="hint"
          on.click={
            if hinting.hint is none { give_hint(event.handle) } else { hinting.take_hint() }
          }
        >
          match hinting.hint {
            none => { <Icon name={icons.lightbulb}/>"Hint" }
            some(:mistake(_)) => "Remove it"
            some(:deduction(_, _)) => "Tell me who"
            some(:elimination(_)) => "Cross them out"
          }
        </button>
        if hinting.smaller_step is not none {
          <button on.click={give_smaller_step(event.handle)}>"Smaller step"</button>
        }
      </div>
    }
  </div>
}
