// A line that says what to do next, or what's wrong.
import ./game
import ./wording { in_words }

live objector = game.findings.verdicts.find(:broken).map(at => game.puzzle.memories[at].speaker)

live problem: Text? = if not game.findings.clash.is_empty() {
  "No ring can grow like that. The names marked “!” can’t all be right."
} else if @objector is some(dancer) {
  "That isn’t how {dancer.full_name()} remembers it."
} else {
  none
}

live prompt = match game.pick {
  :nothing =>
    "Each ring is the one inside it, with one newcomer slipped in. Choose a place, and then a name."
  :name(dancer) => "Now choose a place for {dancer.given_name}."
  :place(:seat(size, _)) => "Who stood here when {in_words(size)} were dancing?"
  :place(:arrival(size)) => "Who stepped in to make it {in_words(size)}?"
}

pub view Coach() {
  <div class="coach" class.problem={@problem is not none}>
    <p role="status">
      if game.open.running {
        "The band is tuning up…"
      } else if game.findings.is_solved {
        "That’s just how it went!"
      } else {
        "{@problem else @prompt}"
      }
    </p>
  </div>
}
