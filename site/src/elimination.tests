import random
import test_tabs { BrowserTab, css, open_tab }
import ./mark { as_crossings, as_names }
import ./plain
import ./playing { ask_for, crossed, status }
import ./progress { Number }
import ./setter { Level, compose }

test "the smaller step is the one that the plain model chooses" (number: Number, seed: Int) {
  set_time_limit(2m)
  var rng = random.new(seed)
  level = if rng.below(4) == 0 { Level.sunday } else { Level.rehearsal }
  puzzle = compose(level, number)
  answer = plain.rings_of(puzzle.answer)
  (written, crossed_out) = (rng.below(4), rng.below(16))
  marks = as_names(rng.sample(plain.names_in(answer), written))
    + as_crossings(rng.sample(plain.absences_in(answer), crossed_out))
  count = if rng.below(2) == 0 { 0 } else { rng.below(puzzle.memories.size + 1) }
  aside = rng.sample(puzzle.memories, count)

  found = best_elimination(puzzle, marks, aside).map(step => {
    (step.memory, Set.of(step.ruled_out.map(dancer => Entry { place: step.place, dancer })))
  })

  rest = puzzle.memories.filter(memory => not aside.has(memory))
  expect found == plain.smaller_step(plain.having(plain.every_dance(level.size), marks), rest)
}

fn outlined(tab: BrowserTab) -> List<Text> { tab.texts(css(".memory.hinted p")) }

test "smaller steps cross names out, until one memory settles a place" with test_tabs {
  tab = open_tab("/?puzzle=sunday-7")
  for id in ["seat-4-1", "seat-4-3"] {
    ask_for(tab, "Hint")
    expect outlined(tab).size == 2
    ask_for(tab, "Smaller step")
    expect status(tab) == "Berta’s memory rules someone out of the place that’s outlined in blue."
    expect outlined(tab) == ["When there were four of us, I stood directly opposite the painter."]
    expect tab.attribute(css("[data-mark].hinted"), "id") == id and crossed(tab, id) == ""
    expect tab.texts(css(".coach button")) == ["Cross them out"]
      and tab.is_focused("Cross them out")
    tab.click("Cross them out")
    expect crossed(tab, id) == "NFL"
  }

  ask_for(tab, "Hint")
  expect outlined(tab) == ["I held the baker’s hand until the nurse arrived."]
  expect tab.texts(css(".memory.hinted cite")) == ["Pau the painter"]
  expect tab.texts(css(".coach button")) == ["Tell me who"]
  tab.click("Undo")
  expect tab.texts(css(".initial")) == ["N", "F", "L"] and crossed(tab, "seat-4-1") == "NFL"
}
