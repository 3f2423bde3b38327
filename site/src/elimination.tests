import test_tabs { css, open_tab }
import ./helpers { Position, random_position }
import ./plain
import ./playing { ask_for, crossed, outlined_memories, outlined_place, status }
import ./puzzle_id { Number }

test "the smaller step is the one that the plain model chooses" (number: Number, seed: Int) {
  set_time_limit(2m)
  Position { level, puzzle, marks, aside: some_memories } = random_position(number, seed)
  dances = plain.having(plain.every_dance(level.size), marks)
  for aside in [[], some_memories] {
    found = best_elimination(puzzle, marks, aside).map(step => {
      (step.memory, Set.of(step.ruled_out.map(dancer => Entry { place: step.place, dancer })))
    })

    rest = puzzle.memories.filter(memory => not aside.has(memory))
    expect found == plain.smaller_step(dances, rest)
  }
}

test "smaller steps cross names out, until one memory settles a place" with test_tabs {
  tab = open_tab("/?puzzle=sunday-7")
  for id in ["seat-4-1", "seat-4-3"] {
    ask_for(tab, "Hint")
    expect outlined_memories(tab).size == 2
    ask_for(tab, "Smaller step")
    expect status(tab) == "Berta’s memory rules someone out of the place that’s outlined in blue."
    expect outlined_memories(tab)
      == ["Berta: When there were four of us, I stood directly opposite the painter."]
    expect outlined_place(tab) == id and crossed(tab, id) == ""
    expect tab.texts(css(".coach button")) == ["Cross them out"]
      and tab.is_focused("Cross them out")
    tab.click("Cross them out")
    expect crossed(tab, id) == "NFL"
  }

  ask_for(tab, "Hint")
  expect outlined_memories(tab) == ["Pau: I held the baker’s hand until the nurse arrived."]
  expect tab.texts(css(".memory.hinted cite")) == ["Pau the painter"]
  expect tab.texts(css(".coach button")) == ["Tell me who"]
  tab.click("Undo")
  expect tab.texts(css(".initial")) == ["N", "F", "L"] and crossed(tab, "seat-4-1") == "NFL"
}
