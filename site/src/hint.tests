import test_tabs { css, open_tab }
import ./playing { ring, status, write_in }
import ./review { review }
import ./setter { Level, compose }

test "hints alone solve any puzzle, one new name at a time" {
  set_time_limit(2m)
  for level in Level.all {
    puzzle = compose(level, 3)
    var written = List<Entry>()
    while next_hint(puzzle, written, level.at_once) is some(:deduction(memories, entry)) {
      expect 1 <= memories.size <= level.at_once and not review(puzzle, written).names.has(entry)
      written.push(entry)
    }

    expect review(puzzle, written).is_solved
  }
}

test "a hint points to a memory and a place before it gives the name" with test_tabs {
  tab = open_tab("/")
  tab.click("Hint")
  expect status(tab)
    == "Look again at Montse’s memory. It settles the place that’s outlined in blue."
  expect tab.texts(css(".memory.hinted cite")) == ["Montse the mayor"]
  expect tab.attribute(css(".seat.hinted"), "id") == "seat-4-2" and ring(tab, 4) == "M..."
  tab.click("Tell me who")
  expect ring(tab, 4) == "M.N." and tab.count(css(".hinted")) == 0
}

test "a hint finds a wrong name that no one memory objects to" with test_tabs {
  tab = open_tab("/")
  write_in(tab, "seat-4-2", "n")
  write_in(tab, "seat-3-1", "p")
  tab.click("Hint")
  expect status(tab) == "Pau doesn’t belong in the place that’s outlined in blue."
  tab.click("Remove it")
  expect ring(tab, 3) == "M.." and ring(tab, 4) == "M.N."
}

test "a hint goes when the sheet changes" with test_tabs {
  tab = open_tab("/")
  write_in(tab, "seat-3-1", "b")
  tab.click("Hint")
  tab.click("Undo")
  expect tab.is_visible("Hint") and tab.count(css(".hinted")) == 0
}

// The painter came late, so the fisherman can only have arrived opposite him in the ring of six.
test "a hint may take two memories, and point to the order of arrival" with test_tabs {
  tab = open_tab("/?puzzle=sunday-2")
  tab.click("Hint")
  expect status(tab).starts_with("Read the two outlined memories together.")
  expect tab.texts(css(".memory.hinted p")) == [
    "I stepped in directly opposite the painter.",
    "I held the mayor’s hand until the painter arrived.",
  ]
  expect tab.attribute(css(".arrival.hinted"), "aria-label") == "Arrived 6th: empty"
  tab.click("Tell me who")
  expect tab.is_visible("Arrived 6th: Ferran")
}
