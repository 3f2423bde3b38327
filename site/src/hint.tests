import random
import test_tabs { BrowserTab, css, open_tab }
import ./dancer { Dancer }
import ./helpers { Position, arriving, random_position, seated, small_puzzle }
import ./mark { as_crossings, as_names }
import ./plain
import ./playing { announcement, ask_for, ring, status, write_in }
import ./puzzle_id { Number }
import ./sheet { Sheet }

test "hints alone solve any puzzle, one new name at a time" {
  set_time_limit(2m)
  for level in Level.all {
    puzzle = compose(level, 3)
    var marks = List<Mark>()
    while next_hint(puzzle, marks, [], level.at_once) is some(:deduction(memories, entry)) {
      expect 1 <= memories.size <= level.at_once and not review(puzzle, marks).names.has(entry)
      marks.push(:name(entry))
    }

    expect review(puzzle, marks).is_solved
  }
}

// Starts from some right names, with `per_name` right crossings for each.
fn expect_hints_finish(level: Level, number: Int, seed: Int, per_name: Int = 0) {
  puzzle = compose(level, number)
  answer = plain.names_in(plain.rings_of(puzzle.answer))
  absences = plain.absences_in(plain.rings_of(puzzle.answer))
  var rng = random.new(seed)
  for count in 1..=level.size {
    var marks =
      as_names(rng.sample(answer, count)) + as_crossings(rng.sample(absences, count * per_name))
    while next_hint(puzzle, marks, [], level.at_once) is some(:deduction(_, entry)) {
      expect answer.has(entry) and not review(puzzle, marks).names.has(entry)
      marks.push(:name(entry))
    }

    expect review(puzzle, marks).is_solved
  }
}

test "hints finish an easy puzzle from any right names" (number: Number, seed: Int) {
  for level in [Level.rehearsal, :sunday] { expect_hints_finish(level, number, seed) }
}

test "hints finish a hard puzzle from scattered right names" {
  set_time_limit(2m)
  for number in 1..=8 { expect_hints_finish(:market, number, number) }
  for number in 1..=3 { expect_hints_finish(:festa, number, number) }
}

test "hints finish a puzzle from any right names and crossings" (number: Number, seed: Int) {
  for level in [Level.rehearsal, :sunday] { expect_hints_finish(level, number, seed, per_name: 4) }
}

test "a hint takes the memories that the plain model does, whichever are set aside" (
  number: Number,
  seed: Int,
) {
  set_time_limit(2m)
  Position { level, puzzle, marks, aside } = random_position(number, seed)
  dances = plain.having(plain.every_dance(level.size), marks)
  rest = puzzle.memories.filter(memory => not aside.has(memory))
  found = next_hint(puzzle, marks, aside, level.at_once)
  if plain.fewest_that_settle(dances, rest, level.at_once) is some(fewest) {
    expect found is some(:deduction(memories, _)) and memories == fewest
  } else {
    expect found == next_hint(puzzle, marks, [], level.at_once)
  }
}

test "a wrong name is pointed out before any crossing, and then the earliest wrong crossing" {
  var sheet = Sheet()
  for entry in [seated(3, 1, :nurse), arriving(5, :fisherman), seated(3, 1, :baker)] {
    sheet.cross_out(entry)
  }

  sheet.write(seated(4, 1, :nurse))
  expect next_hint(small_puzzle(), sheet.marks(), [], 1)
    == Hint.mistake(:name(seated(4, 1, :nurse)))
  sheet.rub_out(:seat(4, 1))
  expect next_hint(small_puzzle(), sheet.marks(), [], 1)
    == Hint.mistake(:crossing(arriving(5, :fisherman)))
}

test "the page's hints go up to three memories, and finish the largest puzzle" with test_tabs {
  set_time_limit(2m)
  tab = open_tab("/?puzzle=festa-3")
  var most = 0
  while tab.is_visible("Hint") {
    ask_for(tab, "Hint")
    expect tab.attribute(css("[data-mark].hinted"), "data-mark") == "blank"
    most = max(most, tab.count(css(".memory.hinted")))
    tab.click("Tell me who")
  }

  expect most == 3 and status(tab) == "That’s just how it went!"
}

test "a hint points to a memory and a place before it gives the name" with test_tabs {
  tab = open_tab("/")
  ask_for(tab, "Hint")
  expect status(tab)
    == "Look again at Montse’s memory. It settles the place that’s outlined in blue."
  expect tab.texts(css(".memory.hinted cite")) == ["Montse the mayor"]
  expect tab.attribute(css(".seat.hinted"), "id") == "seat-4-2" and ring(tab, 4) == "M..."
  tab.click("Tell me who")
  expect ring(tab, 4) == "M.N." and tab.count(css(".hinted")) == 0
}

test "a hint finds a wrong name that no one memory objects to" with test_tabs {
  tab = open_tab("/")
  write_in(tab, "seat-4-2", "n")
  write_in(tab, "seat-3-1", "p")
  ask_for(tab, "Hint")
  expect status(tab) == "Pau doesn’t belong in the place that’s outlined in blue."
  tab.click("Remove it")
  expect ring(tab, 3) == "M.." and ring(tab, 4) == "M.N."
}

test "a hint goes when the sheet changes" with test_tabs {
  tab = open_tab("/")
  write_in(tab, "seat-3-1", "b")
  ask_for(tab, "Hint")
  tab.click("Undo")
  expect tab.is_visible("Hint") and tab.count(css(".hinted")) == 0
}

// The painter came late, so the fisherman can only have arrived opposite him in the ring of six.
test "a hint may take two memories, and point to the order of arrival" with test_tabs {
  tab = open_tab("/?puzzle=sunday-2")
  ask_for(tab, "Hint")
  expect status(tab).starts_with("Read the two outlined memories together.")
  expect tab.texts(css(".memory.hinted p")) == [
    "I stepped in directly opposite the painter.",
    "I held the mayor’s hand until the painter arrived.",
  ]
  expect tab.attribute(css(".arrival.hinted"), "aria-label") == "Arrived 6th: empty"
  tab.click("Tell me who")
  expect tab.is_visible("Arrived 6th: Ferran")
}

// The words of each memory that tells a screen reader that it's part of the hint.
fn said_to_be_in_hint(tab: BrowserTab) -> List<Text> {
  tab.texts(css(".memory > div"))
    .filter_map(words => words.strip_suffix(" This is part of the hint.").map(it => Text(it)))
}

test "a screen reader is told a hint's place and memories" with test_tabs {
  tab = open_tab("/?puzzle=sunday-2")
  ask_for(tab, "Hint")
  expect announcement(tab).ends_with("Place: Arrived 6th. Memories: Ferran’s, Berta’s.")
  expect said_to_be_in_hint(tab) == [
    "Ferran the fisherman I stepped in directly opposite the painter.",
    "Berta the baker I held the mayor’s hand until the painter arrived.",
  ]

  ask_for(tab, "Smaller step")
  expect announcement(tab).ends_with("Place: Ring of 6, place 4. Memory: Pau’s.")
  expect tab.name_of(css(".seat.hinted")) == "Ring of 6, place 4: empty"
  expect said_to_be_in_hint(tab)
    == ["Pau the painter When there were six of us, I stood directly opposite the fisherman."]
  tab.click("Cross them out")
  expect said_to_be_in_hint(tab).is_empty() and not announcement(tab).contains("Place:")
}

// A screen reader has to be told of just the place and the memories that are outlined.
fn expect_outlines_told(tab: BrowserTab) {
  expect said_to_be_in_hint(tab).size == tab.count(css(".memory.hinted"))
  expect tab.count(css(".memory.hinted"), showing: "part of the hint")
    == said_to_be_in_hint(tab).size
  if not tab.is_visible(css(".hinted")) {
    expect announcement(tab) == status(tab)
    return
  }

  (told, place) = (announcement(tab), tab.name_of(css("[data-mark].hinted")))
  expect told.contains(place.cut(':').0)

  // It names no other dancer than those on the screen, or it might give the answer away.
  speakers = tab.texts(css(".memory.hinted cite"))
  for dancer in Dancer.all {
    expect told.contains(dancer.given_name)
      == (speakers.has(dancer.full_name()) or status(tab).contains(dancer.given_name))
  }
}

test "a screen reader is told of whatever a hint outlines, for as long as it does" with test_tabs {
  set_time_limit(3m)
  tab = open_tab("/?puzzle={each("rehearsal-1", "sunday-7", "festa-3")}")
  tab.set_frame_rate(5)

  // Berta can't both open the dance and join it, and somebody came fifth.
  write_in(tab, "seat-3-1", "b")
  write_in(tab, "arrival-4", "b")
  tab.focus(css("#arrival-5"))
  for key in ["x", "b", "n", "p", "f", "l", "t", "g"] { tab.press(key) }

  var offers = Set<Text>()
  while tab.is_visible("Hint") {
    for button in ["Hint", css(".memory:first-child button"), "Hint", "Smaller step"] {
      if tab.is_visible(button) { tab.press_in(button, "enter") }
      expect_outlines_told(tab)
    }

    offers.add(tab.name_of(css("#hint")))
    tab.press_in(css("#hint"), "enter")
    expect_outlines_told(tab)
  }

  expect offers.has("Remove it") and offers.has("Tell me who")
}
