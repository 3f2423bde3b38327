import test_tabs { BrowserTab, css, in_row, open_tab, wait }
import ./playing {
  arrivals, ask_for, cross_out_in, crossed, memories, outlined_memories, outlined_place, ring,
  solve_first_puzzle, status, turn_to, write_in,
}

with test_tabs

// The memories of Rehearsal No. 3, in its order.
const three_of_us = "Núria: When there were three of us, the mayor held my right hand."
const montses = "Montse: I held the nurse’s hand until the baker arrived."
const four_of_us = "Núria: When there were four of us, I stood directly opposite the mayor."
const bertas = "Berta: I held the mayor’s hand until the painter arrived."

// This one is from Rehearsal No. 1.
const opposite_nurse = "Montse: When there were four of us, I stood directly opposite the nurse."

fn button(memory: Str, label: Str) -> Text { in_row(memory.cut_text(": ").1 else memory, label) }

fn set_aside(tab: BrowserTab, memory: Str) {
  tab.click(button(memory, "Set aside"))
  expect aside(tab).has(memory)
}

fn bring_back(tab: BrowserTab, memory: Str) {
  tab.click(button(memory, "Bring back"))
  expect not aside(tab).has(memory)
}

fn aside(tab: BrowserTab) -> List<Text> {
  greyed = memories(tab, ".aside")
  expect tab.count(css(".memory button", text: "Bring back")) == greyed.size
  expect tab.count(css(".memory .sr-only", text: "This is set aside.")) == greyed.size
  greyed
}

test "the keyboard sets memories aside, in the puzzle's order, and nothing is saved" {
  tab = open_tab("/?puzzle=rehearsal-3")
  tab.press_in(button(bertas, "Set aside"), "enter")
  tab.press_in(button(montses, "Set aside"), "space")
  expect memories(tab) == [three_of_us, four_of_us, montses, bertas]
  expect aside(tab) == [montses, bertas] and tab.is_focused(button(montses, "Bring back"))
  expect tab.is_disabled("Undo") and tab.is_disabled("Start over")
  expect tab.stored_keys(:local).is_empty() and tab.stored_keys(:session).is_empty()

  tab.reload()
  expect aside(tab).is_empty() and memories(tab) == [three_of_us, montses, four_of_us, bertas]
  set_aside(tab, montses)
  turn_to(tab, "Next")
  expect aside(tab).is_empty()
  turn_to(tab, "Previous")
  expect aside(tab).is_empty() and memories(tab) == [three_of_us, montses, four_of_us, bertas]
}

test "a button keeps the focus as its memory goes down the list and back, however far" {
  set_time_limit(2m)
  tab = open_tab("/?puzzle=rehearsal-3")

  // This moves the test to Chromium, where moving an element can cost it the focus.
  expect not tab.overflows_horizontally(css("html"))
  for memory in [three_of_us, montses, four_of_us, bertas] {
    tab.press_in(button(memory, "Set aside"), "enter")
    expect aside(tab) == [memory] and tab.is_focused(button(memory, "Bring back"))
    tab.press("enter")
    expect aside(tab).is_empty() and tab.is_focused(button(memory, "Set aside"))
  }
}

test "a memory that's set aside still objects and is ticked, until Start over brings it back" {
  tab = open_tab("/")
  set_aside(tab, opposite_nurse)
  write_in(tab, "seat-4-2", "p")
  expect memories(tab, ".aside[data-verdict=broken]") == [opposite_nurse]
  expect status(tab) == "That isn’t how Montse the mayor remembers it."
  ask_for(tab, "Hint")
  expect status(tab) == "Pau doesn’t belong in the place that’s outlined in blue."

  write_in(tab, "seat-4-2", "n")
  expect memories(tab, ".aside[data-verdict=kept]") == [opposite_nurse]
  tab.click("Undo")
  expect ring(tab, 4) == "M.P." and aside(tab) == [opposite_nurse]
  tab.click("Redo")
  expect ring(tab, 4) == "M.N." and aside(tab) == [opposite_nurse]
  tab.click("Start over")
  expect aside(tab).is_empty()
  tab.click("Undo")
  expect ring(tab, 4) == "M.N." and aside(tab).is_empty()
}

// Everything that the sheet decides, and what's saved of it.
fn findings(tab: BrowserTab) -> List<List<Text>> {
  [
    [ring(tab, 3), ring(tab, 4), ring(tab, 5), arrivals(tab), status(tab)],
    tab.texts(css(".initial, .solved-count")),
    tab.texts(css("[data-standing=dimmed] b")),
    memories(tab, "[data-verdict=kept]").sorted(),
    memories(tab, "[data-verdict=broken]").sorted(),
    [tab.stored(:local, "sardana") else panic("nothing was saved")],
  ]
}

test "setting memories aside changes no mark, pencilled or dimmed name, tick, cross or star" {
  tab = open_tab("/")
  solve_first_puzzle(tab)
  tab.click("Start over")
  write_in(tab, "seat-4-2", "n")
  write_in(tab, "seat-4-1", "p")
  write_in(tab, "arrival-4", "n")
  cross_out_in(tab, "seat-5-4", "b")
  before = findings(tab)
  expect before.all(part => not part.is_empty()) and ring(tab, 3) == "Mp."

  listed = memories(tab)
  for memory in listed + listed {
    if aside(tab).has(memory) { bring_back(tab, memory) } else { set_aside(tab, memory) }
    expect findings(tab) == before
  }
}

test "another tab's change to the sheet brings no memory back, and that tab has none aside" {
  (tab, other) = (open_tab("/"), open_tab("/"))
  set_aside(tab, opposite_nurse)
  write_in(other, "seat-4-2", "n")
  wait(1s)
  expect ring(tab, 4) == "M.N." and aside(tab) == [opposite_nurse] and aside(other).is_empty()
}

test "a hint passes over a memory that's set aside, and either button puts the hint away" {
  tab = open_tab("/?puzzle=rehearsal-3")
  set_aside(tab, three_of_us)
  expect memories(tab) == [montses, four_of_us, bertas, three_of_us]
  ask_for(tab, "Hint")
  expect outlined_memories(tab) == [four_of_us] and outlined_place(tab) == "seat-4-2"

  bring_back(tab, three_of_us)
  expect memories(tab)[0] == three_of_us and tab.count(css(".hinted")) == 0
  set_aside(tab, four_of_us)
  ask_for(tab, "Hint")
  expect outlined_memories(tab) == [three_of_us] and outlined_place(tab) == "seat-3-1"
  expect aside(tab) == [four_of_us]

  set_aside(tab, bertas)
  expect tab.count(css(".hinted")) == 0 and tab.is_visible("Hint")
}

test "a hint takes two memories where one that's set aside would have done" {
  tab = open_tab("/?puzzle=sunday-5")
  set_aside(tab, opposite_nurse)
  set_aside(tab, "Núria: When I stepped in, that made four of us.")
  ask_for(tab, "Hint")
  expect outlined_memories(tab) == [
    "Pau: I stepped in directly opposite the fisherman.",
    "Laia: I held the nurse’s hand until the painter arrived.",
  ]
  expect outlined_place(tab) == "arrival-6"
  tab.click("Tell me who")
  expect tab.is_visible("Arrived 6th: Pau") and aside(tab).size == 2
}

test "a smaller step passes over a memory that's set aside" {
  tab = open_tab("/?puzzle=sunday-7")
  set_aside(tab, "Berta: When there were four of us, I stood directly opposite the painter.")
  ask_for(tab, "Hint")
  expect outlined_memories(tab) == [
    "Pau: When there were five of us, the nurse held my left hand.",
    "Núria: I held the painter’s hand until the librarian arrived.",
  ]
  expect outlined_place(tab) == "arrival-6"
  ask_for(tab, "Smaller step")
  expect outlined_memories(tab) == ["Núria: I held the baker’s hand until the fisherman arrived."]
  expect outlined_place(tab) == "arrival-6"
  tab.click("Cross them out")
  expect crossed(tab, "arrival-6") == "BN"
}

test "a hint that can't do without a memory brings back just that one, and says so" {
  tab = open_tab("/?puzzle=rehearsal-3")
  for memory in [four_of_us, three_of_us] { set_aside(tab, memory) }
  ask_for(tab, "Hint")
  expect status(tab)
    == "This hint brings back a memory. "
      + "Look again at Núria’s memory. It settles the place that’s outlined in blue."
  expect outlined_memories(tab) == [three_of_us] and outlined_place(tab) == "seat-3-1"
  expect memories(tab) == [three_of_us, montses, bertas, four_of_us] and aside(tab) == [four_of_us]
  expect tab.is_disabled("Undo") and tab.stored_keys(:local).is_empty()
}

test "hints finish a puzzle though every memory is set aside before each" {
  set_time_limit(2m)
  tab = open_tab("/?puzzle=sunday-7")
  listed = memories(tab)
  var prefaces = Set<Text>()
  while tab.is_visible("Hint") {
    for memory in memories(tab, ":not(.aside)") { set_aside(tab, memory) }
    ask_for(tab, "Hint")
    expect memories(tab) == outlined_memories(tab) + aside(tab)
      and memories(tab).size == listed.size
    prefaces.add(status(tab).cut('.').0)
    tab.click("Tell me who")
  }

  expect status(tab) == "That’s just how it went!"
  expect prefaces.keys() == ["This hint brings back two memories", "This hint brings back a memory"]
}
