import test_tabs { css, open_tab, wait }
import ./playing { choose_level, heading, ring, turn_to, write_in }

with test_tabs

test "each puzzle keeps its own sheet, and each level its bookmark" {
  tab = open_tab("/")
  expect tab.is_disabled("Previous puzzle")
  write_in(tab, "seat-5-1", "f")
  turn_to(tab, "Next")
  expect ring(tab, 5) == "M...." and tab.is_disabled("Undo")
  write_in(tab, "seat-5-2", "p")

  choose_level(tab, "Sunday")
  expect ring(tab, 6) == "M....." and heading(tab) == "No. 1"
  choose_level(tab, "Rehearsal")
  expect ring(tab, 5) == "M.P.." and heading(tab) == "No. 2"
  turn_to(tab, "Previous")
  expect ring(tab, 5) == "MF..."
}

test "the address names the puzzle, and without one the last puzzle comes back" {
  tab = open_tab("/")
  expect tab.address() == "/?puzzle=rehearsal-1"
  choose_level(tab, "Sunday")
  turn_to(tab, "Next")
  expect tab.address() == "/?puzzle=sunday-2"
  memories = tab.texts(css(".memory"))
  expect open_tab(tab.address(), browser: "friend").texts(css(".memory")) == memories
  expect open_tab("/").texts(css(".memory")) == memories
  expect open_tab("/?puzzle=nonsense").texts(css(".memory")) == memories
}

test "the address still names the puzzle after Back over a fragment" {
  tab = open_tab("/?puzzle=rehearsal-1")
  tab.visit("/?puzzle=rehearsal-1#rules")
  turn_to(tab, "Next")
  tab.back()
  wait(1s)
  expect tab.address() == "/?puzzle=rehearsal-1" and heading(tab) == "No. 1"
}

test "the address and the page agree, however the history is walked" {
  set_time_limit(2m)
  tab = open_tab("/")
  for _ in 0..2 {
    tab.visit("{tab.address()}#rules")
    turn_to(tab, "Next")
  }

  for is_back in [true, true, false, true, false, false] {
    if is_back { tab.back() } else { tab.forward() }
    wait(1s)
    number = heading(tab).replace("No. ", "")
    expect tab.address().cut('#').0 == "/?puzzle=rehearsal-{number}"
  }
}
