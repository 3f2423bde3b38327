import test_tabs { css, open_tab, wait }
import ./playing { arrivals, ring, status }

with test_tabs

test "a name can be dragged to a seat, or to the order of arrival" {
  tab = open_tab("/")
  tab.resize(1280, 800)
  tab.click("Pau the painter")
  tab.drag("Núria the nurse", css("#seat-4-2"))
  tab.drag("Berta the baker", css("#arrival-5"))
  expect ring(tab, 4) == "M.N." and arrivals(tab) == ".B"
  expect tab.count(css(".table [aria-pressed=true]")) == 0 and tab.count(css(".dragged")) == 0
}

test "a name that's dropped on the mayor, or let go with Escape, isn't written" {
  tab = open_tab("/")
  tab.resize(1280, 800)
  tab.click(css("#seat-4-1"))
  tab.drag("Núria the nurse", css(".ring[data-size='4'] .anchor"))

  tab.hover("Berta the baker")
  tab.pointer_down()
  tab.hover(css("#seat-5-1"))
  tab.hover(css("#seat-4-2"))
  expect tab.count(css(".dragged")) == 1 and status(tab) == "Who stood here when four were dancing?"
  tab.press("escape")
  tab.pointer_up()
  expect tab.is_disabled("Undo") and tab.count(css(".dragged")) == 0
  expect tab.count(css(".table [aria-pressed=true]")) == 0
}

test "a name can't be dragged into a puzzle that it's not in" {
  tab = open_tab("/?puzzle=sunday-1")
  tab.resize(1280, 800)

  // The puzzle changes a moment after the click, by when the name has been lifted.
  tab.click(css(".level b", text: "Rehearsal"))
  tab.hover("Laia the librarian")
  tab.pointer_down()
  tab.hover(css("#seat-5-1"))
  wait(1s)
  tab.hover(css("#seat-4-2"))
  expect tab.count(css(".dragged")) == 1 and tab.address() == "/?puzzle=rehearsal-1"
  tab.pointer_up()
  expect ring(tab, 4) == "M..." and tab.is_disabled("Undo")
}
