import test_tabs { css, open_tab, wait }
import ./playing { arrivals, ring, status }
import ./pointer { Pointer, corner_of, open_for }

with test_tabs

test "a name can be dragged to a seat, or to the order of arrival" {
  tab = open_tab("/")
  tab.resize(1280, 800)
  tab.click("Pau the painter")
  tab.drag("Núria the nurse", css("#seat-4-2"))
  tab.drag("Berta the baker", css("#arrival-5"))
  expect ring(tab, 4) == "M.N." and arrivals(tab) == ".B"
  expect tab.count(css(".table [aria-pressed=true]")) == 0 and tab.count(css(".dragged")) == 0
}

test "a drag that reaches its place in one move leaves nothing chosen" {
  tab = open_tab("/")
  tab.click(css("#seat-3-1"))
  tab.point_at("Pau the painter", 20.0, 20.0)
  tab.pointer_down()
  tab.point_at(css("#arrival-4"), 20.0, 10.0)
  tab.pointer_up()
  expect arrivals(tab) == "P." and tab.count(css(".table [aria-pressed=true]")) == 0
}

test "a name that's dropped on the mayor, or let go with Escape, isn't written" {
  tab = open_tab("/")
  tab.resize(1280, 800)
  tab.click(css("#seat-4-1"))
  tab.drag("Núria the nurse", css(".ring[data-size='4'] .anchor"))

  tab.hover("Berta the baker")
  tab.pointer_down()
  tab.hover(css("#seat-5-1"))
  tab.hover(css("#seat-4-2"))
  expect tab.count(css(".dragged")) == 1 and status(tab) == "Who stood here when four were dancing?"
  tab.press("escape")
  tab.pointer_up()
  expect tab.is_disabled("Undo") and tab.count(css(".dragged")) == 0
  expect tab.count(css(".table [aria-pressed=true]")) == 0
}

test "a name can't be dragged into a puzzle that it's not in" {
  tab = open_tab("/?puzzle=sunday-1")
  tab.resize(1280, 800)

  // The puzzle changes a moment after the click, by when the name has been lifted.
  tab.click(css(".level b", text: "Rehearsal"))
  tab.hover("Laia the librarian")
  tab.pointer_down()
  tab.hover(css("#seat-5-1"))
  wait(1s)
  tab.hover(css("#seat-4-2"))
  expect tab.count(css(".dragged")) == 1 and tab.address() == "/?puzzle=rehearsal-1"
  tab.pointer_up()
  expect ring(tab, 4) == "M..." and tab.is_disabled("Undo")
}

test "a click on a name fills the chosen place, even if the mouse slips" {
  tab = open_tab("/")
  tab.click(css("#seat-4-2"))
  tab.point_at("Núria the nurse", 20.0, 20.0)
  tab.pointer_down()
  tab.point_at("Núria the nurse", 27.0, 20.0)
  tab.pointer_up()
  expect ring(tab, 4) == "M.N."
}

test "a press that stays on a name is a click, whatever was chosen before" {
  set_time_limit(3m)
  pointer = each(Pointer.all)
  tab = open_for(pointer)
  for (across, down) in [(0.0, 0.0), (6.0, 0.0), (-7.0, 7.0), (0.0, -12.0)] {
    for (earlier, written, held) in [
      (css("h1"), "M... ..", "Núria"),
      (css("#seat-4-2"), "M.N. ..", ""),
      (css("#arrival-5"), "M... .N", ""),
      ("Pau the painter", "M... ..", "Núria"),
      ("Núria the nurse", "M... ..", ""),
    ] {
      tab.click(earlier)
      start = corner_of(tab, "Núria the nurse").plus(25.0, 25.0)
      pointer.press(tab, [start, start.plus(across, down)])
      expect "{ring(tab, 4)} {arrivals(tab)}" == written and tab.count(css(".dragged")) == 0
      expect tab.texts(css(".name[aria-pressed=true] b")).join("") == held
      tab.press("escape")
      tab.press("ctrl+z")
    }
  }
}
