import test_tabs { BrowserTab, css, open_tab, wait }
import ./playing { memories, open_on_phone, ring, status, write_in }

with test_tabs

// A point of the window, which stays where it is however the page moves.
type Spot { x: F64, y: F64 }

fn middle_of(tab: BrowserTab, target: Str) -> Spot {
  box = tab.bounding_box(target)
  Spot { x: box.x + box.width / 2.0, y: box.y + box.height / 2.0 }
}

type Pointer = mouse | finger

// Presses whatever is at the spot.
fn press(tab: BrowserTab, pointer: Pointer, spot: Spot) {
  page = tab.bounding_box(css("html"))
  match pointer {
    :mouse => {
      tab.point_at(css("html"), spot.x - page.x, spot.y - page.y)
      tab.pointer_down()
      tab.pointer_up()
    }
    :finger => {
      tab.finger_down(css("html"), spot.x - page.x, spot.y - page.y)
      tab.finger_up()
    }
  }
}

fn press_twice(tab: BrowserTab, pointer: Pointer, target: Str, gap: Duration) {
  spot = middle_of(tab, target)
  press(tab, pointer, spot)
  wait(gap)
  press(tab, pointer, spot)
}

fn outlined_place(tab: BrowserTab) -> Text? { tab.attribute(css("[data-mark].hinted"), "id") }

test "a double tap on Hint leaves the hint showing, and later taps each count" {
  set_time_limit(2m)
  tab = open_on_phone("/?puzzle=rehearsal-1")
  tab.scroll_by(css(".board"), 0.0, each(0.0, 2000.0))
  wait(1s)
  press_twice(tab, :finger, "Hint", 250ms)
  expect memories(tab, ".hinted")
    == ["Montse: When there were four of us, I stood directly opposite the nurse."]
  expect outlined_place(tab) == "seat-4-2"
  expect memories(tab, ".aside").is_empty() and tab.is_disabled("Start over")

  wait(1s)
  tab.tap("Tell me who")
  expect ring(tab, 4) == "M.N."
  tab.scroll_by(css(".board"), 0.0, -2000.0)
  wait(1s)
  press_twice(tab, :finger, css(".memory:first-child button"), 100ms)
  expect memories(tab, ".aside").size == 2
}

test "a double click on Hint or Smaller step shows the step, and doesn't take it" {
  set_time_limit(2m)
  tab = open_tab("/?puzzle=sunday-2")
  tab.double_click("Hint")
  expect memories(tab, ".hinted") == [
    "Ferran: I stepped in directly opposite the painter.",
    "Berta: I held the mayor’s hand until the painter arrived.",
  ]
  expect outlined_place(tab) == "arrival-6" and tab.is_disabled("Start over")

  wait(1s)
  tab.double_click("Smaller step")
  [memory] = memories(tab, ".hinted") else panic("a smaller step has one memory")
  expect memory.starts_with("Pau: When there were six of us")
  expect outlined_place(tab) == "seat-6-3" and tab.is_disabled("Start over")
}

test "a double click on Hint points out a wrong name, and doesn't remove it" {
  tab = open_tab("/?puzzle=rehearsal-1")
  write_in(tab, "seat-5-1", "b")
  tab.double_click("Hint")
  expect status(tab) == "Berta doesn’t belong in the place that’s outlined in blue."
  expect ring(tab, 5) == "MB..."
}
