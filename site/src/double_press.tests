import random
import test_tabs { BrowserTab, css, open_tab, wait }
import ./playing {
  memories, open_on_phone, outlined_memories, outlined_place, ring, status, write_in,
}
import ./pointer { Pointer, Spot, middle_of }

with test_tabs

fn press_twice(tab: BrowserTab, pointer: Pointer, target: Str, gap: Duration) {
  spot = middle_of(tab, target)
  pointer.press(tab, [spot])
  wait(gap)
  pointer.press(tab, [spot])
}

test "a double tap on Hint leaves the hint showing, and later taps each count" {
  set_time_limit(2m)
  tab = open_on_phone("/?puzzle=rehearsal-1")
  tab.scroll_by(css(".board"), 0.0, each(0.0, 2000.0))
  wait(1s)
  press_twice(tab, :finger, "Hint", 250ms)
  expect outlined_memories(tab)
    == ["Montse: When there were four of us, I stood directly opposite the nurse."]
  expect outlined_place(tab) == "seat-4-2"
  expect memories(tab, ".aside").is_empty() and tab.is_disabled("Start over")

  wait(1s)
  tab.tap("Tell me who")
  expect ring(tab, 4) == "M.N."

  // This brings the first memory between the coach and the names.
  tab.scroll_by(css(".board"), 0.0, tab.bounding_box(css(".memory:first-child")).y - 560.0)
  wait(1s)
  press_twice(tab, :finger, css(".memory:first-child button"), 100ms)
  expect memories(tab, ".aside").size == 2
}

test "a double click on Hint or Smaller step shows the step, and doesn't take it" {
  set_time_limit(2m)
  tab = open_tab("/?puzzle=sunday-2")
  tab.double_click("Hint")
  expect outlined_memories(tab) == [
    "Ferran: I stepped in directly opposite the painter.",
    "Berta: I held the mayor’s hand until the painter arrived.",
  ]
  expect outlined_place(tab) == "arrival-6" and tab.is_disabled("Start over")

  wait(1s)
  tab.double_click("Smaller step")
  [memory] = outlined_memories(tab) else panic("a smaller step has one memory")
  expect memory.starts_with("Pau: When there were six of us")
  expect outlined_place(tab) == "seat-6-3" and tab.is_disabled("Start over")
}

test "a double click on Hint points out a wrong name, and doesn't remove it" {
  tab = open_tab("/?puzzle=rehearsal-1")
  write_in(tab, "seat-5-1", "b")
  tab.double_click("Hint")
  expect status(tab) == "Berta doesn’t belong in the place that’s outlined in blue."
  expect ring(tab, 5) == "MB..."
}

// All that a press could change: what's shown, chosen, outlined, focused and saved, and the scroll.
fn everything(tab: BrowserTab) -> List<Text> {
  [
    tab.screen(),
    outlined_place(tab) else "",
    outlined_memories(tab).join(" "),
    if tab.is_visible(css(":focus")) { tab.name_of(css(":focus")) } else { "" },
    tab.stored(:local, "sardana") else "",
    "{tab.bounding_box(css("h1"))}",
  ]
}

test "a second press on Hint or Smaller step changes nothing, whatever is under it by then" {
  set_time_limit(3m)
  (pointer, width, height) = each(
    (Pointer.finger, 390, 800),
    (Pointer.finger, 700, 340),
    (Pointer.mouse, 800, 900),
    (Pointer.mouse, 1280, 800),
  )
  tab = open_on_phone("/?puzzle=sunday-7")
  tab.set_frame_rate(10)
  tab.resize(width, height)
  var rng = random.new(width), pressed = Set<Text>()
  while tab.is_visible("Hint") {
    tab.scroll_by(css(".tray"), 0.0, F64(rng.below(1200) - 800))
    for button in ["Hint", "Smaller step"] {
      if not tab.is_visible(button) { continue }
      wait(1s)
      scroll_clear_of_names(tab, button)

      // A hand seldom lands twice on the same pixel, and may just miss the button.
      box = tab.bounding_box(button)
      first = Spot {
        x: box.x + box.width * (0.1 + 0.8 * rng.float()),
        y: box.y + box.height * (0.1 + 0.8 * rng.float()),
      }

      second = first.plus(F64(rng.below(21) - 10), F64(rng.below(21) - 10))

      pointer.press(tab, [first])
      wait(Duration.from_ms(50 + rng.below(350)))
      after_one = everything(tab)
      expect tab.count(css("[data-mark].hinted")) == 1
      pointer.press(tab, [second])
      wait(1s)
      expect everything(tab) == after_one
      pressed.add(button)
    }

    tab.press_in(css("#hint"), "enter")
  }

  expect pressed.size == 2
}

fn scroll_clear_of_names(tab: BrowserTab, button: Str) {
  (box, names) = (tab.bounding_box(button), tab.bounding_box(css(".cast")))
  if box.y < 20.0 or (names.y > 200.0 and box.y + box.height > names.y) {
    tab.scroll_by(css(".tray"), 0.0, box.y - 100.0)
    wait(1s)
  }
}

test "a second press that begins within the half second is ignored, however long it's held" {
  tab = open_tab("/?puzzle=rehearsal-1")
  tab.click("Hint")
  wait(450ms)
  tab.pointer_down()
  wait(1s)
  tab.pointer_up()
  expect ring(tab, 4) == "M..." and outlined_place(tab) == "seat-4-2"
}

test "a press in the same spot counts after half a second, whatever was ignored before it" {
  tab = open_tab("/?puzzle=rehearsal-1")
  spot = middle_of(tab, "Hint")
  for (pause, expected) in [(0ms, "M..."), (300ms, "M..."), (220ms, "M.N.")] {
    wait(pause)
    Pointer.mouse.press(tab, [spot])
    expect ring(tab, 4) == expected
  }
}

test "just after Hint, a press elsewhere counts, and so does a key" {
  tab = open_tab("/?puzzle=sunday-2")
  tab.double_click("Hint")
  each(Pointer.all).press(tab, [middle_of(tab, css(".memory:first-child button"))])
  expect memories(tab, ".aside").size == 1

  wait(1s)
  tab.double_click("Hint")
  tab.press("enter")
  expect tab.count(css("[data-mark=written]")) == 1
  for key in ["enter", "space"] { tab.press(key) }
  expect tab.count(css("[data-mark=written]")) == 2
}
