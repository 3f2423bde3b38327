// The layout for a narrow screen: what stays in view, and when the page scrolls. The sizes of the
// rings themselves are in board.tests.
import test_tabs { BrowserTab, css, open_tab, wait }
import ./playing {
  crossed, is_on_screen, memories, open_on_desktop, open_on_phone, outlined_memories, ring,
  write_in,
}
import ./setter { Level }

with test_tabs

// The hint's place, message and first memory, and then Undo, are one below another on the screen.
// It then waits until the next tap wouldn't be part of a double tap.
fn expect_hint_in_view(tab: BrowserTab) {
  wait(100ms)
  (stage, place) = (tab.bounding_box(css(".stage")), tab.bounding_box(css("[data-mark].hinted")))
  expect place.y >= stage.y and place.y + place.height <= stage.y + stage.height

  var parts = [stage, tab.bounding_box(css(".coach"))].list()
  if not tab.is_visible("Remove it") { parts.push(tab.bounding_boxes(css(".memory.hinted"))[0]) }
  parts.push(tab.bounding_box(css(".cast")))

  var bottom = 0.0
  for part in parts {
    expect part.y >= bottom - 0.5
    bottom = part.y + part.height
  }

  expect is_on_screen(tab, "Undo") and is_on_screen(tab, "Cross out")
  expect tab.bounding_boxes(css(".coach button")).all(box => box.height >= 40.0)
  wait(500ms)
}

fn scroll(tab: BrowserTab, down: F64) {
  tab.scroll_by(css(".board"), 0.0, down)
  wait(1s)
}

test "the largest puzzle fits a phone, with the names in reach" {
  set_time_limit(2m)
  tab = open_tab("/?puzzle=festa-2")
  tab.resize(360, 740)
  expect not tab.overflows_horizontally(css("html"))
  tray = tab.bounding_box(css(".tray"))
  expect tray.y + tray.height <= 741.0
  write_in(tab, "seat-8-7", "g")
  expect ring(tab, 8) == "M......G"
}

test "the switch and Undo share one row, even on the narrowest phone" {
  tab = open_tab("/")
  for width in [320, 360] {
    tab.resize(width, 720)
    expect (tab.bounding_box("Cross out").y - tab.bounding_box("Undo").y).abs() < 5.0
  }
}

test "on a phone, a hint brings its message, its place and its first memory into view" {
  set_time_limit(2m)
  tab = open_on_phone("/?puzzle=festa-3")
  tab.tap("Hint")
  expect_hint_in_view(tab)
  expect tab.is_visible(css("#arrival-5.hinted"))
  expect tab.texts(css(".memory.hinted p")) == ["When I stepped in, that made five of us."]

  tab.tap("Tell me who")
  tab.tap("Hint")
  expect_hint_in_view(tab)
  expect tab.is_visible(css("#seat-4-3.hinted"))
  expect tab.texts(css(".memory.hinted p"))[0]
    == "I held the painter’s hand until the nurse arrived."
}

test "on a phone, a smaller step is brought into view too" {
  set_time_limit(2m)
  tab = open_on_phone("/?puzzle=festa-3")
  write_in(tab, "arrival-5", "p")
  for button in ["Hint", "Smaller step"] {
    tab.tap(button)
    expect_hint_in_view(tab)
    expect not tab.overflows_horizontally(css("html"))
  }

  expect tab.is_visible(css("#seat-3-1.hinted"))
  expect tab.texts(css(".memory.hinted p")) == ["I never held the mayor’s hand."]
  tab.tap("Cross them out")
  expect crossed(tab, "seat-3-1") == "G" and tab.count(css(".initial")) == 1
}

test "every smaller step is in view on a phone, wherever the page was scrolled to" {
  set_time_limit(3m)
  tab = open_on_phone("/?puzzle={each("sunday-7", "market-2")}")
  tab.set_frame_rate(5)
  var down = 2000.0, steps = 0
  while tab.is_visible("Hint") {
    tab.tap("Hint")
    wait(1s)
    if tab.is_visible("Smaller step") {
      scroll(tab, down)
      tab.tap("Smaller step")
      expect_hint_in_view(tab)
      (down, steps) = (-down, steps + 1)
    }

    tab.tap(css("#hint"))
  }

  expect steps >= 2 and tab.is_visible("Another dance")
}

test "every hint is in view on a phone, wherever the page was scrolled to" {
  set_time_limit(3m)
  level = each(Level.all)
  tab = open_on_phone("/?puzzle={level.name}-2")
  tab.set_frame_rate(5)

  // Berta can't both open the dance and join it, so the hints begin with a mistake.
  write_in(tab, "seat-3-1", "b")
  write_in(tab, "arrival-4", "b")
  var down = 2000.0
  while tab.is_visible("Hint") {
    scroll(tab, down)
    tab.tap("Hint")
    expect_hint_in_view(tab)
    tab.tap(css("#hint"))
    down = -down
  }

  expect tab.is_visible("Another dance")
}

test "on a phone, Undo and the switch are beside the names, and Undo undoes a name with no scrolling" {
  set_time_limit(2m)
  tab = open_on_phone("/?puzzle=festa-3")
  for down in [0.0, 250.0, 2000.0] {
    scroll(tab, down)
    heading = tab.bounding_box(css("h1"))
    expect is_on_screen(tab, "Undo") and is_on_screen(tab, css(".tray"))
    expect is_on_screen(tab, "Cross out")
    for box in [tab.bounding_box(css("#seat-8-4")), tab.bounding_box("Cross out")] {
      expect box.width >= 40.0 and box.height >= 40.0
    }

    tab.tap(css("#seat-8-4"))
    tab.tap("Toni the tailor")
    expect ring(tab, 8) == "M...T..."

    // His name among the dancers is in the same face, at 13 pixels.
    written = tab.bounding_box(css("#seat-8-4 .given-name"))
    expect written.width >= tab.bounding_box(css(".name b", text: "Toni")).width
    tab.tap("Undo")
    expect ring(tab, 8) == "M......." and tab.bounding_box(css("h1")) == heading
  }

  expect tab.bounding_box(css("h1")).y < 0.0 and not tab.overflows_horizontally(css("html"))
}

// Whether all of an element is between the coach and the names.
fn is_in_view(tab: BrowserTab, selector: Str) -> Bool {
  (coach, box) = (tab.bounding_box(css(".coach")), tab.bounding_box(css(selector)))
  box.y >= coach.y + coach.height and box.y + box.height <= tab.bounding_box(css(".cast")).y
}

// Scrolls a memory to `top`, as far as the page allows, and presses its button. The list has to
// stay where it was. Just under the coach is 560.
fn flip(tab: BrowserTab, memory: Str, top: F64 = 560.0, by_key: Bool = false) {
  tab.scroll_by(css(".tray"), 0.0, tab.bounding_box(css(memory)).y - top)
  wait(1s)
  list = tab.bounding_box(css(".memories"))
  button = css("{memory} button")
  if by_key { tab.press_in(button, "enter") } else { tab.tap(button) }
  wait(1s)
  expect tab.bounding_box(css(".memories")) == list and tab.is_focused(button)
}

test "on a phone, the memories that aren't set aside come into view, and so do their hints" {
  set_time_limit(2m)
  tab = open_on_phone("/?puzzle=festa-3")
  write_in(tab, "arrival-5", "p")
  flip(tab, "#memory-0")
  flip(tab, "#memory-1")
  expect memories(tab, ".aside")
    == ["Gemma: I never held the mayor’s hand.", "Pau: When I stepped in, that made five of us."]
  expect tab.attribute(css("#memory-1"), "data-verdict") == "kept"
  laias = "Laia: When there were eight of us, I stood directly opposite the baker."
  expect memories(tab)[0] == laias and is_in_view(tab, ".memory:first-child")

  for button in ["Hint", "Smaller step"] {
    tab.tap(button)
    expect_hint_in_view(tab)
  }

  expect outlined_memories(tab) == [laias] and tab.is_visible(css("#seat-8-4.hinted"))
  tab.tap("Cross them out")
  expect crossed(tab, "seat-8-4") == "BL" and not tab.overflows_horizontally(css("html"))

  words = tab.bounding_boxes(css(".memory :is(cite, p, .verdict svg)"))
  for box in tab.bounding_boxes(css(".memory button")) {
    expect box.width >= 40.0 and box.height >= 40.0 and not words.any(other => other.overlaps(box))
  }
}

test "on a phone, the page doesn't scroll after a memory that goes or comes back" {
  set_time_limit(2m)
  tab = open_on_phone("/?puzzle=festa-3")
  tab.set_frame_rate(5)

  // On its side, a phone can have the memory at the very top, where the browser would follow it.
  (width, height, top) = each((390, 800, 560.0), (700, 340, -2.0))
  tab.resize(width, height)
  for at in [0, 3, 1, 6, 2, 0, 6, 3] { flip(tab, "#memory-{at}", top, by_key: at == 3) }
  expect tab.count(css(".memory.aside")) == 2
}

test "on a phone, quick taps in one spot set aside one memory after another" {
  set_time_limit(2m)
  tab = open_on_phone("/?puzzle=festa-3")
  scroll(tab, 150.0)
  for _ in 0..3 { tab.tap(css(".memory:first-child button")) }
  expect tab.count(css(".memory.aside")) == 3
}

test "on a phone, a memory's button isn't hidden when the keyboard reaches it" {
  set_time_limit(2m)
  tab = open_on_phone("/?puzzle=festa-3")
  tab.focus("Hint")
  for key in List.filled(7, "tab") + List.filled(6, "shift+tab") {
    tab.press(key)
    wait(100ms)
    expect is_in_view(tab, ".memory button:focus")
  }
}

test "on a phone, a hint that brings its memories back is in view, wherever the page was" {
  set_time_limit(2m)
  tab = open_on_phone("/?puzzle=festa-3")
  tab.set_frame_rate(5)
  write_in(tab, "arrival-5", "p")
  for at in 0..7 { flip(tab, "#memory-{at}") }
  scroll(tab, each(-2000.0, 2000.0))
  tab.tap("Hint")
  expect_hint_in_view(tab)
  expect tab.count(css(".memory.hinted")) == 3 and tab.count(css(".memory.aside")) == 4
}

test "the guide speaks of tapping a ring only while the window is at most 960 pixels wide" {
  tab = open_on_desktop("/")
  for width in [961, 960, 961] {
    tab.resize(width, 800)
    wait(100ms)
    expect tab.is_visible("Tap a ring to widen it.") == (width == 960)
  }
}

test "a hint scrolls to its memory only on a screen that's at least 720 pixels high" {
  set_time_limit(2m)
  height = each(720, 719)
  tab = open_on_phone("/?puzzle=festa-3")
  tab.resize(390, height)
  scroll(tab, 100.0)
  expect tab.bounding_box(css("html")).y == -100.0
  tab.tap("Hint")
  wait(1s)
  expect outlined_memories(tab) == ["Pau: When I stepped in, that made five of us."]
  top = tab.bounding_box(css("html")).y
  expect if height == 720 {
    top < -100.0 and is_in_view(tab, ".memory.hinted")
  } else {
    top == -100.0
  }
}
