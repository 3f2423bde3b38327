import test_tabs { BrowserTab, css, wait }
import ./playing { crossed, is_on_screen, open_on_phone, ring, write_in }
import ./setter { Level }

with test_tabs

// The hint's place, message and first memory, and then Undo, are one below another on the screen.
fn expect_hint_in_view(tab: BrowserTab) {
  wait(100ms)
  (stage, place) = (tab.bounding_box(css(".stage")), tab.bounding_box(css("[data-mark].hinted")))
  expect place.y >= stage.y and place.y + place.height <= stage.y + stage.height

  var parts = [stage, tab.bounding_box(css(".coach"))].list()
  if not tab.is_visible("Remove it") { parts.push(tab.bounding_boxes(css(".memory.hinted"))[0]) }
  parts.push(tab.bounding_box(css(".cast")))

  var bottom = 0.0
  for part in parts {
    expect part.y >= bottom - 0.5
    bottom = part.y + part.height
  }

  expect is_on_screen(tab, "Undo") and is_on_screen(tab, "Cross out")
  expect tab.bounding_boxes(css(".coach button")).all(box => box.height >= 40.0)
}

fn scroll(tab: BrowserTab, down: F64) {
  tab.scroll_by(css(".board"), 0.0, down)
  wait(1s)
}

test "on a phone, a hint brings its message, its place and its first memory into view" {
  set_time_limit(2m)
  tab = open_on_phone("/?puzzle=festa-3")
  tab.tap("Hint")
  expect_hint_in_view(tab)
  expect tab.is_visible(css("#arrival-5.hinted"))
  expect tab.texts(css(".memory.hinted p")) == ["When I stepped in, that made five of us."]

  tab.tap("Tell me who")
  tab.tap("Hint")
  expect_hint_in_view(tab)
  expect tab.is_visible(css("#seat-4-3.hinted"))
  expect tab.texts(css(".memory.hinted p"))[0]
    == "I held the painter’s hand until the nurse arrived."
}

test "on a phone, a smaller step is brought into view too" {
  set_time_limit(2m)
  tab = open_on_phone("/?puzzle=festa-3")
  write_in(tab, "arrival-5", "p")
  for button in ["Hint", "Smaller step"] {
    tab.tap(button)
    expect_hint_in_view(tab)
    expect not tab.overflows_horizontally(css("html"))
  }

  expect tab.is_visible(css("#seat-3-1.hinted"))
  expect tab.texts(css(".memory.hinted p")) == ["I never held the mayor’s hand."]
  tab.tap("Cross them out")
  expect crossed(tab, "seat-3-1") == "G" and tab.count(css(".initial")) == 1
}

test "every smaller step is in view on a phone, wherever the page was scrolled to" {
  set_time_limit(3m)
  tab = open_on_phone("/?puzzle={each("sunday-7", "market-2")}")
  tab.set_frame_rate(5)
  var down = 2000.0, steps = 0
  while tab.is_visible("Hint") {
    tab.tap("Hint")
    if tab.is_visible("Smaller step") {
      scroll(tab, down)
      tab.tap("Smaller step")
      expect_hint_in_view(tab)
      (down, steps) = (-down, steps + 1)
    }

    tab.tap(css("#hint"))
  }

  expect steps >= 2 and tab.is_visible("Another dance")
}

test "every hint is in view on a phone, wherever the page was scrolled to" {
  set_time_limit(3m)
  level = each(Level.all)
  tab = open_on_phone("/?puzzle={level.name}-2")
  tab.set_frame_rate(5)

  // Berta can't both open the dance and join it, so the hints begin with a mistake.
  write_in(tab, "seat-3-1", "b")
  write_in(tab, "arrival-4", "b")
  var down = 2000.0
  while tab.is_visible("Hint") {
    scroll(tab, down)
    tab.tap("Hint")
    expect_hint_in_view(tab)
    tab.tap(css("#hint"))
    down = -down
  }

  expect tab.is_visible("Another dance")
}

test "on a phone, Undo and the switch are beside the names, and Undo undoes a name with no scrolling" {
  set_time_limit(2m)
  tab = open_on_phone("/?puzzle=festa-3")
  for down in [0.0, 250.0, 2000.0] {
    scroll(tab, down)
    heading = tab.bounding_box(css("h1"))
    expect is_on_screen(tab, "Undo") and is_on_screen(tab, css(".tray"))
    expect is_on_screen(tab, "Cross out")
    for box in [tab.bounding_box(css("#seat-8-4")), tab.bounding_box("Cross out")] {
      expect box.width >= 40.0 and box.height >= 40.0
    }

    tab.tap(css("#seat-8-4"))
    tab.tap("Toni the tailor")
    expect ring(tab, 8) == "M...T..."

    // His name among the dancers is in the same face, at 13 pixels.
    written = tab.bounding_box(css("#seat-8-4 .given-name"))
    expect written.width >= tab.bounding_box(css(".name b", text: "Toni")).width
    tab.tap("Undo")
    expect ring(tab, 8) == "M......." and tab.bounding_box(css("h1")) == heading
  }

  expect tab.bounding_box(css("h1")).y < 0.0 and not tab.overflows_horizontally(css("html"))
}
