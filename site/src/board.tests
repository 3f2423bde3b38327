import test_tabs { BrowserTab, css }
import ./playing { cross_out_in, crossed, is_on_screen, open_on_phone, ring }
import ./setter { Level }

with test_tabs

// No serif face makes a line taller than this, or "Montse" wider, at 12 pixels.
const line_height = 15.0
const mayor_width = 45.0

// Pointing fails if something else is there, so this finds whether the seat has 40 pixels each way.
fn expect_room_for_finger(tab: BrowserTab, seat: Str) {
  (box, disc) = (tab.bounding_box(css(seat)), tab.bounding_box(css("{seat} > circle")))
  (x, y) = (disc.x - box.x + disc.width / 2.0, disc.y - box.y + disc.height / 2.0)
  for (across, down) in [(20.0, 0.0), (-20.0, 0.0), (0.0, 20.0), (0.0, -20.0)] {
    tab.point_at(css(seat), x + across, y + down)
  }
}

test "on a phone, one tap gives every seat of a ring room for a finger, and large names" {
  set_time_limit(3m)
  level = each(Level.all)
  tab = open_on_phone("/?puzzle={level.name}-3")
  for size in opening_size..=level.size {
    tab.tap(css("#seat-{size}-1"))
    expect tab.attribute(css("#seat-{size}-1"), "aria-pressed") == "true"
    for seat in 1..size { expect_room_for_finger(tab, "#seat-{size}-{seat}") }
    expect tab.bounding_box(css(".ring[data-size='{size}'] .given-name")).width >= mayor_width

    guides = tab.bounding_boxes(css(".guide text, .hand text"))
    expect guides.size == 5 and guides.all(box => box.height >= line_height)
    expect tab.count(css(".ground")) == level.size - 2 and is_on_screen(tab, css(".board"))
  }

  expect tab.bounding_boxes(css(".arrival")).all(box => box.width >= 40.0 and box.height >= 40.0)
  expect not tab.overflows_horizontally(css("html"))
}

test "a ring can be widened for a name that's in hand, by its number or its mayor" {
  set_time_limit(2m)
  tab = open_on_phone("/?puzzle=market-3")
  tab.tap("Toni the tailor")
  tab.tap(css(".band text", text: "4"))
  expect_room_for_finger(tab, "#seat-4-1")
  tab.tap(css(".ring[data-size='6'] .anchor"))
  expect_room_for_finger(tab, "#seat-6-2")
  tab.tap(css("#seat-6-2"))
  expect ring(tab, 6) == "M.T..." and tab.count(css("[data-mark=written]")) == 1
}

test "the rings keep still while a name is dragged over them, and widen where it's dropped" {
  set_time_limit(2m)
  tab = open_on_phone("/?puzzle=market-3")
  before = tab.bounding_box(css("#seat-4-2"))
  tab.hover("Toni the tailor")
  tab.pointer_down()
  for seat in ["#seat-6-3", "#seat-4-2"] { tab.hover(css(seat)) }
  expect tab.bounding_box(css("#seat-4-2")) == before
  tab.pointer_up()
  expect ring(tab, 4) == "M.T."
  expect_room_for_finger(tab, "#seat-4-2")
}

// The initials are at least as large as a line of 12 pixels, and within the place's box.
fn expect_initials_inside(tab: BrowserTab, place: Str, count: Int) {
  (outer, initials) = (tab.bounding_box(css(place)), tab.bounding_boxes(css("{place} .initial")))
  expect initials.size == count
  for box in initials {
    expect box.height >= 14.0
    expect outer.x <= box.x and box.x + box.width <= outer.x + outer.width
    expect outer.y <= box.y and box.y + box.height <= outer.y + outer.height
  }
}

test "on a phone, a place holds all its initials, until its ring is too narrow for them" {
  set_time_limit(2m)
  tab = open_on_phone("/?puzzle=festa-3")
  cross_out_in(tab, "seat-8-4", "bpftg")
  expect_initials_inside(tab, "#seat-8-4", 5)
  cross_out_in(tab, "seat-8-4", "nl")
  expect_initials_inside(tab, "#seat-8-4", 7)
  cross_out_in(tab, "arrival-6", "bnpfltg")
  expect_initials_inside(tab, "#arrival-6", 7)

  tab.tap(css("#seat-4-1"))
  expect crossed(tab, "seat-8-4") == "BNPFLTG" and tab.is_visible(css("#seat-8-4 .has-crossings"))
  expect not tab.overflows_horizontally(css("html"))
}

test "a chosen seat's L and R leave its ring's number in sight" {
  set_time_limit(2m)
  tab = open_on_phone("/?puzzle=festa-3")
  for size in opening_size..=8 {
    tab.tap(css("#seat-{size}-{size - 1}"))
    number = tab.bounding_box(css(".band text", text: "{size}"))
    for hand in tab.bounding_boxes(css(".hand")) {
      expect hand.x >= number.x + number.width
        or number.x >= hand.x + hand.width
        or hand.y >= number.y + number.height
        or number.y >= hand.y + hand.height
    }
  }
}
