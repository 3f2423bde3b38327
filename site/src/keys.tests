import test_tabs { css, open_tab }
import ./playing { arrivals, ring }

with test_tabs

test "the arrow keys go round a ring past the mayor, and from ring to ring" {
  tab = open_tab("/")
  tab.focus(css("#seat-3-1"))
  for (key, id) in [
    ("down", "seat-3-1"),
    ("left", "seat-3-2"),
    ("up", "seat-4-3"),
    ("up", "seat-5-4"),
    ("up", "seat-5-4"),
    ("right", "seat-5-1"),
    ("right", "seat-5-2"),
    ("down", "seat-4-2"),
  ] {
    tab.press(key)
    expect tab.is_focused(css("#{id}")) and tab.attribute(css("#{id}"), "aria-pressed") == "true"
  }
}

test "an initial writes a name, and the usual keys rub it out and undo" {
  tab = open_tab("/")
  tab.focus(css("#seat-5-1"))
  for (key, expected) in [
    ("b", "MB..."),
    ("f", "MF..."),
    ("backspace", "M...."),
    ("ctrl+z", "MF..."),
    ("ctrl+shift+z", "M...."),
  ] {
    tab.press(key)
    expect ring(tab, 5) == expected
  }

  tab.focus(css("#arrival-5"))
  tab.press("b")
  expect arrivals(tab) == ".B"
}

test "the mayor, and people who aren't in this dance, can't be typed" {
  tab = open_tab("/")
  tab.focus(css("#seat-5-1"))
  for key in ["m", "g", "x"] { tab.press(key) }
  expect ring(tab, 5) == "M...."
}

test "Backspace rubs out a name that Enter has just written" {
  tab = open_tab("/")
  tab.press("n")
  tab.press_in(css("#seat-4-1"), "enter")
  expect ring(tab, 4) == "MN.."
  tab.press("backspace")
  expect ring(tab, 4) == "M..."
}

test "the place that has the focus is rubbed out, whichever keys came before" {
  set_time_limit(3m)
  tab = open_tab("/")
  before: List<Text> = ["enter", "escape", "b", "shift"]
  for id in ["seat-4-1", "arrival-5"] {
    tab.focus(css("#{id}"))
    for first in before {
      for second in before {
        for key in ["enter", "n", first, second, "backspace"] { tab.press(key) }
        expect tab.attribute(css("#{id}"), "data-mark") == "blank"
        tab.press("escape")
      }
    }
  }
}

test "a capital initial writes a name too" {
  tab = open_tab("/")
  tab.press_in(css("#seat-5-1"), "shift+b")
  expect ring(tab, 5) == "MB..."
}

test "every newcomer's initial writes their name, in either case" {
  set_time_limit(2m)
  tab = open_tab("/?puzzle=festa-2")
  tab.focus(css("#seat-8-1"))
  for modifier in ["", "shift+"] {
    for initial in ["b", "n", "p", "f", "l", "t", "g"] {
      tab.press(modifier + initial)
      expect ring(tab, 8) == "M{initial.upper_ascii()}......"
    }
  }
}

test "Alt and Left, which is the browser's Back, isn't taken for a move round the ring" {
  tab = open_tab("/")
  tab.press_in(css("#seat-5-2"), "alt+left")
  expect tab.is_focused(css("#seat-5-2"))
}

test "a seat leaves every chord of its keys to the browser" {
  tab = open_tab("/")
  tab.press("n")
  tab.focus(css("#seat-4-2"))
  for modifier in ["alt", "ctrl", "meta"] {
    for key in ["left", "right", "up", "down", "enter", "space"] {
      tab.press("{modifier}+{key}")
      expect tab.is_focused(css("#seat-4-2")) and ring(tab, 4) == "M..."
    }
  }
}
