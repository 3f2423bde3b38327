import test_tabs { BrowserTab, css, open_tab, role, wait }
import ./playing {
  choose_level, heading, open_on_desktop, ring, solve_by_hints, solve_first_puzzle, status, turn_to,
  type_number, write_in,
}

with test_tabs

// The buttons that offer a way back to the bookmark.
fn ways_back(tab: BrowserTab) -> List<Text> {
  tab.texts(css("button")).filter(text => text.starts_with("Back to"))
}

// What an address with no puzzle opens.
fn home() -> Text {
  tab = open_tab("/")
  address = tab.address()
  tab.close()
  address.replace("/?puzzle=", "")
}

test "solving a friend's puzzle earns its star, and leaves my bookmark where it was" {
  set_time_limit(2m)
  tab = open_tab("/")
  type_number(tab, "12")
  tab.visit("/?puzzle=rehearsal-5000")
  expect ways_back(tab) == ["Back to No. 12"]
  for seat, name in ["f", "n", "b", "p"] { write_in(tab, "seat-5-{seat + 1}", name) }
  write_in(tab, "arrival-4", "p")
  write_in(tab, "arrival-5", "n")
  for _ in 0..2 {
    expect tab.texts(css(".solved-count")) == ["★1"] and ways_back(tab) == ["Back to No. 12"]
    expect tab.texts(css(".coach button")) == ["Back to No. 12"] and home() == "rehearsal-12"
    tab.reload()
  }

  tab.click("Back to No. 12")
  wait(1s)
  expect tab.address() == "/?puzzle=rehearsal-12" and ways_back(tab).is_empty()
}

test "writing in a linked puzzle sets my bookmark if I have none, and Next moves it" {
  set_time_limit(2m)
  tab = open_tab("/?puzzle=market-7")
  expect ways_back(tab).is_empty() and home() == "rehearsal-1"
  write_in(tab, "seat-7-1", "t")
  choose_level(tab, "Sunday")
  choose_level(tab, "Market day")
  expect tab.address() == "/?puzzle=market-7" and ring(tab, 7) == "MT....."

  tab.visit("/?puzzle=market-30")
  expect ways_back(tab) == ["Back to No. 7"]
  turn_to(tab, "Next")
  expect tab.address() == "/?puzzle=market-31" and ways_back(tab).is_empty()
  expect home() == "market-31"
}

test "an address with no puzzle opens the bookmark that I last turned to or wrote in" {
  set_time_limit(2m)
  tab = open_tab("/")
  tab.set_frame_rate(2)
  solve_first_puzzle(tab)
  tab.click("Another dance")
  wait(1s)
  expect home() == "rehearsal-2"
  choose_level(tab, "Sunday")
  expect home() == "sunday-1"

  // A friend's puzzle isn't one of my bookmarks, but a link to my own bookmark is.
  for (link, expected) in [("rehearsal-9", "sunday-1"), ("rehearsal-2", "rehearsal-2")] {
    tab.visit("/?puzzle={link}")
    expect home() == "sunday-1"
    write_in(tab, "seat-5-1", "f")
    expect home() == expected
  }
}

test "Back and Forward open a puzzle as a link does" {
  tab = open_tab("/?puzzle=rehearsal-4")
  tab.visit("/?puzzle=rehearsal-4#rules")
  turn_to(tab, "Next")
  tab.back()
  wait(1s)
  expect tab.address() == "/?puzzle=rehearsal-4" and ways_back(tab) == ["Back to No. 5"]
}

test "nothing that's done in a linked puzzle moves my bookmark" {
  set_time_limit(2m)
  tab = open_tab("/")
  turn_to(tab, "Next")
  tab.visit("/?puzzle=rehearsal-9")
  write_in(tab, "seat-5-1", "f")
  for button in ["Hint", css(".coach button"), "Undo", "Start over", "Undo", "Redo"] {
    tab.click(button)
    wait(1s)
    expect ways_back(tab) == ["Back to No. 2"]
  }

  choose_level(tab, "Sunday")
  choose_level(tab, "Rehearsal")
  expect tab.address() == "/?puzzle=rehearsal-2"
}

test "only a whole number from 1 to 9999 opens a puzzle" {
  set_time_limit(2m)
  tab = open_tab("/")
  write_in(tab, "seat-5-1", "f")
  tab.click(css("#seat-5-1"))
  tab.click("Puzzle number")
  tab.press("b")
  expect tab.value("Puzzle number") == "b"
  tab.press("backspace")
  for typed in ["0", "10000", "2.5", ""] {
    type_number(tab, typed)
    expect tab.texts(role(:alert)) == ["Choose a number from 1 to 9999."]
    expect tab.address() == "/?puzzle=rehearsal-1" and ring(tab, 5) == "MF..."
  }

  type_number(tab, "9999")
  expect tab.address() == "/?puzzle=rehearsal-9999" and heading(tab) == "No. 9999"
  expect tab.count(role(:alert)) == 0 and home() == "rehearsal-9999"
}

test "Escape, or leaving the number, puts it back" {
  tab = open_tab("/?puzzle=sunday-3")
  for is_escape in [true, false] {
    type_number(tab, "0")
    tab.type("Puzzle number", "25")
    if is_escape { tab.press("escape") } else { tab.focus(css("#seat-3-1")) }
    wait(1s)
    expect heading(tab) == "No. 3" and tab.count(role(:alert)) == 0
    expect tab.address() == "/?puzzle=sunday-3"
  }
}

test "typing a linked puzzle's own number makes it my bookmark, and leaves its Undo" {
  tab = open_tab("/")
  turn_to(tab, "Next")
  tab.visit("/?puzzle=rehearsal-9")
  tab.press_in(css("#seat-5-1"), "f")
  type_number(tab, "9")
  expect ways_back(tab).is_empty() and home() == "rehearsal-9" and tab.is_enabled("Undo")
}

test "no key that's pressed in the number changes the sheet" {
  set_time_limit(2m)
  tab = open_tab("/")
  tab.focus(css("#seat-5-1"))
  for key in ["f", "n", "ctrl+z"] { tab.press(key) }
  for key in ["b", "shift+b", "backspace", "delete", "ctrl+z", "ctrl+shift+z", "escape", "enter"] {
    tab.press_in("Puzzle number", key)
    expect ring(tab, 5) == "MF..."
  }
}

test "a level's last puzzle earns its star, and offers no next one" {
  tab = open_on_desktop("/?puzzle=rehearsal-9999")
  expect tab.is_disabled("Next puzzle")
  solve_by_hints(tab)
  expect heading(tab) == "No. 9999 ★" and status(tab) == "That’s just how it went!"
  expect tab.count(css(".coach button")) == 0 and ways_back(tab).is_empty()
}
