// Crossing out, as a player meets it. The first puzzle's rings are mfp, mfnp and mfnpb.
import test_tabs { BrowserTab, css, open_tab, wait }
import ./playing {
  arrivals, ask_for, cross_out_in, crossed, heading, ring, status, turn_to, write_in,
}

with test_tabs

fn speakers(tab: BrowserTab, verdict: Str) -> List<Text> {
  tab.texts(css("[data-verdict={verdict}] cite"))
}

// The names to choose from that are dimmed, and then those that are struck through.
fn standings(tab: BrowserTab) -> Text {
  ["dimmed", "crossed_out"]
    .map(kind => tab.texts(css("[data-standing={kind}] b")).join(" "))
    .join("/")
}

// What a screen reader says after a control's name.
fn description(tab: BrowserTab, control: Str) -> Text {
  id = tab.attribute(control, "aria-describedby") else return ""
  tab.texts(css("#{id}")).join("")
}

test "crossings pencil a name and tick a memory, and can be undone, reloaded and rubbed out" {
  tab = open_tab("/")
  expect not tab.is_checked("Cross out")
  cross_out_in(tab, "seat-4-2", "bp")
  expect tab.is_visible("Ring of 4, place 3: empty. Crossed out: Berta, Pau")
  expect tab.texts(css("#seat-4-2 .initial")) == ["B", "P"]
  expect status(tab) == "Who didn’t stand here when four were dancing?"
  expect tab.count(css("[data-mark=pencilled]")) == 0
  tab.click("Ferran the fisherman")
  expect ring(tab, 4) == "M.n." and speakers(tab, "kept") == ["Montse the mayor"]
  tab.click("Undo")
  expect ring(tab, 4) == "M..." and speakers(tab, "kept") == [] and crossed(tab, "seat-4-2") == "BP"

  tab.reload()
  expect crossed(tab, "seat-4-2") == "BP" and not tab.is_checked("Cross out")
  tab.click(css("#seat-4-2"))
  for button in ["Rub out", "Start over"] {
    tab.click(button)
    expect crossed(tab, "seat-4-2") == "" and tab.is_disabled(button)
    tab.click("Undo")
    expect crossed(tab, "seat-4-2") == "BP"
  }
}

test "choosing a place strikes through its crossings, and dims the other names that aren't open" {
  tab = open_tab("/")
  write_in(tab, "arrival-5", "b")
  for (id, expected) in [("arrival-5", "/"), ("seat-5-1", "/"), ("arrival-4", "Berta/")] {
    tab.click(css("#{id}"))
    expect standings(tab) == expected
  }

  for key in ["x", "p", "f"] { tab.press(key) }
  expect standings(tab) == "Berta/Pau Ferran" and arrivals(tab) == "nB"
  expect ["Berta the baker", "Núria the nurse", "Pau the painter"].map(
    name => description(tab, name)
  ) == ["Can’t be here, by your other marks", "", "Crossed out here"]
  tab.click(css("#seat-3-1"))
  expect standings(tab) == "Berta Núria/"

  // Both kinds can still be chosen.
  tab.press("x")
  tab.click("Berta the baker")
  write_in(tab, "arrival-4", "p")
  expect ring(tab, 3) == "MB." and arrivals(tab) == "PB" and standings(tab) == "/"
}

test "a hint lifts one wrong crossing, and a name and its crossing replace each other" {
  tab = open_tab("/")
  cross_out_in(tab, "seat-4-2", "np")
  expect speakers(tab, "broken") == ["Montse the mayor"]
  ask_for(tab, "Hint")
  expect status(tab) == "A crossing is wrong in the place that’s outlined in blue."
  expect tab.attribute(css(".hinted"), "id") == "seat-4-2"
  tab.click("Remove it")
  expect crossed(tab, "seat-4-2") == "P"

  tab.click("Undo")
  expect crossed(tab, "seat-4-2") == "NP"
  tab.click("Cross out")
  write_in(tab, "seat-4-2", "n")
  expect ring(tab, 4) == "M.N." and crossed(tab, "seat-4-2") == "P"
  expect speakers(tab, "kept") == ["Montse the mayor"]
  cross_out_in(tab, "seat-4-2", "n")
  expect ring(tab, 4) == "M..." and crossed(tab, "seat-4-2") == "NP"
  expect speakers(tab, "broken") == ["Montse the mayor"]
}

test "a clash marks just the names and crossings that it needs" {
  tab = open_tab("/")
  write_in(tab, "seat-3-1", "f")
  cross_out_in(tab, "arrival-5", "p")
  cross_out_in(tab, "seat-4-2", "f")
  expect ring(tab, 4) == "Mf.."
  cross_out_in(tab, "seat-4-1", "f")
  expect status(tab)
    == "No ring can grow like that. The names and crossings marked “!” can’t all be right."
  expect tab.count(css("[data-mark=clashing]")) == 3
  expect tab.texts(css(".initial.clashing")) == ["F", "F"]
  expect tab.is_visible("Ring of 3, place 2: Ferran, clashing")
  expect tab.is_visible("Ring of 4, place 2: empty. Crossed out: Ferran (clashing)")
  expect tab.is_visible("Ring of 4, place 3: empty. Crossed out: Ferran (clashing)")
  expect tab.is_visible("Arrived 5th: empty. Crossed out: Pau")
  expect tab.count(css("[data-mark=pencilled]")) == 0 and speakers(tab, "open").size == 4
  expect standings(tab) == "/Ferran"

  tab.click("Start over")
  cross_out_in(tab, "arrival-4", "bnpf")
  expect status(tab) == "No ring can grow like that. The crossings marked “!” can’t all be right."
}

test "a place's other crossings aren't blamed for a clash" {
  tab = open_tab("/")
  write_in(tab, "seat-3-1", "f")
  cross_out_in(tab, "seat-4-2", "bf")
  cross_out_in(tab, "seat-4-1", "f")
  expect tab.is_visible("Ring of 4, place 3: empty. Crossed out: Berta, Ferran (clashing)")
  expect tab.texts(css("#seat-4-2 .initial.clashing")) == ["F"]
}

test "an empty place shows its initials, and a filled one a sign that it has some" {
  id = each("seat-3-1", "arrival-5")
  tab = open_tab("/")
  cross_out_in(tab, id, "pn")
  expect tab.texts(css("#{id} .initial")) == ["N", "P"]
  expect tab.count(css("#{id} .has-crossings")) == 0
  for key in ["x", "f"] { tab.press(key) }
  expect tab.count(css("#{id} .initial")) == 0 and tab.is_visible(css("#{id} .has-crossings"))
}

test "a crossing can be what solves a puzzle" {
  tab = open_tab("/")
  tab.set_frame_rate(2)
  for seat, name in ["f", "n", "p"] { write_in(tab, "seat-5-{seat + 1}", name) }
  write_in(tab, "arrival-5", "b")
  cross_out_in(tab, "arrival-4", "f")
  expect ring(tab, 3) == "Mf." and heading(tab) == "No. 1"
  tab.click("Pau the painter")
  expect status(tab) == "That’s just how it went!" and heading(tab) == "No. 1 ★"
  wait(2s)
  expect tab.is_visible(css(".scene"))
}

test "X flips the switch, and a key that's held down counts once" {
  tab = open_tab("/")
  tab.focus(css("#seat-4-1"))
  for key in ["x", "b"] {
    tab.key_down(key)
    tab.key_repeat(key)
    tab.key_up(key)
  }

  expect tab.is_checked("Cross out") and crossed(tab, "seat-4-1") == "B"
  tab.press_in("Cross out", "shift+x")
  expect not tab.is_checked("Cross out")
  tab.press_in("Puzzle number", "x")
  expect not tab.is_checked("Cross out")
}

test "the switch is off in the next puzzle, but another tab's change leaves it on" {
  tab = open_tab("/")
  tab.press("x")
  cross_out_in(open_tab("/"), "seat-4-1", "b")
  wait(1s)
  expect tab.is_checked("Cross out") and crossed(tab, "seat-4-1") == "B"
  turn_to(tab, "Next")
  expect not tab.is_checked("Cross out") and crossed(tab, "seat-4-1") == ""
}

test "a hint writes its name while the switch is on, and Rub out leaves the crossings under it" {
  tab = open_tab("/")
  cross_out_in(tab, "seat-4-2", "b")
  ask_for(tab, "Hint")
  tab.click("Tell me who")
  expect ring(tab, 4) == "M.N." and tab.is_checked("Cross out")
  tab.click(css("#seat-4-2"))
  tab.click("Rub out")
  expect ring(tab, 4) == "M..." and crossed(tab, "seat-4-2") == "B"
}
