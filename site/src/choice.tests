// What stays chosen, as a player meets it.
import test_tabs { BrowserTab, css, open_tab, wait }
import ./playing {
  arrivals, ask_for, choose_level, chosen, cross_out_in, crossed, heading, open_on_desktop,
  open_solved, ring, solve_by_hints, status, write_in,
}
import ./pointer { Pointer, Spot, corner_of, middle_of, open_for }

with test_tabs

const nuria = "Núria the nurse"

// The ways to choose nothing, either kind of place, the name that's dragged, or another.
fn choices() -> List<Text> {
  [css("h1"), css("#seat-4-1"), css("#arrival-5"), nuria, "Berta the baker"]
}

// Returns what's then chosen.
fn choose(tab: BrowserTab, choice: Str) -> List<Text> {
  tab.press("escape")
  tab.click(choice)
  expect chosen(tab).is_empty() == (choice == css("h1"))
  chosen(tab)
}

type Ending = let_go | escape | held_escape | interrupted

// Lifts Núria's name, and takes it over the middle of each target.
fn carry_over(tab: BrowserTab, pointer: Pointer, route: [Text]) {
  name = corner_of(tab, nuria)
  lifting: List<Spot> = [name.plus(25.0, 10.0), name.plus(25.0, 22.0)]
  pointer.hold(tab, lifting + route.map(target => middle_of(tab, target)))
  expect tab.count(css(".dragged")) == 1
}

fn drag_over(tab: BrowserTab, pointer: Pointer, route: [Text], ending: Ending) {
  carry_over(tab, pointer, route)
  match ending {
    :let_go => {}
    :escape => tab.press("escape")
    :held_escape => {
      tab.key_down("escape")
      tab.key_repeat("escape")
      tab.key_up("escape")
    }
    :interrupted => return tab.cancel_touch()
  }

  pointer.let_go(tab)
}

test "a name that's chosen twice is put down again" {
  tab = open_tab("/")
  tab.click("Berta the baker")
  tab.click("Berta the baker")
  tab.click(css("#seat-3-1"))
  expect ring(tab, 3) == "M.."
}

test "a name that's been picked up waits for Enter, or is dropped by Escape" {
  tab = open_tab("/")
  tab.press("n")
  tab.focus(css("#seat-4-1"))
  tab.press("right")
  tab.press("enter")
  expect ring(tab, 4) == "M.N."

  tab.press("b")
  expect status(tab) == "Now choose a place for Berta."
  tab.press("escape")
  tab.click(css("#seat-4-1"))
  expect ring(tab, 4) == "M.N."
}

test "a name that's been picked up isn't carried to a puzzle that it's not in" {
  tab = open_tab("/?puzzle=sunday-1")
  tab.click("Laia the librarian")
  choose_level(tab, "Rehearsal")
  tab.click(css("#seat-5-1"))
  expect ring(tab, 5) == "M...."
}

test "a click on a name fills the chosen place, even if the mouse slips" {
  tab = open_tab("/")
  tab.click(css("#seat-4-2"))
  tab.point_at("Núria the nurse", 20.0, 20.0)
  tab.pointer_down()
  tab.point_at("Núria the nurse", 27.0, 20.0)
  tab.pointer_up()
  expect ring(tab, 4) == "M.N."
}

test "a press that stays on a name is a click, whatever was chosen before" {
  set_time_limit(3m)
  pointer = each(Pointer.all)
  tab = open_for(pointer)
  for (across, down) in [(0.0, 0.0), (6.0, 0.0), (-7.0, 7.0), (0.0, -12.0)] {
    for (earlier, written, held) in [
      (css("h1"), "M... ..", "Núria"),
      (css("#seat-4-2"), "M.N. ..", ""),
      (css("#arrival-5"), "M... .N", ""),
      ("Pau the painter", "M... ..", "Núria"),
      ("Núria the nurse", "M... ..", ""),
    ] {
      tab.click(earlier)
      start = corner_of(tab, "Núria the nurse").plus(25.0, 25.0)
      pointer.press(tab, [start, start.plus(across, down)])
      expect "{ring(tab, 4)} {arrivals(tab)}" == written and tab.count(css(".dragged")) == 0
      expect tab.texts(css(".name[aria-pressed=true] b")).join("") == held
      tab.press("escape")
      tab.press("ctrl+z")
    }
  }
}

test "a drag that reaches its place in one move leaves nothing chosen" {
  tab = open_tab("/")
  tab.click(css("#seat-3-1"))
  tab.point_at("Pau the painter", 20.0, 20.0)
  tab.pointer_down()
  tab.point_at(css("#arrival-4"), 20.0, 10.0)
  tab.pointer_up()
  expect arrivals(tab) == "P." and tab.count(css(".table [aria-pressed=true]")) == 0
}

test "with Cross out off, a drag that comes back to its name chooses that name" {
  tab = open_on_desktop("/")
  tab.click(css("#seat-4-1"))
  drag_over(tab, :mouse, [css("#seat-5-2"), nuria], :let_go)
  expect tab.is_disabled("Start over") and chosen(tab) == [nuria]
}

test "with Cross out off, Backspace chooses the place that it rubs out, instead of a name" {
  tab = open_on_desktop("/")
  write_in(tab, "seat-4-1", "b")
  tab.click("Pau the painter")
  tab.focus(css("#seat-4-1"))
  expect ring(tab, 4) == "MB.." and chosen(tab) == ["Pau the painter"]
  tab.press("backspace")
  expect ring(tab, 4) == "M..." and chosen(tab) == ["Ring of 4, place 2"]
}

test "whichever was chosen first stays chosen, by clicks, keys or a drag" {
  tab = open_tab("/")
  tab.resize(1280, 800)
  tab.press("x")
  tab.click("Berta the baker")
  for id in ["seat-3-1", "seat-3-2", "arrival-4", "seat-3-1"] { tab.click(css("#{id}")) }
  tab.drag("Pau the painter", css("#seat-3-1"))
  tab.press_in(css("#seat-4-1"), "enter")
  expect ["seat-3-1", "seat-3-2", "arrival-4", "seat-4-1"].map(id => crossed(tab, id))
    == ["P", "B", "B", "B"]
  expect status(tab) == "Now choose each place where Berta can’t be."

  tab.press("escape")
  tab.drag("Pau the painter", css("#seat-3-1"))
  expect crossed(tab, "seat-3-1") == "" and tab.count(css(".table [aria-pressed=true]")) == 0

  tab.click(css("#seat-5-1"))
  tab.drag("Pau the painter", css("#seat-5-1"))
  for key in ["n", "b", "n"] { tab.press(key) }
  expect crossed(tab, "seat-5-1") == "BP" and tab.count(css("[data-mark=written]")) == 0
}

fn crossings(tab: BrowserTab) -> Text {
  ["seat-4-1", "seat-4-2", "seat-5-2"].map(id => crossed(tab, id)).join("/")
}

test "a place stays chosen after a drag that ends outside the rings" {
  tab = open_tab("/?puzzle=rehearsal-1")
  cross_out_in(tab, "seat-4-1", "")
  tab.drag("Núria the nurse", css("h1"))
  tab.click("Berta the baker")
  tab.click(css("#seat-5-2"))
  expect crossings(tab) == "B//" and tab.count(css(".initial")) == 1
  expect chosen(tab) == ["Ring of 5, place 3"]
}

test "a name stays chosen after Backspace" {
  tab = open_tab("/?puzzle=rehearsal-1")
  for control in ["Cross out", "Berta the baker", css("#seat-4-1")] { tab.click(control) }
  tab.press("backspace")
  expect crossings(tab) == "//" and chosen(tab) == ["Berta the baker"]
  tab.click(css("#seat-4-2"))
  expect crossings(tab) == "/B/" and tab.count(css(".initial")) == 1
}

test "a choice outlasts any drag, and only a drop on a place crosses a name out" {
  set_time_limit(3m)
  pointer = each(Pointer.all)
  tab = open_for(pointer)
  tab.click("Cross out")
  before = choose(tab, each(choices()))
  seat = css("#seat-5-2")
  routes: List<List<Text>> = [
    [],
    [seat],
    [seat, css("h1")],
    [seat, "Pau the painter"],
    [seat, nuria],
  ]
  for route in routes {
    for ending in Ending.all {
      // A press that never leaves its name is a click, and only a touch can be interrupted.
      if (route.is_empty() and ending == :let_go)
          or (ending == :interrupted and pointer == :mouse) {
        continue
      }

      drag_over(tab, pointer, route, ending)
      expect (route, ending, chosen(tab)) == (route, ending, before)
      if route == [seat] and ending == :let_go {
        expect crossed(tab, "seat-5-2") == "N"
        tab.press("ctrl+z")
      }

      expect tab.is_disabled("Start over") and tab.count(css(".dragged")) == 0
    }
  }
}

test "a choice outlasts any rubbing out, of a name, a crossing or nothing" {
  set_time_limit(3m)
  tab = open_tab("/")
  write_in(tab, "seat-4-1", "f")
  cross_out_in(tab, "arrival-5", "p")
  focused = each("seat-4-1", "arrival-5", "seat-3-1")
  for choice in choices() {
    for way in ["backspace", "delete", "Rub out"] {
      _ = choose(tab, choice)
      tab.focus(css("#{focused}"))
      if choice == css("h1") { tab.press("escape") }
      before = chosen(tab)
      if way != "Rub out" {
        tab.press(way)
      } else if tab.is_enabled(way) {
        tab.click(way)
      } else {
        continue
      }

      expect chosen(tab) == before
      expect tab.name_of(css("#{focused}")).ends_with("empty")
      if focused != "seat-3-1" { tab.click("Undo") }
    }
  }
}

test "a choice outlasts a drag or a rubbing out that finds a save which its tab had missed" {
  (tab, other) = (open_tab("/"), open_tab("/", browser: "other"))
  cross_out_in(tab, "seat-4-1", "b")
  write_in(other, "seat-5-1", "f")
  tab.store(:local, "sardana", other.stored(:local, "sardana"), is_heard: false)
  if each(false, true) { tab.press("backspace") } else { tab.drag(nuria, css("#seat-5-2")) }
  expect tab.is_visible("Ring of 5, place 2: Ferran") and chosen(tab) == ["Ring of 4, place 2"]
}

test "after a drag, a name can still be chosen by a click or a key, and Escape drops it" {
  tab = open_tab("/")
  tab.click("Cross out")
  drag_over(tab, :mouse, [css("h1")], each(Ending.let_go, Ending.escape))
  tab.press_in("Berta the baker", "enter")
  expect chosen(tab) == ["Berta the baker"]
  tab.click(nuria)
  expect chosen(tab) == [nuria]
  tab.press("escape")
  expect chosen(tab).is_empty()
}

test "keys act on the place that a drag is over, and the choice outlasts them" {
  tab = open_tab("/")
  for control in ["Cross out", "Berta the baker"] { tab.click(control) }
  carry_over(tab, :mouse, [css("#seat-5-2")])
  for (key, expected) in [("p", "P"), ("backspace", ""), ("f", "F")] {
    tab.press(key)
    expect crossed(tab, "seat-5-2") == expected and chosen(tab) == ["Ring of 5, place 3"]
  }

  tab.pointer_up()
  expect crossed(tab, "seat-5-2") == "NF" and chosen(tab) == ["Berta the baker"]
}

test "a drag that a key's solution cuts short leaves nothing chosen" {
  tab = open_tab("/")
  tab.set_frame_rate(5)
  for seat, name in ["f", "n", "p"] { write_in(tab, "seat-5-{seat + 1}", name) }
  write_in(tab, "arrival-5", "b")
  cross_out_in(tab, "arrival-4", "f")
  carry_over(tab, :mouse, [css("#arrival-4")])
  tab.press("p")
  tab.pointer_up()
  expect heading(tab) == "No. 1 ★" and chosen(tab).is_empty()
  tab.click("Undo")
  expect chosen(tab).is_empty() and tab.count(css(".dragged")) == 0
  tab.click(nuria)
  expect chosen(tab) == [nuria]
}

test "with Cross out on, a hint chooses its place, and taking it or Start over drops the choice" {
  tab = open_on_desktop("/")
  for control in ["Cross out", "Berta the baker", css("#seat-4-1")] { tab.click(control) }
  expect chosen(tab) == ["Berta the baker"]
  ask_for(tab, "Hint")
  expect chosen(tab) == ["Ring of 4, place 3"]
  tab.click("Tell me who")
  expect ring(tab, 4) == "M.N." and chosen(tab).is_empty()

  tab.click("Pau the painter")
  expect chosen(tab) == ["Pau the painter"]
  tab.click("Start over")
  expect ring(tab, 4) == "M..." and crossed(tab, "seat-4-1") == "" and tab.is_disabled("Start over")
  expect chosen(tab).is_empty() and tab.is_checked("Cross out")
}

test "a rubbing out that solves the puzzle drops the choice, and leaves the switch on" {
  tab = open_on_desktop("/")
  cross_out_in(tab, "seat-3-1", "f")
  tab.click("Cross out")
  tab.press("escape")
  for seat, name in ["f", "n", "p", "b"] { write_in(tab, "seat-5-{seat + 1}", name) }
  write_in(tab, "arrival-4", "n")
  write_in(tab, "arrival-5", "b")
  expect status(tab).starts_with("No ring can grow like that.")

  for control in ["Cross out", css("#seat-3-1")] { tab.click(control) }
  tab.press("backspace")
  expect status(tab) == "That’s just how it went!" and heading(tab) == "No. 1 ★"
  tab.press("x")
  tab.click("Undo")
  expect crossed(tab, "seat-3-1") == "F" and status(tab).starts_with("No ring can grow like that.")
  expect chosen(tab).is_empty() and tab.is_checked("Cross out")
}

test "an initial that's typed during the dance isn't written after Undo" {
  tab = open_solved()
  tab.press("b")
  tab.click("Undo")
  tab.click(css("#seat-5-1"))
  expect ring(tab, 5).starts_with("MF")
}

test "no key picks up a name while the puzzle is solved, in the dance or on the rings" {
  set_time_limit(2m)
  tab = open_solved()
  pause = each(0s, 2s)
  for key in ["b", "n", "p", "f", "shift+f"] {
    wait(pause)
    tab.press(key)
    tab.click("Undo")
    expect tab.count(css(".name")) == 5 and tab.count(css(".name[aria-pressed=true]")) == 0
    tab.click("Redo")
  }
}

test "on the finished rings, Backspace only chooses the place, even with Cross out on" {
  tab = open_tab("/")
  tab.click("Cross out")
  solve_by_hints(tab)
  tab.press_in(css("#seat-5-1"), "escape")
  expect chosen(tab).is_empty()
  tab.press("backspace")
  expect chosen(tab) == ["Ring of 5, place 2"] and heading(tab) == "No. 1 ★"
}
