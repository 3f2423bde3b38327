// With Cross out on, dragging and rubbing out never change what's chosen.
import test_tabs { BrowserTab, css, open_tab, wait }
import ./playing {
  ask_for, chosen, cross_out_in, crossed, heading, open_on_desktop, ring, status, write_in,
}
import ./pointer { Pointer, Spot, corner_of, middle_of, open_for }

with test_tabs

const nuria = "Núria the nurse"

// The ways to choose nothing, either kind of place, the name that's dragged, or another.
fn choices() -> List<Text> {
  [css("h1"), css("#seat-4-1"), css("#arrival-5"), nuria, "Berta the baker"]
}

// Returns what's then chosen.
fn choose(tab: BrowserTab, choice: Str) -> List<Text> {
  tab.press("escape")
  tab.click(choice)
  expect chosen(tab).is_empty() == (choice == css("h1"))
  chosen(tab)
}

type Ending = let_go | escape | held_escape | interrupted

// Lifts Núria's name, and takes it over the middle of each target.
fn drag_over(tab: BrowserTab, pointer: Pointer, route: [Text], ending: Ending) {
  name = corner_of(tab, nuria)
  lifting: List<Spot> = [name.plus(25.0, 10.0), name.plus(25.0, 22.0)]
  pointer.hold(tab, lifting + route.map(target => middle_of(tab, target)))
  expect tab.count(css(".dragged")) == 1
  match ending {
    :let_go => {}
    :escape => tab.press("escape")
    :held_escape => {
      tab.key_down("escape")
      tab.key_repeat("escape")
      tab.key_up("escape")
    }
    :interrupted => return tab.cancel_touch()
  }

  pointer.let_go(tab)
}

test "a choice outlasts any drag, and only a drop on a place crosses a name out" {
  set_time_limit(3m)
  pointer = each(Pointer.all)
  tab = open_for(pointer)
  tab.click("Cross out")
  before = choose(tab, each(choices()))
  seat = css("#seat-5-2")
  routes: List<List<Text>> = [
    [],
    [seat],
    [seat, css("h1")],
    [seat, "Pau the painter"],
    [seat, nuria],
  ]
  for route in routes {
    for ending in Ending.all {
      // A press that never leaves its name is a click, and only a touch can be interrupted.
      if (route.is_empty() and ending == :let_go)
          or (ending == :interrupted and pointer == :mouse) {
        continue
      }

      drag_over(tab, pointer, route, ending)
      expect (route, ending, chosen(tab)) == (route, ending, before)
      if route == [seat] and ending == :let_go {
        expect crossed(tab, "seat-5-2") == "N"
        tab.press("ctrl+z")
      }

      expect tab.is_disabled("Start over") and tab.count(css(".dragged")) == 0
    }
  }
}

test "a choice outlasts any rubbing out, of a name, a crossing or nothing" {
  set_time_limit(3m)
  tab = open_tab("/")
  write_in(tab, "seat-4-1", "f")
  cross_out_in(tab, "arrival-5", "p")
  focused = each("seat-4-1", "arrival-5", "seat-3-1")
  for choice in choices() {
    for way in ["backspace", "delete", "Rub out"] {
      _ = choose(tab, choice)
      tab.focus(css("#{focused}"))
      if choice == css("h1") { tab.press("escape") }
      before = chosen(tab)
      if way != "Rub out" {
        tab.press(way)
      } else if tab.is_enabled(way) {
        tab.click(way)
      } else {
        continue
      }

      expect chosen(tab) == before
      expect tab.name_of(css("#{focused}")).ends_with("empty")
      if focused != "seat-3-1" { tab.click("Undo") }
    }
  }
}

test "a choice outlasts a drag or a rubbing out that finds a save which its tab had missed" {
  (tab, other) = (open_tab("/"), open_tab("/", browser: "other"))
  cross_out_in(tab, "seat-4-1", "b")
  write_in(other, "seat-5-1", "f")
  tab.store(:local, "sardana", other.stored(:local, "sardana"), is_heard: false)
  if each(false, true) { tab.press("backspace") } else { tab.drag(nuria, css("#seat-5-2")) }
  expect tab.is_visible("Ring of 5, place 2: Ferran") and chosen(tab) == ["Ring of 4, place 2"]
}

test "after a drag, a name can still be chosen by a click or a key, and Escape drops it" {
  tab = open_tab("/")
  tab.click("Cross out")
  drag_over(tab, :mouse, [css("h1")], each(Ending.let_go, Ending.escape))
  tab.press_in("Berta the baker", "enter")
  expect chosen(tab) == ["Berta the baker"]
  tab.click(nuria)
  expect chosen(tab) == [nuria]
  tab.press("escape")
  expect chosen(tab).is_empty()
}

test "with Cross out off, a drag that comes back to its name chooses that name" {
  tab = open_on_desktop("/")
  tab.click(css("#seat-4-1"))
  drag_over(tab, :mouse, [css("#seat-5-2"), nuria], :let_go)
  expect tab.is_disabled("Start over") and chosen(tab) == [nuria]
}

test "with Cross out off, Backspace chooses the place that it rubs out, instead of a name" {
  tab = open_on_desktop("/")
  write_in(tab, "seat-4-1", "b")
  tab.click("Pau the painter")
  tab.focus(css("#seat-4-1"))
  expect ring(tab, 4) == "MB.." and chosen(tab) == ["Pau the painter"]
  tab.press("backspace")
  expect ring(tab, 4) == "M..." and chosen(tab) == ["Ring of 4, place 2"]
}

test "with Cross out on, a hint chooses its place, and taking it or Start over drops the choice" {
  tab = open_on_desktop("/")
  for control in ["Cross out", "Berta the baker", css("#seat-4-1")] { tab.click(control) }
  expect chosen(tab) == ["Berta the baker"]
  ask_for(tab, "Hint")
  expect chosen(tab) == ["Ring of 4, place 3"]
  tab.click("Tell me who")
  expect ring(tab, 4) == "M.N." and chosen(tab).is_empty()

  tab.click("Pau the painter")
  expect chosen(tab) == ["Pau the painter"]
  tab.click("Start over")
  expect ring(tab, 4) == "M..." and crossed(tab, "seat-4-1") == "" and tab.is_disabled("Start over")
  expect chosen(tab).is_empty() and tab.is_checked("Cross out")
}

test "a rubbing out that solves the puzzle drops the choice, and leaves the switch on" {
  tab = open_on_desktop("/")
  cross_out_in(tab, "seat-3-1", "f")
  tab.click("Cross out")
  tab.press("escape")
  for seat, name in ["f", "n", "p", "b"] { write_in(tab, "seat-5-{seat + 1}", name) }
  write_in(tab, "arrival-4", "n")
  write_in(tab, "arrival-5", "b")
  expect status(tab).starts_with("No ring can grow like that.")

  for control in ["Cross out", css("#seat-3-1")] { tab.click(control) }
  tab.press("backspace")
  expect status(tab) == "That’s just how it went!" and heading(tab) == "No. 1 ★"
  tab.press("x")
  tab.click("Undo")
  expect crossed(tab, "seat-3-1") == "F" and status(tab).starts_with("No ring can grow like that.")
  expect chosen(tab).is_empty() and tab.is_checked("Cross out")
}
