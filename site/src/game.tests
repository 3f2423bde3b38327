import test_tabs { BrowserTab, css, open_tab, wait }
import ./playing { ask_for, heading, ring, solve_first_puzzle, turn_to, write_in }

with test_tabs

test "undo and redo go through the changes, and starting over is one of them" {
  tab = open_tab("/")
  expect tab.is_disabled("Undo") and tab.is_disabled("Start over")
  write_in(tab, "seat-5-1", "f")
  write_in(tab, "seat-5-1", "f")
  write_in(tab, "seat-5-2", "n")
  tab.click("Start over")
  expect ring(tab, 5) == "M...."
  for expected in ["MFN..", "MF...", "M...."] {
    tab.click("Undo")
    expect ring(tab, 5) == expected
  }

  expect tab.is_disabled("Undo")
  tab.click("Redo")
  tab.reload()
  expect ring(tab, 5) == "MF..."
}

test "a solved puzzle is counted once, even if it's solved again" {
  tab = open_tab("/")
  expect tab.count(css(".solved-count")) == 0
  for _ in 0..2 {
    solve_first_puzzle(tab)
    tab.click("Start over")
    expect tab.texts(css(".level small")) == ["5 dancers ★1", "6 dancers", "7 dancers", "8 dancers"]
  }

  expect heading(tab) == "No. 1 ★"
  turn_to(tab, "Next")
  expect heading(tab) == "No. 2"
}

test "two tabs share a sheet, and neither undoes or loses the other's work" {
  set_time_limit(2m)
  (first, second, elsewhere) = (open_tab("/"), open_tab("/"), open_tab("/?puzzle=sunday-1"))
  write_in(first, "seat-5-1", "f")
  write_in(elsewhere, "seat-6-1", "l")
  write_in(second, "seat-5-2", "n")
  wait(1s)
  expect ring(first, 5) == "MFN.." and first.is_disabled("Undo")
  expect not elsewhere.is_disabled("Undo")
  elsewhere.reload()
  expect ring(elsewhere, 6) == "ML...."
}

test "a tab that missed another's save doesn't write over it" {
  (tab, other) = (open_tab("/"), open_tab("/", browser: "other"))
  write_in(other, "seat-5-1", "f")
  tab.store(:local, "sardana", other.stored(:local, "sardana"), is_heard: false)
  write_in(tab, "seat-5-2", "n")
  tab.reload()
  expect ring(tab, 5) == "MFN.."
}

type Move = write | type_initial | cross_out | rub_out | start_over | undo | redo | take_hint

fn make(tab: BrowserTab, move: Move) {
  match move {
    :write => tab.click("Berta the baker")
    :type_initial => tab.press("b")
    :cross_out => for key in ["x", "b"] { tab.press(key) }
    :rub_out => tab.press("backspace")
    :start_over => tab.click("Start over")
    :undo => tab.press("ctrl+z")
    :redo => tab.press("ctrl+shift+z")
    :take_hint => tab.click(css(".coach button"))
  }
}

test "after any move, a name from a save that was missed is still there, or one Undo away" {
  set_time_limit(3m)
  (tab, other) = (open_tab("/"), open_tab("/", browser: "other"))
  write_in(other, "seat-5-1", "f")

  // This leaves something to undo and to redo, a hint to take, and a chosen place with a name in
  // it.
  write_in(tab, "seat-5-4", "p")
  write_in(tab, "seat-5-3", "n")
  tab.click("Undo")
  ask_for(tab, "Hint")
  tab.store(:local, "sardana", other.stored(:local, "sardana"), is_heard: false)

  move = each(Move.all)
  make(tab, move)
  if move == :start_over { tab.click("Undo") }
  tab.reload()
  expect ring(tab, 5) == if move is :write | :type_initial { "MF..B" } else { "MF..." }
}

test "clicking about at random breaks nothing" {
  set_time_limit(3m)
  tab = open_tab("/?puzzle=sunday-2")
  tab.set_frame_rate(2)
  tab.run_random_steps(80)
  expect tab.count(css(".memory")) >= 2
}
