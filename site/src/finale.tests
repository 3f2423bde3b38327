// The first puzzle's rings are mfp, mfnp and mfnpb.
import test_tabs { BrowserTab, css, open_tab, wait }
import ./playing {
  heading, open_on_desktop, open_solved, ring, solve_first_puzzle, status, write_in,
}

with test_tabs

// Where a dancer's feet are drawn, to the nearest whole number.
fn feet(tab: BrowserTab, trade: Str) -> List<Int> {
  transform =
    tab.attribute(css(".person[data-dancer={trade}]"), "transform") else panic("not drawn")
  numbers = transform.replace("translate(", "").replace(")", "").split(' ').list()
  numbers.map(
    number => (number.to_float() else panic("not a number")).round().to_int_clamped(-999, 999)
  )
}

test "the last name brings on the dance, one arrival after another" {
  set_time_limit(2m)
  tab = open_solved()
  expect status(tab) == "That’s just how it went!" and tab.count(css(".scene")) == 0
  expect tab.texts(css(".moment b")) == ["Opening", "Núria", "Berta"]
  wait(2s)
  for (said, names) in [
    ("Montse, Ferran and Pau put down their bags and join hands.", "Montse Ferran Pau"),
    ("Núria the nurse steps in between Ferran and Pau.", "Montse Ferran Núria Pau"),
    ("Berta the baker steps in between Pau and Montse.", "Montse Ferran Núria Pau Berta"),
    ("The ring is complete. Visca!", "Montse Ferran Núria Pau Berta"),
  ] {
    expect tab.texts(css(".caption")) == [said] and tab.texts(css(".name-tag")).join(" ") == names
    expect tab.count(css(".scene .bag")) == tab.count(css(".person"))
    wait(4.8s)
  }
}

test "a paused dance shows each ring the same way round as the board" {
  tab = open_solved()
  wait(2s)
  tab.click("Pause")
  tab.click(css(".moment b", text: "Núria"))
  wait(10s)
  expect tab.texts(css(".moment[aria-current] b")) == ["Núria"]
  expect ["mayor", "fisherman", "nurse", "painter"].map(trade => feet(tab, trade))
    == [[0, -59], [95, 0], [0, 59], [-95, 0]]

  // The mayor's left hand reaches halfway to the fisherman, and her right halfway to the painter.
  for (hand, reach) in [(1, 47.5), (2, -47.5)] {
    x = tab.attribute(css(".person[data-dancer=mayor] .hand:nth-of-type({hand})"), "cx")
    expect ((x?.to_float() else 0.0) - reach).abs() < 0.01
  }

  tab.click("Replay")
  expect tab.count(css(".person")) == 3
  wait(3s)
  expect tab.count(css(".person")) == 4
}

test "with reduced motion, the dance waits for Play" {
  tab = open_on_desktop("/")
  tab.set_frame_rate(5)
  tab.set_reduced_motion(true)
  solve_first_puzzle(tab)
  wait(8s)
  expect tab.is_visible(css(".scene"))
    and tab.texts(css(".name-tag")) == ["Montse", "Ferran", "Pau"]
  tab.click("Play")
  wait(4s)
  expect tab.texts(css(".caption")) == ["Núria the nurse steps in between Ferran and Pau."]
}

test "the finished rings can be looked at, but not written on" {
  tab = open_solved()
  wait(2s)
  tab.click("The rings")
  tab.focus(css("#seat-5-1"))
  tab.press("b")
  tab.press("backspace")
  expect [3, 4, 5].map(size => ring(tab, size)) == ["Mfp", "Mfnp", "MFNPB"]
}

test "undoing the last name calls the dance off" {
  tab = open_solved()
  tab.click("Undo")
  wait(3s)
  expect tab.count(css(".scene")) == 0 and tab.is_visible("Hint")
}

test "another dance starts on an empty sheet" {
  tab = open_solved()
  tab.click("Another dance")
  wait(3s)
  expect heading(tab) == "No. 2" and ring(tab, 5) == "M...." and tab.count(css(".scene")) == 0
}

test "the mirror image isn't danced" {
  tab = open_tab("/")
  for seat, name in ["b", "p", "n", "f"] { write_in(tab, "seat-5-{seat + 1}", name) }
  write_in(tab, "arrival-4", "n")
  write_in(tab, "arrival-5", "b")
  wait(3s)
  expect status(tab) == "That isn’t how Núria the nurse remembers it."
  expect tab.count(css("[data-verdict=kept]")) == 3 and tab.count(css(".scene")) == 0
}

test "the music is off until it's asked for, and the dance goes on with it" {
  tab = open_solved()
  wait(2s)
  expect tab.attribute("Music", "aria-pressed") == "false"
  tab.click("Music")
  wait(3s)
  expect tab.attribute("Music", "aria-pressed") == "true" and tab.count(css(".person")) == 4
}
