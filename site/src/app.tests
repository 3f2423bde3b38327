// The first puzzle's rings are mfp, mfnp and mfnpb.
import test_tabs { css, open_tab }
import ./playing { arrivals, heading, ring, status, write_in }

with test_tabs

test "each ring has one more place than the last, and the mayor at its top" {
  tab = open_tab("/")
  expect [3, 4, 5].map(size => tab.count(css(".ring[data-size='{size}'] .seat"))) == [3, 4, 5]
  expect tab.texts(css(".given-name")) == ["Montse", "Montse", "Montse"]
  expect arrivals(tab) == ".."
}

test "the memories are listed with their speakers" {
  tab = open_tab("/")
  expect tab.texts(css(".memory cite"))
    == ["Núria the nurse", "Pau the painter", "Ferran the fisherman", "Montse the mayor"]
  expect tab.texts(css(".memory p")) == [
    "As I stepped in, I gave my left hand to the painter.",
    "I held the mayor’s hand until the baker arrived.",
    "I held the painter’s hand until the nurse arrived.",
    "When there were four of us, I stood directly opposite the nurse.",
  ]
}

test "the first puzzle is solved by the steps in the README" {
  tab = open_tab("/?puzzle=rehearsal-1")
  for (place, name, expected, ticked) in [
    ("seat-4-2", "n", "M.. M.N. M.... ..", "Montse"),
    ("arrival-4", "n", "M.. M.N. M.... N.", "Montse"),
    ("seat-4-3", "p", "M.p M.NP M.... N.", "Núria Montse"),
    ("seat-4-1", "f", "Mfp MFNP M.... Nb", "Núria Ferran Montse"),
    ("seat-5-4", "b", "Mfp MFNP MfnpB Nb", "Núria Pau Ferran Montse"),
  ] {
    write_in(tab, place, name)
    expect "{ring(tab, 3)} {ring(tab, 4)} {ring(tab, 5)} {arrivals(tab)}" == expected
    speakers = tab.texts(css("[data-verdict=kept] cite"))
    expect speakers.map(speaker => Text(speaker.cut(' ').0)).join(" ") == ticked
  }

  expect status(tab) == "That’s just how it went!" and heading(tab) == "No. 1 ★"
}

test "a name is written by choosing it and its place, in either order" {
  tab = open_tab("/")
  tab.click("Ring of 4, place 3: empty")
  expect status(tab) == "Who stood here when four were dancing?"
  tab.click("Núria the nurse")
  expect ring(tab, 4) == "M.N."

  tab.click("Berta the baker")
  expect status(tab) == "Now choose a place for Berta." and ring(tab, 4) == "M.N."
  tab.click("Arrived 5th: empty")
  expect arrivals(tab) == ".B"
}

test "a name moves within its ring, and can be rubbed out" {
  tab = open_tab("/")
  write_in(tab, "seat-5-1", "b")
  write_in(tab, "seat-5-3", "b")
  expect ring(tab, 5) == "M..B." and tab.is_disabled("Rub out")
  tab.click(css("#seat-5-3"))
  tab.click("Rub out")
  expect ring(tab, 5) == "M...."
}

test "names that follow are pencilled in, and go when their reason does" {
  tab = open_tab("/")
  for (place, name) in [
    ("seat-4-1", "f"), ("seat-4-2", "n"), ("seat-4-3", "p"), ("arrival-4", "n"),
  ] {
    write_in(tab, place, name)
  }

  expect ring(tab, 3) == "Mfp" and ring(tab, 5) == "M...." and arrivals(tab) == "Nb"
  expect tab.count(css(".newcomer")) == 1 and tab.count(css("#seat-4-2 .newcomer")) == 1

  tab.click(css("#arrival-4"))
  tab.click("Rub out")
  expect ring(tab, 3) == "M.." and arrivals(tab) == ".b"
}

test "a memory is ticked or crossed as the names decide it" {
  tab = open_tab("/")
  write_in(tab, "seat-4-2", "n")
  expect tab.texts(css("[data-verdict=kept] cite")) == ["Montse the mayor"]
  write_in(tab, "seat-4-2", "f")
  expect tab.count(css("[data-verdict=kept]")) == 0
  write_in(tab, "seat-4-2", "n")
  write_in(tab, "seat-4-1", "p")
  expect tab.texts(css("[data-verdict=broken] cite")) == ["Núria the nurse"]
  expect status(tab) == "That isn’t how Núria the nurse remembers it."
}

test "two people can't swap places between one ring and the next" {
  tab = open_tab("/")
  write_in(tab, "arrival-5", "b")
  write_in(tab, "seat-3-1", "f")
  write_in(tab, "seat-4-3", "f")
  expect status(tab).starts_with("No ring can grow like that.")
  expect tab.count(css("[data-mark=clashing]")) == 2
  expect tab.is_visible("Ring of 3, place 2: Ferran, clashing")
  expect tab.is_visible("Ring of 4, place 4: Ferran, clashing")
}

test "the L and the R are on the sides of someone who faces the middle" {
  tab = open_tab("/")
  tab.click(css("#seat-4-2"))

  // At the bottom of the ring, a dancer faces up the screen.
  expect tab.bounding_box(css(".hand", text: "L")).x < tab.bounding_box(css(".hand", text: "R")).x
}

test "the rules are unfolded only on the easiest level" {
  expect open_tab("/").texts(css(".guide b"))
    == ["left hand is clockwise", "Cross out", "Set aside"]
  expect not open_tab("/?puzzle=sunday-1").is_visible(css(".guide b"))
}

test "the rings are numbered from the outside in, and the mayor's left is clockwise" {
  tab = open_tab("/")
  expect tab.texts(css(".band text")) == ["5", "4", "3"]
  expect tab.texts(css(".guide text")) == ["← her right", "the mayor", "her left →"]
  mayor = tab.bounding_box(css(".ring[data-size='4'] .anchor"))
  expect tab.bounding_box(css("#seat-4-3")).x < mayor.x < tab.bounding_box(css("#seat-4-1")).x
}
