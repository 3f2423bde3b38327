// Links and saved sheets name a puzzle by its level and number, so a number has to go on giving the
// same puzzle. If one of these fails, undo the change to the setter, and leave the figures alone.
import codec
import sha256
import test_tabs { open_tab }
import ./helpers { spell }
import ./playing { memories }
import ./puzzle_id { last_number }
import ./setter { Level, compose }

// A puzzle's memories in their order, and every ring of its answer.
fn transcript(level: Level, number: Int) -> Text {
  puzzle = compose(level, number)
  lines = puzzle.memories.map(memory => "{memory.speaker.name}: {memory.recalls}")
  (lines + puzzle.answer.rings().map(spell)).join("\n")
}

// A digest of a level's first `count` puzzles, and its last.
fn fingerprint(level: Level, count: Int) -> Text {
  numbers = List.filled_by(count, at => at + 1) + [last_number]
  codec.hex(sha256.sha256(numbers.map(number => transcript(level, number)).join("\n\n"))[..8])
}

test "the numbered puzzles keep their memories and their answers" {
  set_time_limit(3m)
  expect fingerprint(:rehearsal, 200) == "232165e906f0c17c"
  expect fingerprint(:sunday, 60) == "839b236eeff63657"
  expect fingerprint(:market, 20) == "f4388a92490b81a3"
  expect fingerprint(:festa, 10) == "c3dfe14f7e710a54"
}

// The test above runs as native code, and this one runs the JavaScript that players get.
test "links to the harder levels go on showing the same memories" with test_tabs {
  set_time_limit(2m)
  expect memories(open_tab("/?puzzle=market-1")) == [
    "Núria: When there were six of us, the painter held my right hand.",
    "Ferran: I held the painter’s hand until the nurse arrived.",
    "Laia: I held the baker’s hand until the tailor arrived.",
    "Ferran: When there were four of us, I stood directly opposite the painter.",
    "Berta: I held the painter’s hand until the librarian arrived.",
  ]
  expect memories(open_tab("/?puzzle=festa-1")) == [
    "Ferran: When there were eight of us, the gardener held my left hand.",
    "Pau: When I stepped in, that made four of us.",
    "Laia: I was one of the three who opened the dance.",
    "Montse: When there were six of us, I stood directly opposite the nurse.",
    "Montse: I held the tailor’s hand until the painter arrived.",
    "Pau: When there were seven of us, I was hand in hand with the baker.",
    "Laia: I held the mayor’s hand until the fisherman arrived.",
    "Núria: When there were five of us, the librarian held my right hand.",
    "Toni: I never held the baker’s hand.",
  ]
}
