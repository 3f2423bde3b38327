import random
import test_tabs { BrowserTab, css, open_blank_tab, open_tab, role, wait }
import ./dancer { Dancer }
import ./helpers { seated }
import ./playing {
  arrivals, cross_out_in, crossed, heading, open_on_desktop, ring, solve_by_hints,
  solve_first_puzzle, status, turn_to, write_in,
}
import ./progress { Progress }
import ./puzzle_id { PuzzleId }
import ./setter { Level }

with test_tabs

test "play goes on when nothing can be saved" {
  tab = open_tab("/")
  tab.set_storage_full(true)
  write_in(tab, "seat-5-1", "f")
  write_in(tab, "arrival-5", "b")
  expect ring(tab, 5) == "MF..." and arrivals(tab) == ".B"

  // The sheet outlasts a look at another puzzle, and is saved once there's room.
  turn_to(tab, "Next")
  tab.set_storage_full(false)
  write_in(tab, "seat-5-2", "n")
  tab.reload()
  turn_to(tab, "Previous")
  expect ring(tab, 5) == "MF..." and arrivals(tab) == ".B"
}

test "names that met full storage are saved once there's room, though another tab saved first" {
  tab = open_tab("/")
  tab.set_storage_full(true)
  write_in(tab, "seat-5-1", "f")
  tab.set_storage_full(false)
  other = open_tab("/?puzzle=sunday-1")
  write_in(other, "seat-6-1", "l")
  write_in(tab, "seat-5-2", "n")
  tab.reload()
  other.reload()
  expect ring(tab, 5) == "MFN.." and ring(other, 6) == "ML...."
}

test "a sheet that another tab saves first wins, whether or not it's open here, and a star is kept" {
  set_time_limit(2m)
  has_turned_away = each(false, true)
  tab = open_tab("/")
  tab.set_storage_full(true)
  solve_first_puzzle(tab)
  if has_turned_away { turn_to(tab, "Next") }
  expect tab.count(role(:alert)) == 1

  tab.set_storage_full(false)
  write_in(open_tab("/?puzzle=rehearsal-1"), "seat-5-4", "p")
  wait(1s)
  write_in(tab, "seat-5-2", "n")
  expect tab.count(role(:alert)) == 0
  tab.visit("/?puzzle=rehearsal-1")
  expect ring(tab, 5) == if has_turned_away { "M...P" } else { "M.N.P" }
  expect tab.texts(css(".solved-count")) == ["★1"]
}

// A tab, and the name that it last wrote in one seat of each puzzle.
type Player { tab: BrowserTab, id: PuzzleId, names: Map<PuzzleId, Dancer> = Map() }

fn Player.write(edit self, dancer: Dancer) {
  @tab.press_in(css("#seat-5-1"), dancer.initial())
  @names[@id] = dancer
}

// Goes back and forth between the first two puzzles of the level.
fn Player.turn(edit self) {
  turn_to(@tab, if @id.number == 1 { "Next" } else { "Previous" })
  @id.number = if @id.number == 1 { 2 } else { 1 }
}

fn saved_in(tab: BrowserTab) -> Progress {
  text = tab.stored(:local, "sardana") else return Progress()
  read_save(text) else panic("the page saved something unreadable")
}

test "a change that has room saves all of its tab's work, and keeps all that the other has saved" {
  set_time_limit(5m)
  var rng = random.new(each(0..4))
  var players = [PuzzleId { level: :rehearsal }, PuzzleId { level: :sunday }].map(id => Player {
    tab: open_tab("/?puzzle={id.text()}"),
    id,
  })

  var is_full = false
  var names = Map<PuzzleId, Dancer>()
  var bookmarks = Map<Level, PuzzleId>()
  for _ in 0..30 {
    if rng.below(3) == 0 {
      is_full = not is_full
      players[0].tab.set_storage_full(is_full)
    }

    edit player = players[rng.below(2)]
    if rng.below(3) == 0 { player.turn() } else { player.write(Dancer.all[1 + rng.below(4)]) }
    if not is_full {
      for id, dancer in player.names { names[id] = dancer }
      bookmarks[player.id.level] = player.id
    }

    saved = saved_in(player.tab)
    for id, dancer in names { expect saved.sheet(id).entries == [seated(5, 1, dancer)] }
    for level, id in bookmarks { expect saved.bookmark(level) == id }
  }
}

const damage_notice = "Some of your saved progress couldn't be read."

fn alter_save(tab: BrowserTab, was: Str, altered: Str, is_heard: Bool = false) {
  text = tab.stored(:local, key) else panic("nothing was saved")
  expect text.contains(was)
  tab.store(:local, key, text.replace(was, altered), is_heard: is_heard)
}

test "a damaged save is a fresh start" {
  tab = open_tab("/")
  tab.store(:local, key, "[oops")
  tab.reload()
  write_in(tab, "seat-5-1", "f")
  tab.reload()
  expect ring(tab, 5) == "MF..."
}

test "a damaged save is mentioned until the page has saved again, and a sound one isn't" {
  set_time_limit(2m)
  tab = open_tab("/")
  expect not tab.is_visible(damage_notice)
  solve_first_puzzle(tab)
  turn_to(tab, "Next")
  write_in(tab, "seat-5-1", "f")
  write_in(tab, "seat-3-1", "p")
  tab.reload()
  expect not tab.is_visible(damage_notice)

  alter_save(
    tab,
    `[3,1]},"dancer":"painter"`,
    `[3,1]},"dancer":"poet"`,
    is_heard: each(false, true),
  )
  tab.reload()
  expect tab.is_visible(damage_notice) and tab.texts(css(".solved-count")) == ["★1"]
  expect ring(tab, 5) == "MF..." and ring(tab, 3) == "M.."
  write_in(tab, "seat-5-2", "n")
  tab.reload()
  expect not tab.is_visible(damage_notice) and ring(tab, 5) == "MFN.."
  expect (tab.stored(:local, "sardana.replaced") else "").contains("poet")

  tab.store(:local, key, "[oops", is_heard: false)
  tab.reload()
  expect tab.is_visible(damage_notice) and tab.count(css(".solved-count")) == 0
  expect ring(tab, 5) == "M...."
  write_in(tab, "seat-5-2", "n")
  expect tab.stored(:local, "sardana.unread") == "[oops"
}

test "a saved name that isn't for this puzzle is dropped, and the rest of the save is kept" {
  set_time_limit(2m)
  tab = open_tab("/")
  solve_first_puzzle(tab)
  tab.click("Start over")
  write_in(tab, "seat-5-1", "f")
  write_in(tab, "seat-5-2", "n")
  sound = tab.stored(:local, key)
  for (was, altered) in [
    (`"seat":[5,1]`, `"seat":[7,1]`),
    (`"seat":[5,1]`, `"seat":[5,0]`),
    (`"seat":[5,1]`, `"seat":[5,5]`),
    (`"seat":[5,1]`, `"seat":[2,1]`),
    ("fisherman", "gardener"),
    ("fisherman", "mayor"),
  ] {
    // The page hears of it first as another tab's change, and then finds it as it loads.
    tab.store(:local, key, sound, is_heard: false)
    alter_save(tab, was, altered, is_heard: true)
    for _ in 0..2 {
      wait(1s)
      tab.click("Hint")
      expect status(tab).starts_with("Look again") and ring(tab, 5) == "M.N.."
      expect tab.count(css("[data-mark].hinted")) == 1
      expect heading(tab) == "No. 1 ★"
      tab.reload()
    }
  }
}

test "damage to a puzzle that isn't open is mentioned, and stays dismissed though saves fail" {
  tab = open_tab("/")
  tab.press_in(css("#seat-5-1"), "f")
  turn_to(tab, "Next")
  alter_save(tab, "fisherman", "gardener", is_heard: true)
  wait(1s)
  expect tab.is_visible(damage_notice)
  tab.click("Dismiss")
  for is_full in [true, false] {
    tab.set_storage_full(is_full)
    tab.press_in(css("#seat-5-1"), "p")
    expect not tab.is_visible(damage_notice)
  }

  tab.reload()
  expect not tab.is_visible(damage_notice) and ring(tab, 5) == "MP..."
}

test "crossings outlast full storage and another tab's save, and a damaged one costs no other" {
  set_time_limit(2m)
  tab = open_tab("/")
  tab.set_storage_full(true)
  cross_out_in(tab, "arrival-4", "b")
  tab.set_storage_full(false)
  other = open_tab("/?puzzle=sunday-1")
  cross_out_in(other, "arrival-4", "l")
  cross_out_in(tab, "arrival-4", "p")
  for each_tab in [tab, other] { each_tab.reload() }
  expect crossed(tab, "arrival-4") == "BP" and crossed(other, "arrival-4") == "L"
  expect not tab.is_visible(damage_notice)
  expect saved_in(tab).bookmark(:sunday) == PuzzleId { level: :sunday }

  alter_save(tab, "painter", "poet")
  for each_tab in [tab, other] { each_tab.reload() }
  expect crossed(tab, "arrival-4") == "B" and crossed(other, "arrival-4") == "L"
  expect tab.is_visible(damage_notice)
}

test "a save has just the sheets, their stars and the bookmarks, in these words" {
  tab = open_on_desktop("/")
  cross_out_in(tab, "seat-4-1", "p")
  tab.click("Cross out")
  write_in(tab, "seat-4-1", "b")
  expect tab.stored(:local, key)
    == `{"attempts":[{"id":{"level":"rehearsal","number":1},"sheet":{"entries":[{"place":{"seat":[4,1]},"dancer":"baker"}],"crossings":[{"place":{"seat":[4,1]},"dancer":"painter"}]},"was_solved":false}],"bookmarks":[{"level":"rehearsal","number":1}]}`
}

test "a save from before there were crossings opens whole, with no notice" {
  tab = open_blank_tab()
  tab.store(
    :local,
    key,
    `{"attempts":[{"id":{"level":"rehearsal","number":1},"sheet":{"entries":[]},"was_solved":true},{"id":{"level":"rehearsal","number":2},"sheet":{"entries":[{"place":{"seat":[5,1]},"dancer":"fisherman"}]},"was_solved":false}],"bookmarks":[{"level":"rehearsal","number":2}]}`,
  )
  tab.visit("/")
  expect heading(tab) == "No. 2" and ring(tab, 5) == "MF..."
  expect tab.texts(css(".solved-count")) == ["★1"] and not tab.is_visible(damage_notice)
}

// Solves Rehearsal No. 2, which is then the bookmark, and writes Berta in No. 1.
fn open_with_two_sheets() -> BrowserTab {
  tab = open_tab("/?puzzle=rehearsal-2")
  solve_by_hints(tab)
  tab.visit("/?puzzle=rehearsal-1")
  write_in(tab, "seat-4-1", "b")
  tab
}

test "a saved puzzle whose number can't be read is dropped, and No. 1 keeps its own sheet" {
  set_time_limit(2m)
  tab = open_with_two_sheets()
  alter_save(tab, `,"number":2},"sheet"`, each(`,"numbr":2},"sheet"`, `},"sheet"`))
  tab.reload()
  expect tab.is_visible(damage_notice)
  expect ring(tab, 4) == "MB.." and tab.count(css("[data-mark=written]")) == 1
  expect heading(tab) == "No. 1" and tab.count(css(".solved-count")) == 0
}

test "a saved bookmark whose number can't be read is dropped, and costs no sheet or star" {
  set_time_limit(2m)
  tab = open_with_two_sheets()
  alter_save(tab, `"number":2}]`, `"numbr":2}]`)
  tab.reload()
  expect tab.is_visible(damage_notice) and ring(tab, 4) == "MB.."
  tab.visit("/?puzzle=rehearsal-2")
  expect heading(tab) == "No. 2 ★" and tab.texts(css(".coach button")) == ["Another dance"]
}
