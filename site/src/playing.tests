// Steps and readings that the page tests share.
import test_tabs { BrowserTab, css, open_blank_tab, open_tab, wait }
import ./helpers { dancers }

pub fn write_in(tab: BrowserTab, place_id: Str, initial: Str) {
  tab.click(css("#{place_id}"))
  tab.click(dancers(initial)[0].full_name())
}

// Leaves the switch on, and the place chosen.
pub fn cross_out_in(tab: BrowserTab, place_id: Str, initials: Str) {
  if not tab.is_checked("Cross out") { tab.click("Cross out") }
  tab.click(css("#{place_id}"))
  for dancer in dancers(initials) { tab.click(dancer.full_name()) }
}

// The initials that are crossed out in a place. It has to show them, or else a sign of them, and
// tell a screen reader the same.
pub fn crossed(tab: BrowserTab, place_id: Str) -> Text {
  names = tab.name_of(css("#{place_id}")).cut_text("Crossed out: ").1 else ""
  said = names.split_text(", ").list().map(name => name.first_bytes(1)).join("")
  shown = tab.texts(css("#{place_id} .initial, #{place_id} .has-crossings")).join("")
  expect shown == said or (shown == "×" and not said.is_empty())
  said
}

// Spells a ring clockwise from the mayor. A written name is a capital, and a blank is a dot.
pub fn ring(tab: BrowserTab, size: Int) -> Text {
  "M" + List.filled_by(size - 1, at => letter(tab, "#seat-{size}-{at + 1}", "textPath")).join("")
}

pub fn arrivals(tab: BrowserTab) -> Text {
  List
    .filled_by(tab.count(css(".arrival")), at => letter(tab, "#arrival-{at + 4}", "span"))
    .join("")
}

fn letter(tab: BrowserTab, place: Str, part: Str) -> Text {
  initial = tab.texts(css("{place} {part}")).join("").first_bytes(1)
  if initial.is_empty() { return "." }
  if tab.attribute(css(place), "data-mark") == "pencilled" {
    initial.lower_ascii()
  } else {
    initial
  }
}

// The place or the name that's chosen, if any.
pub fn chosen(tab: BrowserTab) -> List<Text> {
  pressed = css(".table [aria-pressed=true]")
  if tab.is_visible(pressed) { [tab.name_of(pressed).cut(':').0] } else { [] }
}

// All that a screen reader is told by the coach.
pub fn announcement(tab: BrowserTab) -> Text { tab.texts(css(".coach [role=status]")).join("") }

// The part of that which is on the screen.
pub fn status(tab: BrowserTab) -> Text {
  unseen = tab.texts(css(".coach .sr-only")).join("")
  (announcement(tab).strip_suffix(unseen) else panic("the unseen part comes last")).trim()
}

// Clicks Hint or Smaller step, and waits until another click there would count.
pub fn ask_for(tab: BrowserTab, button: Str) {
  tab.click(button)
  wait(1s)
}

pub fn solve_first_puzzle(tab: BrowserTab) {
  write_in(tab, "arrival-4", "n")
  for seat, name in ["f", "n", "p", "b"] { write_in(tab, "seat-5-{seat + 1}", name) }
  write_in(tab, "arrival-5", "b")
}

pub fn open_solved() -> BrowserTab {
  tab = open_tab("/")
  tab.set_frame_rate(5)
  solve_first_puzzle(tab)
  tab
}

// A key always counts, so this needn't wait between a hint and taking it.
pub fn solve_by_hints(tab: BrowserTab) {
  while tab.is_visible(css("#hint")) { tab.press_in(css("#hint"), "enter") }
}

pub fn choose_level(tab: BrowserTab, title: Str) {
  tab.click(css(".level b", text: title))
  wait(1s)
}

pub fn turn_to(tab: BrowserTab, direction: Str) {
  tab.click("{direction} puzzle")
  wait(1s)
}

pub fn type_number(tab: BrowserTab, typed: Str) {
  tab.type("Puzzle number", typed)
  tab.press("enter")
  wait(1s)
}

// The puzzle's number as it's shown, with a star if it has been solved.
pub fn heading(tab: BrowserTab) -> Text {
  number = tab.value("Puzzle number")
  if tab.is_visible(css(".puzzle-number .star")) { "No. {number} ★" } else { "No. {number}" }
}

pub fn open_on_desktop(address: Str) -> BrowserTab {
  tab = open_blank_tab()
  tab.resize(1280, 800)
  tab.visit(address)
  tab
}

pub fn open_on_phone(address: Str) -> BrowserTab {
  tab = open_blank_tab()
  tab.add_touch_screen()
  tab.resize(390, 800)
  tab.visit(address)
  tab
}

// Whether all of an element is on a phone's screen.
pub fn is_on_screen(tab: BrowserTab, target: Str) -> Bool {
  box = tab.bounding_box(target)
  box.x >= 0.0 and box.x + box.width <= 390.0 and box.y >= 0.0 and box.y + box.height <= 800.0
}

// The memories that match a selector, from the top of the list, as "Pau: I never held…".
pub fn memories(tab: BrowserTab, selector: Str = "") -> List<Text> {
  speakers = tab.texts(css(".memory{selector} cite"))
  sentences = tab.texts(css(".memory{selector} p"))
  List.filled_by(speakers.size, at => "{speakers[at].cut(' ').0}: {sentences[at]}")
}

pub fn outlined_memories(tab: BrowserTab) -> List<Text> { memories(tab, ".hinted") }

pub fn outlined_place(tab: BrowserTab) -> Text? { tab.attribute(css("[data-mark].hinted"), "id") }
