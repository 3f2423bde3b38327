// Presses by a mouse or a finger, which the page has to treat alike.
import test_tabs { BrowserTab, css, open_tab }
import ./playing { open_on_phone }

pub type Pointer = mouse | finger

pub fn open_for(pointer: Pointer) -> BrowserTab {
  if pointer == :finger { open_on_phone("/") } else { open_tab("/") }
}

// A point of the window, which stays where it is however the page moves.
pub data Spot { x: F64, y: F64 }

pub fn Spot.plus(self, across: F64, down: F64) -> Spot { Spot { x: @x + across, y: @y + down } }

pub fn corner_of(tab: BrowserTab, target: Str) -> Spot {
  box = tab.bounding_box(target)
  Spot { x: box.x, y: box.y }
}

pub fn middle_of(tab: BrowserTab, target: Str) -> Spot {
  box = tab.bounding_box(target)
  Spot { x: box.x + box.width / 2.0, y: box.y + box.height / 2.0 }
}

// Goes down on whatever is at the first spot, and slides through the others without letting go.
pub fn Pointer.hold(self, tab: BrowserTab, spots: [Spot]) {
  page = css("html")
  corner = corner_of(tab, page)
  for at, spot in spots {
    (x, y) = (spot.x - corner.x, spot.y - corner.y)
    match self {
      :mouse => {
        tab.point_at(page, x, y)
        if at == 0 { tab.pointer_down() }
      }
      :finger => if at == 0 { tab.finger_down(page, x, y) } else { tab.finger_move(page, x, y) }
    }
  }
}

pub fn Pointer.let_go(self, tab: BrowserTab) {
  match self {
    :mouse => tab.pointer_up()
    :finger => tab.finger_up()
  }
}

pub fn Pointer.press(self, tab: BrowserTab, spots: [Spot]) {
  @hold(tab, spots)
  @let_go(tab)
}
