// The names to write, and the switch that crosses them out instead.
import browser
import icons { Icon }
import extra/sortable/dragging
import ./dancer { Dancer, anchor, cast }
import ./game
import ./moves
import ./place { Entry, Place }
import ./portrait { Portrait }

// How a name is shown among those to choose from, for the place that's been chosen.
type Standing = plain | crossed_out | dimmed

pub view Tray() {
  var dragged: Dancer? = none

  live drag = dragging.drag<Dancer>(
    on.lift: lift(value),
    on.follow: aim(),
    on.drop: put_down(),
    on.cancel: let_go(),
  )

  task cancel_on_escape {
    run while @dragged is not none

    await Window.wait_for_key("Escape")
    @drag.stop()
    @dragged = none
    game.change_choice(it => it.cancel_drag())
  }

  fn press(dancer: Dancer, handle: EventHandle) {
    game.change_choice(it => it.press_name())
    @drag.begin(dancer, handle, on_handle: true)
  }

  fn click(dancer: Dancer, is_by_key: Bool) {
    if is_by_key or not game.choice.ignores_click() { moves.pick_name(dancer) }
  }

  fn lift(dancer: Dancer) {
    @dragged = dancer
    game.change_choice(it => it.lift_name())
    aim()
  }

  fn aim() {
    (place, is_over_name) = (place_under(@drag.pointer), name_under(@drag.pointer) == @dragged)
    game.change_choice(it => it.aim(place, is_over_name))
  }

  fn put_down() {
    if @dragged is some(dancer) and place_under(@drag.pointer) is some(place) {
      moves.drop_name(Entry { place, dancer })
      @dragged = none
    } else {
      let_go()
    }
  }

  fn let_go() {
    @dragged = none
    game.change_choice(it => it.let_go())
  }

  <div class="tray" role="group" aria-label="The dancers">
    for dancer in cast(game.puzzle.size()) if dancer != anchor {
      <Name
        dancer={dancer}
        on.pointerdown={press(dancer, event.handle)}
        on.click={click(dancer, event.click_count == 0)}
      />
    }
    <button class="plain name eraser" disabled={not moves.can_rub_out} on.click={moves.rub_out()}>
      <span class="round"><Icon name={icons.eraser}/></span>
      <span>"Rub out"</span>
    </button>
  </div>
  if @dragged is some(dancer) {
    <div class="dragged" style.left="{@drag.pointer.x}px" style.top="{@drag.pointer.y}px">
      <Portrait dancer={dancer}/>
    </div>
  }
}

pub view CrossOutSwitch() {
  <label class="cross-out">
    <input
      type="checkbox"
      role="switch"
      checked={game.is_crossing}
      on.change={moves.flip_switch()}
    />
    "Cross out"
  </label>
}

fn name_under(pointer: dragging.Point) -> Dancer? {
  element = try (try document.element_from_point(pointer.x, pointer.y)).closest(".name")
  Dancer.from_name(try element.get_attribute("data-dancer"))
}

fn place_under(pointer: dragging.Point) -> Place? {
  element = try (try document.element_from_point(pointer.x, pointer.y)).closest("[data-mark]")
  game.place_with_id(element.id)
}

fn standing_of(dancer: Dancer) -> Standing {
  :place(place) = game.pick else return :plain
  entry = Entry { place, dancer }
  if game.sheet.crossings.has(entry) { return :crossed_out }
  if game.findings.dimmed.has(entry) { :dimmed } else { :plain }
}

view Name(dancer: Dancer, ...button) {
  live standing = standing_of(dancer)

  <button
    class="plain name"
    data-dancer={dancer.name}
    data-standing={@standing.name}
    aria-label={dancer.full_name()}
    aria-describedby="standing-{dancer.name}"
    aria-pressed={game.pick == :name(dancer)}
    ...
  >
    <Portrait dancer={dancer}/>
    <span><b>{dancer.given_name}</b><small>"the {dancer.name}"</small></span>
    <span id="standing-{dancer.name}" class="sr-only">
      match @standing {
        :plain => {}
        :crossed_out => "Crossed out here"
        :dimmed => "Can’t be here, by your other marks"
      }
    </span>
  </button>
}
