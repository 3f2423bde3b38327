// The names to write, and the switch that crosses them out instead.
import browser
import icons { Icon }
import extra/sortable/dragging
import ./dancer { Dancer, anchor, cast }
import ./game
import ./place { Entry, Place }
import ./portrait { Portrait }

pub view Tray() {
  var dragged: Dancer? = none

  // A press that slips but stays on its name is still a click, which needs whatever was picked.
  var has_left_name = false
  var earlier_pick = game.Pick.nothing

  // Letting go over the name clicks it, even after a drag that went elsewhere or was canceled.
  var was_drag = false

  live drag = dragging.drag<Dancer>(
    on.lift: lift(value),
    on.follow: aim(),
    on.drop: put_down(),
    on.cancel: let_go(),
  )

  task cancel_on_escape {
    run while @dragged is not none

    await Window.wait_for_key("Escape")
    @drag.stop()
    @was_drag = true
    let_go()
  }

  fn press(dancer: Dancer, handle: EventHandle) {
    @was_drag = false
    @drag.begin(dancer, handle, on_handle: true)
  }

  fn click(dancer: Dancer, is_by_key: Bool) {
    if is_by_key or not (@was_drag and game.is_crossing) { game.pick_name(dancer) }
  }

  fn lift(dancer: Dancer) {
    (@dragged, @has_left_name, @earlier_pick) = (dancer, false, game.pick)
    aim()
  }

  // The place under the pointer is picked, so that it lights up as it would for a click.
  fn aim() {
    if name_under(@drag.pointer) != @dragged { @has_left_name = true }
    if not @has_left_name { return }

    if place_under(@drag.pointer) is some(place) { game.aim_at(place) } else { game.drop_pick() }
  }

  fn put_down() {
    if @dragged is some(dancer) and place_under(@drag.pointer) is some(place) {
      game.mark(Entry { place, dancer })
      game.end_aim(@earlier_pick)
      @dragged = none
    } else {
      let_go()
    }
  }

  fn let_go() {
    @dragged = none
    if @has_left_name {
      @was_drag = true
      game.end_aim(@earlier_pick)
    }
  }

  <div class="tray" role="group" aria-label="The dancers">
    for dancer in cast(game.puzzle.size()) if dancer != anchor {
      <Name
        dancer={dancer}
        on.pointerdown={press(dancer, event.handle)}
        on.click={click(dancer, event.click_count == 0)}
      />
    }
    <button class="plain name eraser" disabled={not game.can_rub_out} on.click={game.rub_out()}>
      <span class="round"><Icon name={icons.eraser}/></span>
      <span>"Rub out"</span>
    </button>
  </div>
  if @dragged is some(dancer) {
    <div class="dragged" style.left="{@drag.pointer.x}px" style.top="{@drag.pointer.y}px">
      <Portrait dancer={dancer}/>
    </div>
  }
}

pub view CrossOutSwitch() {
  <label class="cross-out">
    <input type="checkbox" role="switch" checked={game.is_crossing} on.change={game.flip_switch()}/>
    "Cross out"
  </label>
}

fn name_under(pointer: dragging.Point) -> Dancer? {
  element = try (try document.element_from_point(pointer.x, pointer.y)).closest(".name")
  Dancer.from_name(try element.get_attribute("data-dancer"))
}

fn place_under(pointer: dragging.Point) -> Place? {
  element = try (try document.element_from_point(pointer.x, pointer.y)).closest("[data-mark]")
  game.place_with_id(element.id)
}

view Name(dancer: Dancer, ...button) {
  live standing = game.standing_of(dancer)

  <button
    class="plain name"
    data-dancer={dancer.name}
    data-standing={@standing.name}
    aria-label={dancer.full_name()}
    aria-describedby="standing-{dancer.name}"
    aria-pressed={game.pick == :name(dancer)}
    ...
  >
    <Portrait dancer={dancer}/>
    <span><b>{dancer.given_name}</b><small>"the {dancer.name}"</small></span>
    <span id="standing-{dancer.name}" class="sr-only">
      match @standing {
        :plain => {}
        :crossed_out => "Crossed out here"
        :dimmed => "Can’t be here, by your other marks"
      }
    </span>
  </button>
}
