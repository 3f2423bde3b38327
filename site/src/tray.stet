// The names to write, and the order of arrival to write them in.
import icons { Icon }
import ./dancer { Dancer, anchor, cast, opening_size }
import ./game
import ./place { Place }
import ./portrait { Portrait }
import ./wording { place_label }

pub view Tray() {
  <div class="tray" role="group" aria-label="The dancers">
    for dancer in cast(game.puzzle.size()) if dancer != anchor { <Name dancer={dancer}/> }
    <button class="plain name eraser" disabled={not game.can_rub_out} on.click={game.rub_out()}>
      <span class="round"><Icon name={icons.eraser}/></span>
      <span>"Rub out"</span>
    </button>
  </div>
}

view Name(dancer: Dancer) {
  <button
    class="plain name"
    data-dancer={dancer.name}
    aria-label={dancer.full_name()}
    aria-pressed={game.pick == :name(dancer)}
    on.click={game.pick_name(dancer)}
  >
    <Portrait dancer={dancer}/>
    <span><b>{dancer.given_name}</b><small>"the {dancer.name}"</small></span>
  </button>
}

pub view Arrivals() {
  <div class="arrivals" role="group" aria-labelledby="arrivals-title">
    <h2 id="arrivals-title">"Order of arrival"</h2>
    for size in opening_size + 1..=game.puzzle.size() { <Arrival place={:arrival(size)}/> }
  </div>
}

view Arrival(place: Place) {
  live dancer = game.name_in(place)
  live mark = game.mark_of(place)

  <button
    class="plain arrival"
    class.hinted={game.hint?.place() == place}
    id={place.id()}
    data-dancer={@dancer?.name}
    data-mark={@mark.name}
    aria-label={place_label(place, @dancer, @mark)}
    aria-pressed={game.pick == :place(place)}
    on.click={game.pick_place(place)}
    on.focus={game.focus_on(place)}
  >
    <small>"{place.size()}th"</small>
    <span>{@dancer?.given_name else ""}</span>
  </button>
}
