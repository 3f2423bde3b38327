// The order of arrival, which is filled in like a ring.
import ./dancer { opening_size }
import ./game
import ./hinting
import ./moves
import ./place { Place }
import ./wording { place_label }

pub view Arrivals() {
  <div class="arrivals" role="group" aria-labelledby="arrivals-title">
    <h2 id="arrivals-title">"Order of arrival"</h2>
    for size in opening_size + 1..=game.puzzle.size() { <Arrival place={:arrival(size)}/> }
  </div>
}

view Arrival(place: Place) {
  live shown = game.shown(place)

  <button
    class="plain arrival"
    class.hinted={hinting.hint?.place() == place}
    id={place.id()}
    data-dancer={@shown.dancer?.name}
    data-mark={@shown.look.name}
    aria-label={place_label(@shown)}
    aria-pressed={game.pick == :place(place)}
    on.click={moves.pick_place(place)}
    on.focus={moves.focus_on(place)}
  >
    <small>"{place.size()}th"</small>
    if @shown.dancer is some(named) {
      <span>{named.given_name}</span>
      if not @shown.crossings.is_empty() { <i class="has-crossings">"×"</i> }
    } else {
      <s class="initials">
        for crossing in @shown.crossings {
          <b
            class="initial"
            class.clashing={crossing.is_clashing}
            data-dancer={crossing.dancer.name}
          >
            {crossing.dancer.initial().upper_ascii()}
          </b>
        }
      </s>
    }
  </button>
}
