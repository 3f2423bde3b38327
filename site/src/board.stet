// The concentric rings, one for each moment of the dance.
import ./bags { Pile }
import ./dancer { Dancer, anchor, cast, opening_size }
import ./game
import ./keys
import ./layout
import ./place { Place }
import ./wording { place_label }

// The Tab key stops at just one seat, and the arrow keys reach the rest.
live tab_stop: Place = match game.pick {
  :place(:seat(size, seat)) => :seat(size, seat)
  else => :seat(opening_size, 1)
}

pub view Board() {
  live cast_size = game.puzzle.size()
  live extent = layout.extent(@cast_size)

  <svg
    class="board"
    viewBox="{-@extent} {-@extent} {2.0 * @extent} {2.0 * @extent}"
    role="group"
    aria-label="The rings"
  >
    for size in reverse opening_size..=@cast_size { <Band size={size}/> }
    <circle class="middle" r="60"/>
    <g transform="translate(0 11) scale(1.1)"><Pile owners={cast(@cast_size)}/></g>
    <HandGuide y={-layout.radius(@cast_size) - 32.0}/>
    for size in opening_size..=@cast_size {
      <g class="ring" data-size={size}>
        <AnchorSeat size={size}/>
        for seat in 1..size { <Seat size={size} seat={seat}/> }
      </g>
    }
    if game.pick is :place(:seat(size, seat)) { <Hands size={size} seat={seat}/> }
  </svg>
}

// The ground of one ring, with its arms, its joined hands and its number.
view Band(size: Int) {
  live radius = layout.radius(size)

  <g class="band" class.even={size % 2 == 0} aria-hidden="true">
    <circle class="ground" r={@radius + 26.0}/>
    <circle class="arms" r={@radius}/>
    for seat in 0..size - 1 {
      hands = layout.hands_after(size, seat)
      <circle class="hands" cx={hands.x} cy={hands.y} r="3.5"/>
    }
    <g transform="translate({layout.hands_after(size, size - 1).text()})">
      <circle class="size" r="13"/>
      <text>"{size}"</text>
    </g>
  </g>
}

view HandGuide(y: F64) {
  <g class="guide" aria-hidden="true">
    <text x="-50" y={y} text-anchor="end">"← her right"</text>
    <text class="title" y={y} text-anchor="middle">"the {anchor.name}"</text>
    <text x="50" y={y}>"her left →"</text>
  </g>
}

view AnchorSeat(size: Int) {
  <g class="seat anchor" data-dancer={anchor.name}>
    <Plate size={size} seat={0} dancer={anchor}/>
  </g>
}

view Seat(size: Int, seat: Int) {
  live place = Place.seat(size, seat)
  live dancer = game.name_in(@place)
  live mark = game.mark_of(@place)
  live is_picked = game.pick == :place(@place)

  <g
    class="seat"
    id={@place.id()}
    class.hinted={game.hint?.place() == @place}
    role="button"
    tabindex={if @place == @tab_stop { 0 } else { -1 }}
    data-dancer={@dancer?.name}
    data-mark={@mark.name}
    aria-label={place_label(@place, @dancer, @mark)}
    aria-pressed={@is_picked}
    on.click={game.pick_place(@place)}
    on.focus={game.focus_on(@place)}
    on.keydown={keys.press_on_seat(event, size, seat)}
  >
    <path class="glow" d={layout.seat_path(size, seat)}/>
    <Plate size={size} seat={seat} dancer={@dancer}/>
    if @mark == :clashing {
      <Badge class="alarm" at={layout.beside_seat(size, seat, 47.0)} label="!"/>
    } else if @dancer is not none and @dancer == game.name_in(:arrival(size)) {
      <Badge class="newcomer" at={layout.beside_seat(size, seat, 47.0)} label="★"/>
    }
  </g>
}

// Shows which hand is which for whoever stands in a seat, since they're facing the middle.
view Hands(size: Int, seat: Int) {
  <Badge class="hand" at={layout.beside_seat(size, seat, 68.0)} label="L"/>
  <Badge class="hand" at={layout.beside_seat(size, seat, -68.0)} label="R"/>
}

view Badge(at: layout.Point, label: Str, ...g) {
  <g transform="translate({at.text()})" aria-hidden="true" ...>
    <circle class="disc" r="10"/>
    <text class="symbol">{label}</text>
  </g>
}

// A curved name plate.
view Plate(size: Int, seat: Int, dancer: Dancer?) {
  live path = layout.seat_path(size, seat)

  <path class="rim" d={@path}/>
  <path class="plate" d={@path}/>
  if dancer is some(named) {
    <path id="line-{size}-{seat}" fill="none" d={layout.seat_path(size, seat, length: 110.0)}/>
    <text class="given-name">
      <textPath href="#line-{size}-{seat}" startOffset="50%">{named.given_name}</textPath>
    </text>
  }
}
