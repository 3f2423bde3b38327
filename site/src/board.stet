// The concentric rings, one for each moment of the dance.
import ./bags { Pile }
import ./dancer { Dancer, anchor, cast, opening_size }
import ./game
import ./layout
import ./wording { place_name }

pub view Board() {
  live cast_size = game.puzzle.size()
  live extent = layout.extent(@cast_size)

  <svg
    class="board"
    viewBox="{-@extent} {-@extent} {2.0 * @extent} {2.0 * @extent}"
    role="group"
    aria-label="The rings"
  >
    for size in reverse opening_size..=@cast_size { <Band size={size}/> }
    <circle class="middle" r="60"/>
    <g transform="translate(0 11) scale(1.1)"><Pile owners={cast(@cast_size)}/></g>
    <HandGuide y={-layout.radius(@cast_size) - 32.0}/>
    for size in opening_size..=@cast_size {
      <g class="ring" data-size={size}>
        <AnchorSeat size={size}/>
        for seat in 1..size { <Seat size={size} seat={seat}/> }
      </g>
    }
  </svg>
}

// The ground of one ring, with its arms, its joined hands and its number.
view Band(size: Int) {
  live radius = layout.radius(size)

  <g class="band" class.even={size % 2 == 0} aria-hidden="true">
    <circle class="ground" r={@radius + 26.0}/>
    <circle class="arms" r={@radius}/>
    for seat in 0..size - 1 {
      hands = layout.hands_after(size, seat)
      <circle class="hands" cx={hands.x} cy={hands.y} r="3.5"/>
    }
    <g transform="translate({layout.hands_after(size, size - 1).text()})">
      <circle class="size" r="13"/>
      <text>"{size}"</text>
    </g>
  </g>
}

view HandGuide(y: F64) {
  <g class="guide" aria-hidden="true">
    <text x="-14" y={y} text-anchor="end">"← her right hand"</text>
    <text x="14" y={y}>"her left hand →"</text>
  </g>
}

view AnchorSeat(size: Int) {
  <g class="seat anchor" data-dancer={anchor.name}>
    <Plate size={size} seat={0} dancer={anchor}/>
  </g>
}

view Seat(size: Int, seat: Int) {
  <g class="seat empty-seat" aria-label={place_name(:seat(size, seat))}>
    <Plate size={size} seat={seat} dancer={none}/>
  </g>
}

// A curved name plate.
view Plate(size: Int, seat: Int, dancer: Dancer?) {
  live path = layout.seat_path(size, seat)

  <path class="rim" d={@path}/>
  <path class="plate" d={@path}/>
  if dancer is some(named) {
    <path id="line-{size}-{seat}" fill="none" d={layout.seat_path(size, seat, length: 110.0)}/>
    <text>
      <textPath href="#line-{size}-{seat}" startOffset="50%">{named.given_name}</textPath>
    </text>
  }
}
