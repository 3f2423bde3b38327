// The concentric rings, one for each moment of the dance.
import ./bags { Pile }
import ./dancer { Dancer, anchor, cast, opening_size }
import ./game
import ./hinting
import ./keys
import ./layout { Plan, Point, Track, badge_radius, number_radius }
import ./moves
import ./place { Place }
import ./screen
import ./shown_place { ShownCrossing }
import ./wording { place_label }

// The Tab key stops at just one seat, and the arrow keys reach the rest.
live tab_stop: Place = match game.pick {
  :place(:seat(size, seat)) => :seat(size, seat)
  else => :seat(opening_size, 1)
}

pub view Board() {
  live cast_size = game.puzzle.size()
  live plan = Plan {
    cast_size: @cast_size,
    widened: if screen.is_narrow { game.worked_ring } else { none },
  }

  live middle = @plan.reach_of(opening_size - 1) - 2.0

  <svg
    class="board"
    class.compact={screen.is_narrow}
    viewBox={@plan.view_box()}
    role="group"
    aria-label="The rings"
  >
    for size in reverse opening_size..=@cast_size { <Band track={@plan.track(size)}/> }
    <circle class="middle" r={@middle}/>
    <g transform="scale({@middle / 60.0}) translate(0 11) scale(1.1)">
      <Pile owners={cast(@cast_size)}/>
    </g>
    <HandGuide y={-@plan.reach_of(@cast_size) - 6.0}/>
    for size in opening_size..=@cast_size {
      track = @plan.track(size)
      <g class="ring" data-size={size} style.--width="{track.width}px">
        <AnchorSeat track={track}/>
        for seat in 1..size { <Seat track={track} seat={seat}/> }
      </g>
    }
    if game.pick is :place(:seat(size, seat)) { <Hands track={@plan.track(size)} seat={seat}/> }
  </svg>
}

// The ground of one ring, with its arms, its joined hands and its number.
view Band(track: Track) {
  live size = track.size
  live chosen_seat: Int? = if game.pick is :place(:seat(ring, seat)) and ring == @size {
    seat
  } else {
    none
  }

  live numbered = track.seat_before_number(@chosen_seat)

  <g
    class="band"
    class.even={@size % 2 == 0}
    role="presentation"
    aria-hidden="true"
    on.click={game.work_on_ring(@size)}
  >
    <circle class="ground" r={track.radius + track.width / 2.0}/>
    <circle class="arms" r={track.radius}/>
    for seat in 0..@size if seat != @numbered {
      hands = track.hands_after(seat)
      <circle class="hands" cx={hands.x} cy={hands.y} r={3.5 * track.mark_scale()}/>
    }
    <g transform="translate({track.hands_after(@numbered).text()}) scale({track.mark_scale()})">
      <circle class="size" r={number_radius}/>
      <text>"{@size}"</text>
    </g>
  </g>
}

view HandGuide(y: F64) {
  <g class="guide" aria-hidden="true">
    <text x="-50" y={y} text-anchor="end">"← her right"</text>
    <text class="title" y={y} text-anchor="middle">"the {anchor.name}"</text>
    <text x="50" y={y}>"her left →"</text>
  </g>
}

view AnchorSeat(track: Track) {
  <g
    class="seat anchor"
    data-dancer={anchor.name}
    role="presentation"
    on.click={game.work_on_ring(track.size)}
  >
    <Plate track={track} seat={0} dancer={anchor}/>
  </g>
}

view Seat(track: Track, seat: Int) {
  live place = Place.seat(track.size, seat)
  live center = track.beside_seat(seat, 0.0)
  live end = track.beside_seat(seat, track.plate_end())
  live shown = game.shown(@place)
  live is_picked = game.pick == :place(@place)

  <g
    class="seat"
    id={@place.id()}
    class.hinted={hinting.hint?.place() == @place}
    role="button"
    tabindex={if @place == @tab_stop { 0 } else { -1 }}
    data-dancer={@shown.dancer?.name}
    data-mark={@shown.look.name}
    // Widening a ring brings another seat under the finger, and a quick second tap is meant for it.
    data-allow-double-press=""
    aria-label={place_label(@shown)}
    aria-pressed={@is_picked}
    on.click={moves.pick_place(@place)}
    on.focus={moves.focus_on(@place)}
    on.keydown={keys.press_on_seat(event, track.size, seat)}
  >
    // A browser leaves strokes out of an element's box, so this gives the seat its true thickness.
    <circle cx={@center.x} cy={@center.y} r={track.width / 2.0} fill="transparent"/>
    <path class="glow" d={track.seat_path(seat, track.seat_length)}/>
    <Plate track={track} seat={seat} dancer={@shown.dancer}/>
    if @shown.dancer is none and track.fits_initials(@shown.crossings.size) {
      for at, crossing in @shown.crossings {
        <Initial
          crossing={crossing}
          transform={track.initial_transform(seat, at, @shown.crossings.size)}
        />
      }
    } else if not @shown.crossings.is_empty() {
      start = track.beside_seat(seat, -track.plate_end())
      <Badge class="has-crossings" at={start} scale={0.65} label="×"/>
    }
    if @shown.look == :clashing {
      at = if @shown.dancer is none { track.corner_of(seat) } else { @end }
      <Badge class="alarm" at={at} scale={track.mark_scale()} label="!"/>
    } else if @shown.dancer is not none and @shown.dancer == game.newcomer_to(track.size) {
      <Badge class="newcomer" at={@end} scale={track.mark_scale()} label="★"/>
    }
  </g>
}

view Initial(crossing: ShownCrossing, ...g) {
  <g class="initial" class.clashing={crossing.is_clashing} data-dancer={crossing.dancer.name} ...>
    if crossing.is_clashing { <rect x="-6" y="-8" width="12" height="16" rx="3"/> }
    <path d="M -7 0.5 H 7"/>
    <text>{crossing.dancer.initial().upper_ascii()}</text>
  </g>
}

// Shows which hand is which for whoever stands in a seat, since they're facing the middle.
view Hands(track: Track, seat: Int) {
  <Badge class="hand" at={track.hand_of(seat, :left)} label="L"/>
  <Badge class="hand" at={track.hand_of(seat, :right)} label="R"/>
}

view Badge(at: Point, label: Str, scale: F64 = 1.0, ...g) {
  <g transform="translate({at.text()}) scale({scale})" aria-hidden="true" ...>
    <circle class="disc" r={badge_radius}/>
    <text class="symbol">{label}</text>
  </g>
}

// A curved name plate.
view Plate(track: Track, seat: Int, dancer: Dancer?) {
  live path = track.seat_path(seat, track.seat_length)

  <path class="rim" d={@path}/>
  <path class="plate" d={@path}/>
  if dancer is some(named) {
    <defs><path id="line-{track.size}-{seat}" d={track.seat_path(seat, 110.0)}/></defs>
    <text class="given-name">
      <textPath href="#line-{track.size}-{seat}" startOffset="50%">{named.given_name}</textPath>
    </text>
  }
}
