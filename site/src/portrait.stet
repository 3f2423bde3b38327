// The dancers' faces. Their colors are in style.css, under each `data-dancer`.
import ./dancer { Dancer }

pub view Portrait(dancer: Dancer) {
  <svg class="portrait" viewBox="-23 -27 46 46" data-dancer={dancer.name} aria-hidden="true">
    <path class="shoulders" d="M -17 22 Q -17 11 0 11 Q 17 11 17 22 Z"/>
    <Head dancer={dancer}/>
  </svg>
}

// A head of radius 11, at the origin.
pub view Head(dancer: Dancer, is_from_behind: Bool = false) {
  <g>
    <LongHair dancer={dancer}/>
    <circle class="skin" cx="-11" cy="1" r="2.2"/>
    <circle class="skin" cx="11" cy="1" r="2.2"/>
    <circle class="skin" r="11"/>
    if is_from_behind {
      <path class="hair" d="M -10.6 5 A 11.7 11.7 0 1 1 10.6 5 Q 0 18 -10.6 5"/>
    } else {
      <Face dancer={dancer}/>
    }
    <Hat dancer={dancer}/>
  </g>
}

view LongHair(dancer: Dancer) {
  match dancer {
    :mayor => <circle class="hair" cy="-14" r="5.5"/>
    :librarian => <path class="hair" d="M -14 11 V -1 A 14 13 0 0 1 14 -1 V 11 Z"/>
    :nurse => <path class="hair" d="M -8 11 A 14.5 13.5 0 1 1 8 11 Z"/>
    :gardener => <path class="braid" d="M -10 2 q -5 7 -2 14 M 10 2 q 5 7 2 14"/>
    :baker => <path class="braid" d="M -11 0 q -3 4 -1 7 M 11 0 q 3 4 1 7"/>
    else => {}
  }
}

view Face(dancer: Dancer) {
  <path class="hair" d="M -11.4 0 A 11.4 11.6 0 0 1 11.4 0 Q 8 -4 4 -7 Q -4 -3 -11.4 0"/>
  <circle class="cheek" cx="-6.5" cy="4.5" r="2.2"/>
  <circle class="cheek" cx="6.5" cy="4.5" r="2.2"/>
  match dancer {
    :fisherman => <path
      class="hair"
      d="M -11 2 Q -10 15 0 15 Q 10 15 11 2 Q 6 6 0 3.8 Q -6 6 -11 2"
    />
    :tailor => <path class="hair" d="M 0 3 Q 4 2 8 5 Q 4 7 0 4.8 Q -4 7 -8 5 Q -4 2 0 3"/>
    :painter => <path class="hair" d="M -2.6 9.2 H 2.6 L 0 14.5 Z"/>
    :librarian => <path
      class="line"
      d="M -0.8 1 a 3.6 3.6 0 1 0 0 0.1 H 0.8 a 3.6 3.6 0 1 1 0 0.1"
    />
    else => {}
  }
  <circle class="ink" cx="-4.2" cy="1" r="1.25"/>
  <circle class="ink" cx="4.2" cy="1" r="1.25"/>
  <path class="line" d="M -2.8 6.4 Q 0 8.6 2.8 6.4"/>
}

view Hat(dancer: Dancer) {
  match dancer {
    :baker => <path
      class="linen"
      d="M -9.5 -6 V -13 A 5.5 5.5 0 1 1 -5 -21 A 6 6 0 0 1 5 -21 A 5.5 5.5 0 1 1 9.5 -13 V -6 Q 0 -9 -9.5 -6"
    />
    :nurse => {
      <path class="linen" d="M -8 -8 L -10 -16 Q 0 -20 10 -16 L 8 -8 Q 0 -10 -8 -8"/>
      <path class="cross" d="M 0 -16 v 5 M -2.5 -13.5 h 5"/>
    }
    :painter => <path
      class="ink"
      d="M -11 -5 Q -19 -12 -3 -16 l 0.5 -3 h 2 v 2.7 Q 15 -16 11 -7 Q 0 -10 -11 -5"
    />
    // This is a barretina, the red cap of Catalonia.
    :fisherman => {
      <path class="red" d="M -11 -5 Q -12 -19 2 -19 Q 17 -19 18 -9 Q 15 -6 11 -8 V -5 Z"/>
      <path class="ink" d="M -11.6 -3.5 v -4 Q 0 -11 11.6 -7.5 v 4 Q 0 -7 -11.6 -3.5"/>
    }
    :gardener => {
      <path
        class="straw"
        d="M -19 -4 Q -15 -9 -9 -9 Q -8 -18 0 -18 Q 8 -18 9 -9 Q 15 -9 19 -4 Q 0 -7 -19 -4"
      />
      <path class="cross" d="M -8.4 -10 Q 0 -11.5 8.4 -10"/>
    }
    else => {}
  }
}
