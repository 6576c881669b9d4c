// The things in a hall that the player is making for.
import ../hall { Hall }
import ../vector { Vector }
import ./robots { placement }

pub view Cell(at: Vector) {
  <g class="cell" transform={placement(at)}>
    <circle class="halo" r="24"/>
    <path class="casing" d="M -9 -12 h 5 v -3 h 8 v 3 h 5 v 27 h -18 z"/>
    <path class="bolt" d="M 2 -8 l -7 11 h 4 l -1 8 l 7 -11 h -4 z"/>
  </g>
}

// The way out, which lights up once the cart is across.
pub view Door(hall: Hall, is_open: Bool) {
  <g
    class="door"
    class.open={is_open}
    transform="translate({hall.width} {hall.last_chasm().far_edge.y})"
  >
    <path class="doorway" d="M 4 0 H -74 V -92 q 0 -16 16 -16 H 4"/>
    <rect class="sign" x="-72" y="-142" width="66" height="24" rx="4"/>
    <text x="-39" y="-124">"EXIT"</text>
    <path class="arrow" d="M -52 -74 l 16 16 l -16 16 M -34 -74 l 16 16 l -16 16"/>
  </g>
}
