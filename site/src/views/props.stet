// The things in a hall that the player is making for.
import ../cart { dock_height, dock_ramp, dock_reach }
import ../hall { Depot, Hall }
import ../vector { Vector }
import ./robots { placement }
import ./wagon { Crate }

pub view Cell(at: Vector) {
  <g class="cell" transform={placement(at)}>
    <circle class="halo" r="24"/>
    <path class="casing" d="M -9 -12 h 5 v -3 h 8 v 3 h 5 v 27 h -18 z"/>
    <path class="bolt" d="M 2 -8 l -7 11 h 4 l -1 8 l 7 -11 h -4 z"/>
  </g>
}

// A depot is set back behind the chain's way. Its crate hangs over the dock until the cart comes.
pub view Dock(depot: Depot, floor: F64, has_crate: Bool, is_lit: Bool) {
  live foot = dock_reach + dock_ramp

  <g class="depot" class.lit={is_lit} transform="translate({depot.x} {floor})">
    <path class="shed" d="M -58 0 V -134 H 58 V 0"/>
    <path class="dock" d="M {-@foot} 0 L {-dock_reach} {-dock_height} H {dock_reach} L {@foot} 0"/>
    <rect class="sign" x="-40" y="-146" width="80" height="24" rx="4"/>
    <text y="-128">"DEPOT"</text>
    <circle class="lamp-glow" cy="-158" r="26"/>
    <circle class="bulb" cy="-158" r="9"/>
    <path class="sling" d="M 0 -121 v 14"/>
    if has_crate { <Crate x={0} bottom={-91}/> }
  </g>
}

// The way out, which lights up once the cart is across.
pub view Door(hall: Hall, is_open: Bool) {
  <g
    class="door"
    class.open={is_open}
    transform="translate({hall.width} {hall.last_chasm().far_edge.y})"
  >
    <path class="doorway" d="M 4 0 H -74 V -92 q 0 -16 16 -16 H 4"/>
    <rect class="sign" x="-72" y="-142" width="66" height="24" rx="4"/>
    <text x="-39" y="-124">"EXIT"</text>
    <path class="arrow" d="M -52 -74 l 16 16 l -16 16 M -34 -74 l 16 16 l -16 16"/>
  </g>
}
