// The supply cart, with its weight painted on its side.
import ../cart { Cart }
import ./robots { placement }

pub view Wagon(cart: Cart) {
  <g class="cart" transform={placement(cart.at, angle: cart.tilt)}>
    <rect class="crate" x="-23" y="-26" width="22" height="16" rx="1.5"/>
    <path class="straps" d="M -23 -26 l 22 16 M -1 -26 l -22 16"/>
    <rect class="drum" x="2" y="-23" width="18" height="13" rx="3"/>
    <path class="tub" d="M -29 -12 h 58 l -4 21 h -50 z"/>
    <text y="2">"{cart.weight} kg"</text>
    for x in [-16, 16] {
      <g transform="translate({x} 11) rotate({(cart.at.x * 8.0).to_fixed(0)})">
        <circle class="wheel" r="6.2"/>
        <path class="spokes" d="M -4 0 h 8 M 0 -4 v 8"/>
      </g>
    }
  </g>
}
