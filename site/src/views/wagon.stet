// The supply cart, with its weight painted on its side.
import icons { Icon }
import ../camera { Side }
import ../cart { Cart }
import ./robots { placement }

const crates_per_row = 3

// In a long hall the cart starts out empty, so that each depot's crate shows.
pub view Wagon(cart: Cart, starts_empty: Bool) {
  <g class="cart" transform={placement(cart.at, angle: cart.tilt)}>
    if not starts_empty {
      <rect class="crate" x="-23" y="-26" width="22" height="16" rx="1.5"/>
      <path class="straps" d="M -23 -26 l 22 16 M -1 -26 l -22 16"/>
      <rect class="drum" x="2" y="-23" width="18" height="13" rx="3"/>
    }
    <Tub cart={cart}/>
  </g>
}

// Stands in for a cart that's out of view, at the side that it's beyond.
pub view CartMarker(cart: Cart, side: Side) {
  <div
    class="marker {side.name}"
    role="img"
    aria-label="The cart is to the {side.name}, and weighs {cart.weight} kg"
  >
    <Icon name={if side == :left { icons.chevron_left } else { icons.chevron_right }}/>
    <svg class="likeness" viewBox="-31 -44 62 63"><Tub cart={cart}/></svg>
  </div>
}

view Tub(cart: Cart) {
  for i in 0..cart.crates() {
    <Crate x={i % crates_per_row * 18 - 18} bottom={-11 - i / crates_per_row * 16}/>
  }
  <path class="tub" d="M -29 -12 h 58 l -4 21 h -50 z"/>
  <text y="2">"{cart.weight} kg"</text>
  for x in [-16, 16] {
    <g transform="translate({x} 11) rotate({(cart.at.x * 8.0).to_fixed(0)})">
      <circle class="wheel" r="6.2"/>
      <path class="spokes" d="M -4 0 h 8 M 0 -4 v 8"/>
    </g>
  }
}

pub view Crate(x: Int, bottom: Int) {
  <g transform="translate({x} {bottom})">
    <rect class="crate" x="-9" y="-16" width="18" height="16" rx="1.5"/>
    <path class="straps" d="M -8 -15 l 16 14 M 8 -15 l -16 14"/>
  </g>
}
