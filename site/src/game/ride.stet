// The cart's ride over the chain, and how the rest of it will go.
part of game

// The cart sets out once the chain has been still for this long.
const settling_ticks = 60

fn Game.move_cart(edit self) {
  claim identical(@body.chain, old @body.chain)
  claim if not old @body.is_holding() and not old @cart.is_aboard() { identical(@body, old @body) }
  claim if old @cart.stage is :thrown(_) { @cart.stage is :thrown(_) }

  // A loss earlier in the tick still has its cause afterward.
  claim if @outcome is :lost(loss) and (old @body.is_holding() or not old @cart.is_aboard()) {
    if deserves(old self, loss) { deserves(self, loss) }
  }

  deck = @still_deck()
  @cart.advance(@hall, @body.chain, deck)
  if @cart.cargo() != @body.cargo { @body = @body.carrying(@cart.cargo()) }
}

fn Game.still_deck(self) -> Deck? {
  if @still_ticks >= settling_ticks and @bridge() is :ready(deck) { deck } else { none }
}

// The chain has moved, and the cart can't stay on a chain that moves.
fn Game.disturb(edit self, loss: Loss) {
  @still_ticks = 0
  @hesitation = Hesitation()
  if not @cart.is_aboard() { return }
  @lose(loss)
  @cart.throw_off()
  @body = @body.carrying(none)
}

// What's left of the cart's crossing, if the chain is holding and there's a crossing to come.
fn Game.deck_ahead(self) -> Deck? {
  if not @body.is_holding() { return none }
  match @cart.stage {
    :waiting | :fetching(_) => if @bridge() is :ready(deck) { deck } else { none }
    :aboard(place, exit) => Deck { entry: place / 100, exit: exit / 100 }
    :across(_) | :thrown(_) => none
  }
}

// How the rest of the ride will go, counting a crate that the cart has yet to load. The dashboard,
// the advice and Skip all go by this.
pub fn Game.cart_forecast(self) -> Forecast? {
  claim (result is none) == (not @body.is_holding() or ride_to_come(self) is none)
  claim if result is some(outlook) and ride_to_come(self) is some(deck) {
    laden = @hall.weight_with(@cart.chasm)
    match outlook {
      :tips => not is_too_weak(@body, deck, laden) and not is_borne(@body, deck, laden)
      :strain(percent) => {
        if percent > 100 { is_too_weak(@body, deck, laden) } else { is_borne(@body, deck, laden) }
      }
    }
  }

  match forecast(@body, try @deck_ahead(), @hall.weight_with(@cart.chasm)) {
    // A cart that's between two robots may be straining a joint more than it will again.
    :strain(percent) => :strain(max(percent, @body.worst_joint().percent()))
    :tips => :tips
  }
}
