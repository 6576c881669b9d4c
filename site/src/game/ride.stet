// The cart's ride over the chain, how the rest of it will go, and skipping it.
part of game

// The cart sets out once the chain has been still for this long.
const settling_ticks = 60

fn Game.move_cart(edit self) {
  claim is_unmoved(old @body, @body)
  claim if not old @body.is_holding() and not old @cart.is_aboard() { identical(@body, old @body) }
  claim if old @cart.stage is :thrown(_) { @cart.stage is :thrown(_) }

  deck = @still_deck()
  @cart.advance(@hall, @body.chain, deck)
  if @cart.cargo() != @body.cargo { @body = @body.carrying(@cart.cargo()) }
}

fn Game.still_deck(self) -> Deck? {
  if @still_ticks >= settling_ticks and @bridge() is :ready(deck) { deck } else { none }
}

// The chain has moved, and the cart can't stay on a chain that moves.
fn Game.disturb(edit self, loss: Loss) {
  @still_ticks = 0
  @hesitation = Hesitation()
  if not @cart.is_aboard() { return }
  @lose(loss)
  @cart.throw_off()
  @body = @body.carrying(none)
}

// What's left of the cart's crossing, if the chain is holding and there's a crossing to come.
fn Game.deck_ahead(self) -> Deck? {
  if not @body.is_holding() { return none }
  match @cart.stage {
    :waiting | :fetching(_) => if @bridge() is :ready(deck) { deck } else { none }
    :aboard(place, exit) => Deck { entry: place / 100, exit: exit / 100 }
    :across(_) | :thrown(_) => none
  }
}

// How the rest of the ride will go, counting a crate that the cart has yet to load. The dashboard,
// the advice and Skip all go by this.
pub fn Game.cart_forecast(self) -> Forecast? {
  claim (result is none) == (not @body.is_holding() or ride_to_come(self) is none)
  claim if result is some(outlook) and ride_to_come(self) is some(deck) {
    laden = @hall.weight_with(@cart.chasm)
    match outlook {
      :tips => not is_too_weak(@body, deck, laden) and not is_borne(@body, deck, laden)
      :strain(percent) => {
        if percent > 100 { is_too_weak(@body, deck, laden) } else { is_borne(@body, deck, laden) }
      }
    }
  }

  match forecast(@body, try @deck_ahead(), @hall.weight_with(@cart.chasm)) {
    // A cart that's between two robots may be straining a joint more than it will again.
    :strain(percent) => :strain(max(percent, @body.worst_joint().percent()))
    :tips => :tips
  }
}

// The deck that a skip would pass over and the strain that riding it would cause, if the cart has
// set out and the forecast is good.
fn Game.ride_to_skip(self) -> (Deck, Int)? {
  has_set_out = @cart.is_aboard() or (@cart.stage is :waiting and @still_ticks >= settling_ticks)
  if @outcome != :playing or not has_set_out { return none }
  some(:strain(percent)) = @cart_forecast() else return none
  if percent > 100 { none } else { (try @deck_ahead(), percent) }
}

pub fn Game.can_skip(self) -> Bool {
  claim result
    == (@outcome == :playing
      and @body.is_holding()
      and ride_ahead(self) is some(deck)
      and is_borne(@body, deck, @cart.weight))

  @ride_to_skip() is not none
}

// Ends the crossing at once. No time passes, so a warning stands and a drawn line isn't used up.
pub fn Game.skip_crossing(edit self) {
  // A press that isn't offered does nothing. One that is gets the cart over just one chasm, to the
  // end of its ride, and a second press then does nothing.
  claim if not (old self).can_skip() { identical(self, old self) }
  claim @cart.crossings() == old @cart.crossings() + Int((old self).can_skip())
  claim if (old self).can_skip() and ride_ahead(old self) is some(deck) {
    identical(@cart.at, cart_at(@body.chain, deck.exit * 100).0)
  }

  claim not @can_skip()

  // It moves no robot, changes no clamp, loads no crate, and neither costs nor earns a mark.
  claim identical(@body.chain, old @body.chain) and @body.is_holding() == old @body.is_holding()
  claim @cart.weight == old @cart.weight and @peak_strain >= old @peak_strain
  claim identical(self, Game { ..old self, body: @body, cart: @cart, peak_strain: @peak_strain })

  (deck, strain) = @ride_to_skip() else return
  @peak_strain = max(@peak_strain, strain)
  @cart.skip_over(@hall, @body.chain, deck)
  @body = @body.carrying(none)
}
