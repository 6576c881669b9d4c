// Skipping the wait while the cart crosses a bridge that will bear it.
part of game

pub fn Game.can_skip(self) -> Bool {
  claim result
    == (@outcome == :playing
      and @body.is_holding()
      and ride_ahead(self) is some(deck)
      and is_borne(@body, deck, @cart.weight))

  @ride_to_skip() is not none
}

// Ends the crossing at once. No time passes, so a warning stands and a drawn line isn't used up.
pub fn Game.skip_crossing(edit self) {
  // A press that isn't offered does nothing. One that is gets the cart over just one chasm, to the
  // end of its ride, and a second press then does nothing.
  claim if not (old self).can_skip() { identical(self, old self) }
  claim @cart.crossings() == old @cart.crossings() + Int((old self).can_skip())
  claim if (old self).can_skip() and ride_ahead(old self) is some(deck) {
    identical(@cart.at, cart_at(@body.chain, deck.exit * 100).0)
  }

  claim not @can_skip()

  // It moves no robot, changes no clamp, loads no crate, and neither costs nor earns a mark.
  claim identical(@body.chain, old @body.chain) and @body.is_holding() == old @body.is_holding()
  claim @cart.weight == old @cart.weight and @peak_strain >= old @peak_strain
  claim identical(self, Game { ..old self, body: @body, cart: @cart, peak_strain: @peak_strain })

  (deck, strain) = @ride_to_skip() else return
  @peak_strain = max(@peak_strain, strain)
  @cart.skip_over(@hall, @body.chain, deck)
  @body = @body.carrying(none)
}

// The deck that a skip would pass over and the strain that riding it would cause, if the cart has
// set out and the forecast is good.
fn Game.ride_to_skip(self) -> (Deck, Int)? {
  has_set_out = @cart.is_aboard() or (@cart.stage is :waiting and @still_ticks >= settling_ticks)
  if @outcome != :playing or not has_set_out { return none }
  some(:strain(percent)) = @cart_forecast() else return none
  if percent > 100 { none } else { (try @deck_ahead(), percent) }
}
