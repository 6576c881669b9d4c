// The one sentence that the player most needs right now.
import ./game { Danger, Game }

pub type Tone = plain | good | urgent
pub data Advice { tone: Tone, text: Text }

pub fn advice_for(game: Game) -> Advice {
  if game.outcome != :playing { return plain("") }
  if game.body.broken_joint() is some(joint) {
    return urgent("The joint behind robot {joint + 1} gave way! Clamp to any steel you can.")
  }

  if not game.body.is_holding() { return urgent("The chain is tipping over!") }
  advice = crossing_advice(game)
  danger = game.danger else return advice

  // Waiting for the cart is no use if the bridge won't do for it.
  if danger == :stranding_cart and advice.tone == :urgent { advice } else { warning_of(danger) }
}

fn crossing_advice(game: Game) -> Advice {
  if game.cart.stage is :across(_) {
    return good("The cart is across. Follow it out of the door.")
  }

  if game.cart_forecast() is some(percent) { return bridge_advice(game, percent) }
  match game.bridge() {
    :too_steep => urgent("That's too steep for the cart. Back up and make a gentler curve.")
    :too_low => urgent("The cart won't fit under there. Back up and keep lower.")
    else => reaching_advice(game)
  }
}

fn warning_of(danger: Danger) -> Advice {
  match danger {
    :overload(joint) => {
      urgent(
        "One more step will break the joint behind robot {joint + 1}. Back up and curve more, or clamp."
      )
    }
    :tipping => urgent("One more step will tip the chain over. Clamp to steel, or back up.")
    :throwing_cart => urgent("Keep still, or you'll throw the cart off!")
    :stranding_cart => plain("The tail won't leave without the cart. Let go, and keep still.")
  }
}

fn bridge_advice(game: Game, forecast: Int) -> Advice {
  if forecast > 100 {
    remedy = if game.cart.is_aboard() { "Clamp now!" } else { "Clamp both ends, or arch higher." }
    return urgent("This bridge won't bear the cart. {remedy}")
  }

  if game.cart.is_aboard() { return good("Hold still. The cart is crossing.") }
  good("That's a bridge! Hold still for the cart.")
}

fn reaching_advice(game: Game) -> Advice {
  robots = game.body.chain.robots
  if not robots.any(robot => game.hall.is_on_near_bank(robot)) {
    return urgent("The cart is stranded. Back up to it, or start the hall again.")
  }

  if game.body.chain.head().y > max(game.hall.near_edge.y, game.hall.far_edge.y) + 60.0 {
    return plain("To back out of the chasm, press on the chain behind the head.")
  }

  plain(game.hall.brief)
}

fn plain(text: Str) -> Advice { Advice { tone: :plain, text } }
fn good(text: Str) -> Advice { Advice { tone: :good, text } }
fn urgent(text: Str) -> Advice { Advice { tone: :urgent, text } }
