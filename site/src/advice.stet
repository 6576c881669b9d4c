// The one sentence that the player most needs right now.
import ./bridge { Forecast, is_borne }
import ./game { Game, ride_to_come }
import ./hesitation { Danger }

pub type Tone = plain | good | urgent
pub data Advice { tone: Tone, text: Text }

pub fn advice_for(game: Game) -> Advice {
  // A bridge that would break or tip in the rest of the ride always gets a warning, and so never
  // gets good news.
  claim if game.outcome == :playing and ride_to_come(game) is some(deck) {
    result.tone == :urgent or is_borne(game.body, deck, game.hall.weight_with(game.cart.chasm))
  }

  if game.outcome != :playing { return plain("") }
  if not game.body.is_holding() { return falling_advice(game) }
  forecast = game.cart_forecast()
  advice = crossing_advice(game, forecast)
  danger = game.danger() else return advice

  // Waiting for the cart is no use if the bridge won't do for it.
  if danger == :stranding_cart and advice.tone == :urgent { return advice }
  warning = warning_of(game, danger)

  // Nor is keeping still, if the bridge will tip.
  if forecast == :tips { urgent("{advice.text} {warning.text}") } else { warning }
}

fn falling_advice(game: Game) -> Advice {
  would_clamps_help = not game.body.chain.is_clamping and game.body.could_hold_clamped()
  if game.body.is_lodged() {
    if would_clamps_help {
      return urgent("The chain can't hold by itself. Clamp now to save it!")
    }

    return urgent("The chain is wedged. Press R, or Restart, to start again.")
  }

  if game.body.broken_joint() is some(joint) {
    next = remedy(game, off: "Clamp to any steel you can.", on: "Hang on until the chain settles.")
    return urgent("The joint behind robot {joint + 1} gave way! {next}")
  }

  if would_clamps_help { return urgent("The chain is tipping over! Clamp now!") }
  urgent("The chain is tipping over!")
}

fn crossing_advice(game: Game, forecast: Forecast?) -> Advice {
  // A chain that's on both banks is either told that all is well, or told what's wrong.
  spec robots = game.body.chain.robots
  spec is_on_near_bank = any robot in robots { game.is_on_near_bank(robot) }
  spec is_on_far_bank = any robot in robots { game.is_on_far_bank(robot) }
  claim if is_on_near_bank and is_on_far_bank { result.tone != :plain }

  if game.cart.stage is :across(_) {
    return good("The cart is across. Follow it out of the door.")
  }

  if forecast is some(outlook) { return bridge_advice(game, outlook) }
  match game.bridge() {
    :too_steep => urgent("That's too steep for the cart. Back up and make a gentler curve.")
    :too_low => urgent("The cart won't fit under there. Back up and keep lower.")
    else => reaching_advice(game)
  }
}

// What's left to do depends on whether the clamps are off or on.
fn remedy(game: Game, off: Str, on: Str) -> Text {
  if game.body.chain.is_clamping { on } else { off }
}

fn warning_of(game: Game, danger: Danger) -> Advice {
  match danger {
    :overload(joint) => {
      last_resort = remedy(game, off: "clamp", on: "reach steel")
      urgent(
        "One more step will break the joint behind robot {joint + 1}. Back up and curve more, or {last_resort}."
      )
    }
    :tipping => {
      next = remedy(game, off: "Clamp to steel, or back up.", on: "Back up, or reach steel.")
      urgent("One more step will tip the chain over. {next}")
    }
    :throwing_cart => urgent("Keep still, or you'll throw the cart off!")
    :stranding_cart => plain("The tail won't leave without the cart. Let go, and keep still.")
  }
}

fn bridge_advice(game: Game, forecast: Forecast) -> Advice {
  restart = if game.checkpoint > 0 { "Go back to the checkpoint" } else { "Start the hall again" }
  :strain(percent) = forecast else {
    next = remedy(game, off: "Clamp now!", on: "{restart}, and land on both banks.")
    return urgent("This bridge will tip under the cart. {next}")
  }

  if percent > 100 {
    next = if game.cart.is_aboard() {
      remedy(game, off: "Clamp now!", on: "{restart}, and arch higher.")
    } else {
      remedy(
        game,
        off: "Clamp both ends, or arch higher.",
        on: "Arch higher, with both ends on steel.",
      )
    }

    return urgent("This bridge won't bear the cart. {next}")
  }

  if game.cart.is_aboard() { return good("Hold still. The cart is crossing.") }
  good("That's a bridge! Hold still for the cart.")
}

fn reaching_advice(game: Game) -> Advice {
  robots = game.body.chain.robots
  if not robots.any(robot => game.is_on_near_bank(robot)) {
    if game.cart.chasm > 0
        and robots.all(robot => robot.at.x < game.hall.depots[game.cart.chasm - 1].x) {
      return plain("The cart is up ahead, at the depot. Lead the chain across to it.")
    }

    restart = if game.checkpoint > 0 { "go back to the checkpoint" } else { "start the hall again" }
    return urgent("The cart is stranded. Back up to it, or {restart}.")
  }

  // It's on both banks and isn't a bridge, so it faces the wrong way.
  if robots.any(robot => game.is_on_far_bank(robot)) {
    return urgent(
      "The cart can't cross. The head has to be toward the far bank, and the tail toward the near one."
    )
  }

  if game.body.chain.head().y > max(game.chasm().near_edge.y, game.chasm().far_edge.y) + 60.0 {
    return plain("To back out of the chasm, press on the chain behind the head.")
  }

  if game.cart.stage is :fetching(_) { return good("The cart is across. It's fetching a crate.") }
  plain(game.chasm().brief)
}

fn plain(text: Str) -> Advice { Advice { tone: :plain, text } }
fn good(text: Str) -> Advice { Advice { tone: :good, text } }
fn urgent(text: Str) -> Advice { Advice { tone: :urgent, text } }
