// The words that a Game's claims are written in. Some look like copies of the code, and are kept
// apart from it on purpose, since a slip would otherwise change both.
part of game

spec fn is_unmoved(before: Body, after: Body) -> Bool {
  every i in 0..robot_count {
    identical(before.chain.robots[i].at, after.chain.robots[i].at)
  }
}

type Harm = broken | tipped | thrown

spec fn harm_done(before: Game, after: Game) -> Harm? {
  if before.cart.is_aboard() and not after.cart.is_aboard() { return :thrown }
  if after.body.broken_joint() is not none { return :broken }
  if after.body.is_holding() { none } else { :tipped }
}

spec fn harm_foretold(danger: Danger?) -> Harm? {
  match danger {
    some(:overload(_)) => :broken
    some(:tipping) => :tipped
    some(:throwing_cart) => :thrown
    else => none
  }
}

spec fn crates_weight(hall: Hall, crates: Size) -> Int {
  require crates <= hall.depots.size

  hall.depots[..crates].sum(depot => Int(depot.crate_weight))
}

// The joints' loads come from twenty robots, and from all that the hall says its cart weighs with
// the crate of every depot before this chasm.
pub proof fn bears_the_whole_cart(game: Game) {
  spec masses = weigh(game.body.chain, game.body.cargo)
  spec laden = game.hall.cart_weight + crates_weight(game.hall, game.cart.chasm)
  spec cart_weight = if game.cart.stage is :aboard(_, _) { laden } else { 0 }
  claim masses.sum(mass => mass.weight) == robot_count * robot_weight + cart_weight
  claim every i, joint in game.body.joints { joint.load == load_on(masses, i).total }
}

// A cart that was aboard is still aboard the same chain, or else has been thrown off.
spec fn keeps_still_or_throws(before: Game, after: Game) -> Bool {
  is_thrown = after.cart.stage is :thrown(_)
  is_kept = after.cart.is_aboard() and is_unmoved(before.body, after.body)
  (not before.cart.is_aboard() or is_kept or is_thrown)
    and (before.cart.stage is not :thrown(_) or is_thrown)
}

// The robots that the cart will ride over if the chain keeps still, whether or not it has set out.
pub spec fn ride_to_come(game: Game) -> Deck? {
  if game.cart.stage is :aboard(place, exit) {
    return Deck { entry: place / 100, exit: exit / 100 }
  }

  :ready(deck) = bridge_of(game.hall, game.cart.chasm, game.body.chain) else return none
  if game.cart.stage is :waiting | :fetching(_) { deck } else { none }
}

// The robots that the cart has yet to ride over, from when it sets out until it's off the chain.
spec fn ride_ahead(game: Game) -> Deck? {
  has_set_out = game.cart.stage is :waiting and game.still_ticks >= 60
  if has_set_out or game.cart.stage is :aboard(_, _) { ride_to_come(game) } else { none }
}

spec fn is_out(game: Game) -> Bool {
  game.cart.stage is :across(_)
    and game.body.chain.robots[0].at.x > game.hall.width - 90.0
    and every robot in game.body.chain.robots { robot.at.x > game.hall.last_chasm().far_edge.x }
}

spec fn is_below_picture(game: Game) -> Bool {
  every robot in game.body.chain.robots { robot.at.y > 760.0 }
}

// What has to be so for each way of losing. A chain that could hold its shape is never wedged, and
// nor is one that could with its clamps on.
spec fn deserves(game: Game, loss: Loss) -> Bool {
  match loss {
    :chain_fell => is_below_picture(game)
    :chain_wedged => {
      game.body.motion is :falling(fall)
        and fall.ticks > 900
        and not is_sound(game.body)
        and not is_sound(game.body.with_clamps(true))
    }
    :cart_thrown | :bridge_failed | :bridge_tipped => game.cart.stage is :thrown(_)
  }
}

// The cart has loaded at this bank's depot, and the chain is holding, past the chasm behind it.
spec fn has_arrived(game: Game, bank: Size) -> Bool {
  0 < bank <= game.cart.crates()
    and game.body.is_holding()
    and every robot in game.body.chain.robots { robot.at.x > game.hall.chasms[bank - 1].far_edge.x }
}
