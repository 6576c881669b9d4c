// What every tick promises, a subject at a time, and the words that a Game's claims are written in.
// Some of these look like copies of the code. They're kept apart from it on purpose, since a slip
// would otherwise change both.
part of game

// The clamps do as the player says, and in a fall a robot that's kept clamped stays put. A chain
// that has been waiting for its clamps holds as soon as they're turned on.
spec fn obeys_the_clamps(before: Game, after: Game, input: Input) -> Bool {
  is_playing = before.outcome == :playing
  does_as_told = if is_playing { after.body.chain.is_clamping == input.is_clamping }
  keeps_its_grip = if not before.body.is_holding() and input.is_clamping {
    after.body.chain.keeps_clamps_of(before.body.chain)
  }

  is_saved = if is_playing and before.body.cargo is none and input.is_clamping {
    is_overdue = before.body.motion is :falling(fall) and fall.is_overdue()
    if is_overdue and not before.body.chain.is_clamping and before.body.could_hold_clamped() {
      after.body.is_holding()
    }
  }

  does_as_told and keeps_its_grip and is_saved
}

// Hesitating only counts the ticks for which the present warning has been showing.
spec fn counts_only_the_present_warning(before: Game, after: Game) -> Bool {
  if harm_foretold(after.danger()) is some(harm) {
    after.hesitation.ticks
      <= 1 + if harm == harm_foretold(before.danger()) { before.hesitation.ticks } else { 0 }
  }
}

type Harm = broken | tipped | thrown

spec fn harm_done(before: Game, after: Game) -> Harm? {
  if before.cart.is_aboard() and not after.cart.is_aboard() { return :thrown }
  if after.body.broken_joint() is not none { return :broken }
  if after.body.is_holding() { none } else { :tipped }
}

spec fn harm_foretold(danger: Danger?) -> Harm? {
  match danger {
    some(:overload(_)) => :broken
    some(:tipping) => :tipped
    some(:throwing_cart) => :thrown
    else => none
  }
}

// The cart boards only a bridge that has been still for half a second, and stays aboard only while
// it's still. It's thrown off one that has failed, and so can't get across it.
spec fn bears_the_cart_only_when_still(before: Game, after: Game) -> Bool {
  counts_stillness = if after.still_ticks > 0 {
    after.still_ticks == before.still_ticks + 1 and is_unmoved(before.body, after.body)
  }

  boards_a_still_bridge = if before.cart.stage is :waiting and after.cart.stage is not :waiting {
    after.cart.is_aboard()
      and after.still_ticks >= 60
      and bridge_of(after.hall, after.cart.chasm, after.body.chain) is :ready(_)
  }

  rides_a_still_bridge = if before.cart.is_aboard() and after.cart.is_aboard() {
    is_unmoved(before.body, after.body)
  }

  is_thrown_by_a_fall = if before.cart.is_aboard() and not before.body.is_holding() {
    after.cart.stage is :thrown(_)
  }

  counts_stillness and boards_a_still_bridge and rides_a_still_bridge and is_thrown_by_a_fall
}

// A cart that was aboard is still aboard the same chain, or else has been thrown off.
spec fn keeps_still_or_throws(before: Game, after: Game) -> Bool {
  is_thrown = after.cart.stage is :thrown(_)
  is_kept = after.cart.is_aboard() and is_unmoved(before.body, after.body)
  (not before.cart.is_aboard() or is_kept or is_thrown)
    and (before.cart.stage is not :thrown(_) or is_thrown)
}

spec fn is_unmoved(before: Body, after: Body) -> Bool {
  every i in 0..robot_count {
    identical(before.chain.robots[i].at, after.chain.robots[i].at)
  }
}

// The cart gets past one chasm at a time, and only by riding over it.
spec fn takes_the_chasms_in_turn(before: Game, after: Game) -> Bool {
  (was, now) = (before.cart, after.cart)
  waits_to_board = if now.is_aboard() { was.stage is :waiting | :aboard(_, _) }
  rides_across = if now.stage is :across(_) { was.stage is :across(_) | :aboard(_, _) }
  passes_one_at_most = now.crossings() == was.crossings()
    or (now.crossings() == was.crossings() + 1 and was.is_aboard())

  waits_to_board and rides_across and passes_one_at_most
}

// The robots that the cart will ride over if the chain keeps still, whether or not it has set out.
pub spec fn ride_to_come(game: Game) -> Deck? {
  if game.cart.stage is :aboard(place, exit) {
    return Deck { entry: place / 100, exit: exit / 100 }
  }

  :ready(deck) = bridge_of(game.hall, game.cart.chasm, game.body.chain) else return none
  if game.cart.stage is :waiting | :fetching(_) { deck } else { none }
}

// The robots that the cart has yet to ride over, from when it sets out until it's off the chain.
spec fn ride_ahead(game: Game) -> Deck? {
  has_set_out = game.cart.stage is :waiting and game.still_ticks >= 60
  if has_set_out or game.cart.stage is :aboard(_, _) { ride_to_come(game) } else { none }
}

// The joints' loads come from twenty robots, and from all that the hall says its cart weighs with
// the crate of every depot before this chasm.
pub proof fn bears_the_whole_cart(game: Game) {
  spec masses = weigh(game.body.chain, game.body.cargo)
  spec laden = game.hall.cart_weight + crates_weight(game.hall, game.cart.chasm)
  spec cart_weight = if game.cart.stage is :aboard(_, _) { laden } else { 0 }
  claim masses.sum(mass => mass.weight) == robot_count * robot_weight + cart_weight
  claim every i, joint in game.body.joints { joint.load == load_on(masses, i).total }
}

spec fn crates_weight(hall: Hall, crates: Size) -> Int {
  require crates <= hall.depots.size

  hall.depots[..crates].sum(depot => Int(depot.crate_weight))
}

// An attempt is won just when the cart is across and the chain is out, and is decided only once.
// None goes on with every robot below the picture, however they came to be there.
spec fn decides_fairly(before: Game, after: Game) -> Bool {
  if before.outcome != :playing { return after.outcome == before.outcome }
  wins_when_out = if after.outcome is not :lost(_) { (after.outcome == :won) == is_out(after) }
  loses_with_cause = if after.outcome is :lost(loss) { deserves(after, loss) }
  ends_below_picture = if is_below_picture(after) {
    after.outcome == :lost(:chain_fell) or after.cart.stage is :thrown(_)
  }

  wins_when_out and loses_with_cause and ends_below_picture
}

spec fn is_out(game: Game) -> Bool {
  game.cart.stage is :across(_)
    and game.body.chain.robots[0].at.x > game.hall.width - 90.0
    and every robot in game.body.chain.robots { robot.at.x > game.hall.last_chasm().far_edge.x }
}

// What has to be so for each way of losing. A chain that could hold its shape is never wedged, and
// nor is one that could with its clamps on.
spec fn deserves(game: Game, loss: Loss) -> Bool {
  match loss {
    :chain_fell => is_below_picture(game)
    :chain_wedged => {
      game.body.motion is :falling(fall)
        and fall.ticks > 900
        and not is_sound(game.body)
        and not is_sound(game.body.with_clamps(true))
    }
    :cart_thrown | :bridge_failed | :bridge_tipped => game.cart.stage is :thrown(_)
  }
}

spec fn is_below_picture(game: Game) -> Bool {
  every robot in game.body.chain.robots { robot.at.y > 760.0 }
}

// A lamp lights just when the cart and the chain have arrived, and it never goes out. What it keeps
// of the cell is settled then.
spec fn lights_lamps_on_arrival(before: Game, after: Game) -> Bool {
  is_never_early = if after.checkpoint == before.checkpoint {
    after.had_cell_at_checkpoint == before.had_cell_at_checkpoint
  } else {
    after.checkpoint > before.checkpoint
      and has_arrived(after, after.checkpoint)
      and after.had_cell_at_checkpoint == after.has_cell
  }

  is_never_late = if after.outcome == :playing and has_arrived(after, after.cart.crates()) {
    after.checkpoint == after.cart.crates()
  }

  is_never_early and is_never_late
}

// The cart has loaded at this bank's depot, and the chain is holding, past the chasm behind it.
spec fn has_arrived(game: Game, bank: Size) -> Bool {
  0 < bank <= game.cart.crates()
    and game.body.is_holding()
    and every robot in game.body.chain.robots { robot.at.x > game.hall.chasms[bank - 1].far_edge.x }
}

// Every joint that gives way is counted, even after a loss that there's a checkpoint to go back
// from. The cell is only had by reaching it.
spec fn keeps_a_true_score(before: Game, after: Game) -> Bool {
  can_go_on = before.outcome == :playing or (before.outcome is :lost(_) and before.checkpoint > 0)
  has_given_way = before.body.broken_joint() is none and after.body.broken_joint() is not none
  forgives_none = after.collapses >= before.collapses
  counts_each = if can_go_on { after.collapses == before.collapses + Int(has_given_way) }
  reaches_the_cell = if after.has_cell != before.has_cell {
    after.has_cell and after.body.chain.head().distance_to(after.hall.cell) < 30.0
  }

  forgives_none and counts_each and reaches_the_cell
}
