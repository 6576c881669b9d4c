// One attempt at one hall. Time passes in fixed ticks, so the same moves always play the same way.
// This file has the state and the order of a tick, and each part in game/ has one subject.
import ./body { Body, is_sound, robot_weight, weigh }
import ./bridge { Bridge, Deck, Forecast, bridge_of, cart_at, forecast, is_borne, is_too_weak }
import ./cart { Cart }
import ./chain { Robot, robot_count }
import ./hall { Chasm, Hall, height }
import ./hesitation { Danger, Hesitation }
import ./loads { load_on }
import ./progress { Marks }
import ./vector { Vector, xy }

part game/leading, game/ride, game/skipping, game/outcome, game/checkpoints, game/promises

pub const ticks_per_second = 120

// What the player is doing. There's no target while they aren't leading the head anywhere.
pub data Input { target: Vector? = none, is_clamping: Bool = false }

pub type Loss = chain_fell | chain_wedged | cart_thrown | bridge_failed | bridge_tipped
pub type Outcome = playing | won | lost(Loss)

pub type Game {
  pub readonly hall: Hall,
  pub readonly body: Body,
  pub readonly cart: Cart,
  pub readonly outcome: Outcome = :playing,
  pub readonly has_cell: Bool = false,
  pub readonly collapses: Int = 0,
  // The bank to go back to, which is also how many lamps are lit. The start is 0.
  pub readonly checkpoint: Size = 0,
  had_cell_at_checkpoint: Bool = false,
  // The highest percent of its limit that any joint has held.
  pub readonly peak_strain: Int = 0,
  pub readonly ticks: Int = 0,
  still_ticks: Int = 0,
  hesitation: Hesitation = Hesitation(),
}
  // Whenever the cart is on the chain, the joints are bearing it, and at no other time.
  claim @body.cargo == @cart.cargo()
  // The cart has the crate of each depot that it has reached, once, and is across only at the end.
  claim @cart.chasm < @hall.chasms.size
  claim @cart.weight == @hall.cart_weight + crates_weight(@hall, @cart.crates())
  claim if @cart.stage is :across(_) { @cart.crossings() == @hall.chasms.size }
  // A checkpoint is at a depot where the cart has loaded, and only keeps a cell that was fetched.
  claim @checkpoint <= @cart.crates()
  claim if @had_cell_at_checkpoint { @has_cell }
  // A hall is never won without its cart, and a cart that's thrown loses it.
  claim if @outcome == :won { @cart.stage is :across(_) }
  claim if @cart.stage is :thrown(_) { @outcome is :lost(_) }
  // What the chain stands on and clamps to is this hall's own.
  claim identical(@body.chain.solids, @hall.solids())

pub fn Game.new(hall: Hall) -> Game {
  claim identical(result.hall, hall)
    and result.outcome == :playing
    and result.cart.stage is :waiting
  claim result.still_ticks == 0 and result.hesitation.ticks == 0
  claim result.collapses == 0 and not result.has_cell
  claim result.checkpoint == 0 and result.cart.chasm == 0

  Game { hall, body: Body(hall.arriving_chain()), cart: Cart(hall) }
}

// The cart's next chasm, or the last if it's across them all.
pub fn Game.chasm(self) -> read Chasm { @hall.chasms[@cart.chasm] }

pub fn Game.is_on_near_bank(self, robot: Robot) -> Bool { @hall.is_on_bank(@cart.chasm, robot) }
pub fn Game.is_on_far_bank(self, robot: Robot) -> Bool { @hall.is_on_bank(@cart.chasm + 1, robot) }

fn Game.is_past(self, chasm: Chasm) -> Bool {
  @body.chain.robots.all(robot => robot.at.x > chasm.far_edge.x)
}

pub fn Game.bridge(self) -> Bridge {
  if @body.is_holding() { bridge_of(@hall, @cart.chasm, @body.chain) } else { :missing }
}

pub fn Game.tick(edit self, input: Input) {
  // Each of these is spelled out in game/promises.stet.
  claim obeys_the_clamps(old self, self, input)
  claim counts_only_the_present_warning(old self, self)
  claim bears_the_cart_only_when_still(old self, self)
  claim takes_the_chasms_in_turn(old self, self)
  claim decides_fairly(old self, self)
  claim lights_lamps_on_arrival(old self, self)
  claim keeps_a_true_score(old self, self)
  claim identical(@hall, old @hall)

  // Short of a fall, the robots either stay where they are or take one step in single file.
  claim if Game.fall never called {
    is_unmoved(old @body, @body) or @body.has_crawled_from(old @body)
  }

  // Nothing but a step or a fall throws the cart, so it rides on if the bridge only loses a foot.
  claim if old @cart.is_aboard() and Game.step_to never called and Game.fall never called {
    @cart.stage is :aboard(_, _) | :fetching(_) | :across(_)
  }

  was_broken = @body.broken_joint() is not none
  was_playing = @outcome == :playing
  can_go_on = was_playing or (@outcome != :won and @checkpoint > 0)
  @ticks += 1
  @still_ticks += 1
  if was_playing { @obey(input) }
  if @outcome == :won { @file_out() }
  if @body.is_holding() { @lose_if_below_picture() } else { @fall() }
  @move_cart()
  if can_go_on and not was_broken and @body.broken_joint() is not none { @collapses += 1 }
  if was_playing { @keep_score() }
}
