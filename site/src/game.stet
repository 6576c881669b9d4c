// One attempt at one hall. Time passes in fixed ticks, so the same moves always play the same way.
import ./body { Body, is_sound, robot_weight, weigh }
import ./bridge { Bridge, Deck, Forecast, bridge_of, cart_at, forecast, is_borne, is_too_weak }
import ./cart { Cart }
import ./chain { Robot, robot_count }
import ./hall { Chasm, Hall, height }
import ./hesitation { Danger, Hesitation }
import ./loads { load_on }
import ./progress { Marks }
import ./vector { Vector, xy }

pub const ticks_per_second = 120

// The cart sets out once the chain has been still for this long.
const settling_ticks = 60

// How near the head has to come to the power cell.
const cell_reach = 30.0

// A target this near to the hall's end means "leave by the door".
const door_depth = 70.0

// What the player is doing. There's no target while they aren't leading the head anywhere.
pub data Input { target: Vector? = none, is_clamping: Bool = false }

pub type Loss = chain_fell | chain_wedged | cart_thrown | bridge_failed | bridge_tipped
pub type Outcome = playing | won | lost(Loss)

pub type Game {
  pub readonly hall: Hall,
  pub readonly body: Body,
  pub readonly cart: Cart,
  pub readonly outcome: Outcome = :playing,
  pub readonly has_cell: Bool = false,
  pub readonly collapses: Int = 0,
  // The bank to go back to, which is also how many lamps are lit. The start is 0.
  pub readonly checkpoint: Size = 0,
  had_cell_at_checkpoint: Bool = false,
  // The highest percent of its limit that any joint has held.
  pub readonly peak_strain: Int = 0,
  pub readonly ticks: Int = 0,
  still_ticks: Int = 0,
  hesitation: Hesitation = Hesitation(),
}
  // Whenever the cart is on the chain, the joints are bearing it, and at no other time.
  claim @body.cargo == @cart.cargo()
  // The cart has the crate of each depot that it has reached, once, and is across only at the end.
  claim @cart.chasm < @hall.chasms.size
  claim @cart.weight == @hall.cart_weight + crates_weight(@hall, @cart.crates())
  claim if @cart.stage is :across(_) { @cart.crossings() == @hall.chasms.size }
  // A checkpoint is at a depot where the cart has loaded, and only keeps a cell that was fetched.
  claim @checkpoint <= @cart.crates()
  claim if @had_cell_at_checkpoint { @has_cell }
  // A hall is never won without its cart, and a cart that's thrown loses it.
  claim if @outcome == :won { @cart.stage is :across(_) }
  claim if @cart.stage is :thrown(_) { @outcome is :lost(_) }
  // What the chain stands on and clamps to is this hall's own.
  claim identical(@body.chain.solids, @hall.solids())

spec fn crates_weight(hall: Hall, crates: Size) -> Int {
  require crates <= hall.depots.size

  hall.depots[..crates].sum(depot => Int(depot.crate_weight))
}

// The joints' loads come from twenty robots, and from all that the hall says its cart weighs with
// the crate of every depot before this chasm.
pub proof fn bears_the_whole_cart(game: Game) {
  spec masses = weigh(game.body.chain, game.body.cargo)
  spec laden = game.hall.cart_weight + crates_weight(game.hall, game.cart.chasm)
  spec cart_weight = if game.cart.stage is :aboard(_, _) { laden } else { 0 }
  claim masses.sum(mass => mass.weight) == robot_count * robot_weight + cart_weight
  claim every i, joint in game.body.joints { joint.load == load_on(masses, i).total }
}

pub fn Game.new(hall: Hall) -> Game {
  claim identical(result.hall, hall)
    and result.outcome == :playing
    and result.cart.stage is :waiting
  claim result.still_ticks == 0 and result.hesitation.ticks == 0
  claim result.collapses == 0 and not result.has_cell
  claim result.checkpoint == 0 and result.cart.chasm == 0

  Game { hall, body: Body(hall.arriving_chain()), cart: Cart(hall) }
}

// The attempt as it's taken up from the latest checkpoint, or a fresh one if there's none.
pub fn Game.gone_back(self) -> Game {
  claim identical(result.hall, @hall) and result.outcome == :playing
  claim result.checkpoint == @checkpoint and result.cart.chasm == @checkpoint
  claim result.cart.stage is :waiting
  claim identical(result.body.chain, @hall.arriving_chain(bank: @checkpoint))
  claim result.has_cell == (@checkpoint > 0 and @had_cell_at_checkpoint)
  claim result.had_cell_at_checkpoint == result.has_cell

  // It never skips a chasm, forgives a joint, or hands over a crate or a cell that wasn't fetched.
  claim result.cart.crossings() <= @cart.crossings() and result.cart.crates() <= @cart.crates()
  claim result.collapses == if @checkpoint > 0 { @collapses } else { 0 }
  claim if result.has_cell { @has_cell }

  if @checkpoint == 0 { return Game(@hall) }
  Game {
    hall: @hall,
    body: Body(@hall.arriving_chain(bank: @checkpoint)),
    cart: Cart(@hall, chasm: @checkpoint),
    has_cell: @had_cell_at_checkpoint,
    collapses: @collapses,
    checkpoint: @checkpoint,
    had_cell_at_checkpoint: @had_cell_at_checkpoint,
    peak_strain: @peak_strain,
  }
}

// The cart's next chasm, or the last if it's across them all.
pub fn Game.chasm(self) -> read Chasm { @hall.chasms[@cart.chasm] }

pub fn Game.is_on_near_bank(self, robot: Robot) -> Bool { @hall.is_on_bank(@cart.chasm, robot) }
pub fn Game.is_on_far_bank(self, robot: Robot) -> Bool { @hall.is_on_bank(@cart.chasm + 1, robot) }

pub fn Game.bridge(self) -> Bridge {
  if @body.is_holding() { bridge_of(@hall, @cart.chasm, @body.chain) } else { :missing }
}

// The robots that the cart will ride over if the chain keeps still, whether or not it has set out.
pub spec fn ride_to_come(game: Game) -> Deck? {
  if game.cart.stage is :aboard(place, exit) {
    return Deck { entry: place / 100, exit: exit / 100 }
  }

  :ready(deck) = bridge_of(game.hall, game.cart.chasm, game.body.chain) else return none
  if game.cart.stage is :waiting | :fetching(_) { deck } else { none }
}

// What's left of the cart's crossing, if the chain is holding and there's a crossing to come.
fn Game.deck_ahead(self) -> Deck? {
  if not @body.is_holding() { return none }
  match @cart.stage {
    :waiting | :fetching(_) => if @bridge() is :ready(deck) { deck } else { none }
    :aboard(place, exit) => Deck { entry: place / 100, exit: exit / 100 }
    :across(_) | :thrown(_) => none
  }
}

// How the rest of the ride will go, counting a crate that the cart has yet to load. The dashboard,
// the advice and Skip all go by this.
pub fn Game.cart_forecast(self) -> Forecast? {
  claim (result is none) == (not @body.is_holding() or ride_to_come(self) is none)
  claim if result is some(outlook) and ride_to_come(self) is some(deck) {
    laden = @hall.weight_with(@cart.chasm)
    match outlook {
      :tips => not is_too_weak(@body, deck, laden) and not is_borne(@body, deck, laden)
      :strain(percent) => {
        if percent > 100 { is_too_weak(@body, deck, laden) } else { is_borne(@body, deck, laden) }
      }
    }
  }

  match forecast(@body, try @deck_ahead(), @hall.weight_with(@cart.chasm)) {
    // A cart that's between two robots may be straining a joint more than it will again.
    :strain(percent) => :strain(max(percent, @body.worst_joint().percent()))
    :tips => :tips
  }
}

// Why the chain is hanging back from its next step, if it is.
pub fn Game.danger(self) -> Danger? { @hesitation.danger }

// The percent of its limit that a joint is shown at, on the chain and in the bars. One that the
// next step would break may bear nothing until then, and is shown at its limit.
pub fn Game.shown_percent(self, joint: Size) -> Int {
  claim if @danger() == :overload(joint) { result == 100 }
  claim if @danger() != :overload(joint) and @danger() != :throwing_cart and @body.is_holding() {
    result == @body.joints[joint].percent()
  }

  if @hesitation.threatens(joint) { return 100 }
  if @body.is_limp(joint) { 0 } else { @body.joints[joint].percent() }
}

// Whether the chain has missed a step, beyond the one tick in three that clamps cost it. One that's
// hanging back has a step to take, and isn't stalled.
pub fn Game.is_stalled(self) -> Bool { @still_ticks > 1 and @danger() is none }

spec fn is_unmoved(before: Body, after: Body) -> Bool {
  every i in 0..robot_count {
    identical(before.chain.robots[i].at, after.chain.robots[i].at)
  }
}

// A cart that was aboard is still aboard the same chain, or else has been thrown off.
spec fn keeps_still_or_throws(before: Game, after: Game) -> Bool {
  is_thrown = after.cart.stage is :thrown(_)
  is_kept = after.cart.is_aboard() and is_unmoved(before.body, after.body)
  (not before.cart.is_aboard() or is_kept or is_thrown)
    and (before.cart.stage is not :thrown(_) or is_thrown)
}

spec fn is_out(game: Game) -> Bool {
  game.cart.stage is :across(_)
    and game.body.chain.robots[0].at.x > game.hall.width - 90.0
    and every robot in game.body.chain.robots { robot.at.x > game.hall.last_chasm().far_edge.x }
}

// The cart has loaded at this bank's depot, and the chain is holding, past the chasm behind it.
spec fn has_arrived(game: Game, bank: Size) -> Bool {
  0 < bank <= game.cart.crates()
    and game.body.is_holding()
    and every robot in game.body.chain.robots { robot.at.x > game.hall.chasms[bank - 1].far_edge.x }
}

spec fn is_below_picture(game: Game) -> Bool {
  every robot in game.body.chain.robots { robot.at.y > 760.0 }
}

// What has to be so for each way of losing. A chain that could hold its shape is never wedged, and
// nor is one that could with its clamps on.
spec fn deserves(game: Game, loss: Loss) -> Bool {
  match loss {
    :chain_fell => is_below_picture(game)
    :chain_wedged => {
      game.body.motion is :falling(fall)
        and fall.ticks > 900
        and not is_sound(game.body)
        and not is_sound(game.body.with_clamps(true))
    }
    :cart_thrown | :bridge_failed | :bridge_tipped => game.cart.stage is :thrown(_)
  }
}

type Harm = broken | tipped | thrown

spec fn harm_done(before: Game, after: Game) -> Harm? {
  if before.cart.is_aboard() and not after.cart.is_aboard() { return :thrown }
  if after.body.broken_joint() is not none { return :broken }
  if after.body.is_holding() { none } else { :tipped }
}

spec fn harm_foretold(danger: Danger?) -> Harm? {
  match danger {
    some(:overload(_)) => :broken
    some(:tipping) => :tipped
    some(:throwing_cart) => :thrown
    else => none
  }
}

pub fn Game.tick(edit self, input: Input) {
  // The cart only stays aboard a chain that's holding still.
  claim if old @cart.is_aboard() and @cart.is_aboard() { is_unmoved(old @body, @body) }

  // Short of a fall, the robots either stay where they are or take one step in single file.
  claim if Game.fall never called {
    is_unmoved(old @body, @body) or @body.has_crawled_from(old @body)
  }

  // The clamps do as the player says, and in a fall a robot that's kept clamped stays put.
  claim identical(@hall, old @hall)
  claim if old @outcome == :playing { @body.chain.is_clamping == input.is_clamping }
  claim if not old @body.is_holding() and input.is_clamping {
    @body.chain.keeps_clamps_of(old @body.chain)
  }

  // A chain that has been waiting for its clamps holds as soon as they're turned on.
  claim if old @outcome == :playing and old @body.cargo is none and input.is_clamping {
    is_overdue = old @body.motion is :falling(fall) and fall.is_overdue()
    if is_overdue and not old @body.chain.is_clamping and (old @body).could_hold_clamped() {
      @body.is_holding()
    }
  }

  // Hesitating only counts the ticks for which the present warning has been showing.
  claim if harm_foretold(@danger()) is some(harm) {
    @hesitation.ticks
      <= 1 + if harm == harm_foretold(old @danger()) { old @hesitation.ticks } else { 0 }
  }

  // The cart boards only a bridge that has been still for half a second. It's thrown off one that
  // has failed, and so can't get across it.
  claim if old @cart.stage is :waiting and @cart.stage is not :waiting {
    @cart.is_aboard()
      and @still_ticks >= 60
      and bridge_of(@hall, @cart.chasm, @body.chain) is :ready(_)
  }

  claim if @still_ticks > 0 {
    @still_ticks == old @still_ticks + 1 and is_unmoved(old @body, @body)
  }

  claim if old @cart.is_aboard() and not old @body.is_holding() { @cart.stage is :thrown(_) }
  claim if @cart.stage is :across(_) { old @cart.stage is :across(_) | :aboard(_, _) }

  // It gets past one chasm at a time, and only by riding over it.
  claim @cart.crossings() == old @cart.crossings()
    or (@cart.crossings() == old @cart.crossings() + 1 and old @cart.is_aboard())

  claim if @cart.is_aboard() { old @cart.stage is :waiting | :aboard(_, _) }

  // Nothing but a step or a fall throws it, so it rides on if the bridge only loses a foot.
  claim if old @cart.is_aboard() and Game.step_to never called and Game.fall never called {
    @cart.stage is :aboard(_, _) | :fetching(_) | :across(_)
  }

  // An attempt is won just when the cart is across and the chain is out, and is decided only once.
  claim if old @outcome != :playing { @outcome == old @outcome }
  claim if old @outcome == :playing and @outcome is not :lost(_) {
    (@outcome == :won) == is_out(self)
  }

  claim if old @outcome == :playing and @outcome is :lost(loss) { deserves(self, loss) }

  // No attempt goes on with every robot below the picture, however they came to be there.
  claim if old @outcome == :playing and is_below_picture(self) {
    @outcome == :lost(:chain_fell) or @cart.stage is :thrown(_)
  }

  // A lamp lights just when the cart and the chain have arrived, and it never goes out. What it
  // keeps of the cell is settled then.
  claim if @checkpoint == old @checkpoint {
    @had_cell_at_checkpoint == old @had_cell_at_checkpoint
  } else {
    @checkpoint > old @checkpoint
      and has_arrived(self, @checkpoint)
      and @had_cell_at_checkpoint == @has_cell
  }

  claim if @outcome == :playing and has_arrived(self, @cart.crates()) {
    @checkpoint == @cart.crates()
  }

  // Every joint that gives way is counted, even after a loss that there's a checkpoint to go back
  // from. The cell is only had by reaching it.
  claim @collapses >= old @collapses
  claim if old @outcome == :playing or (old @outcome is :lost(_) and old @checkpoint > 0) {
    has_given_way = old @body.broken_joint() is none and @body.broken_joint() is not none
    @collapses == old @collapses + Int(has_given_way)
  }

  claim if @has_cell != old @has_cell {
    @has_cell and @body.chain.head().distance_to(@hall.cell) < 30.0
  }

  was_broken = @body.broken_joint() is not none
  was_playing = @outcome == :playing
  can_go_on = was_playing or (@outcome != :won and @checkpoint > 0)
  @ticks += 1
  @still_ticks += 1
  if was_playing { @obey(input) }
  if @outcome == :won { @file_out() }
  if @body.is_holding() { @lose_if_below_picture() } else { @fall() }
  spec fallen = self
  @move_cart()
  prove if was_playing and @outcome is :lost(loss) {
    deserves(fallen, loss) and deserves(self, loss)
  }

  if can_go_on and not was_broken and @body.broken_joint() is not none { @collapses += 1 }
  if was_playing { @keep_score() }
}

fn Game.keep_score(edit self) {
  claim identical(@body, old @body) and identical(@cart, old @cart) and identical(@hall, old @hall)
  claim @outcome == if old @outcome == :playing and is_out(self) { :won } else { old @outcome }

  if @body.is_holding() {
    @peak_strain = max(@peak_strain, @body.worst_joint().percent())
  }

  if @outcome != :playing { return }
  if @body.chain.head().distance_to(@hall.cell) < cell_reach { @has_cell = true }
  @light_lamp()
  if @has_left() { @outcome = :won }
}

fn Game.light_lamp(edit self) {
  bank = @cart.crates()
  if bank > @checkpoint and @body.is_holding() and @is_past(@hall.chasms[bank - 1]) {
    @checkpoint = bank
    @had_cell_at_checkpoint = @has_cell
  }
}

fn Game.is_past(self, chasm: Chasm) -> Bool {
  @body.chain.robots.all(robot => robot.at.x > chasm.far_edge.x)
}

// What this attempt has earned, which is nothing until it's won.
pub fn Game.marks(self) -> Marks {
  claim result.is_crossed == (@outcome == :won)
  claim result.is_unbroken == (@outcome == :won and @collapses == 0)
  claim result.has_cell == (@outcome == :won and @has_cell)

  if @outcome != :won { return Marks {} }
  Marks { is_crossed: true, is_unbroken: @collapses == 0, has_cell: @has_cell }
}

fn Game.obey(edit self, input: Input) {
  claim keeps_still_or_throws(old self, self)
  claim is_unmoved(old @body, @body) or @body.has_crawled_from(old @body)

  // A step breaks the chain, tips it or throws the cart only after 100 ticks of warning of that
  // very harm.
  spec keeps_clamps = input.is_clamping == old @body.chain.is_clamping
  claim if keeps_clamps and old @hesitation.ticks < 100 {
    @body.is_holding() == old @body.is_holding() and @cart.is_aboard() == old @cart.is_aboard()
  }

  claim if keeps_clamps and old @body.is_holding() {
    harm = harm_done(old self, self)
    harm is none or harm == harm_foretold(old @danger())
  }

  claim if @hesitation.ticks != 0 and @hesitation.ticks != old @hesitation.ticks {
    (@hesitation.ticks == 1 or @hesitation.ticks == old @hesitation.ticks + 1)
      and (@hesitation.ticks > 100 or @danger() is some(:overload(_) | :tipping | :throwing_cart))
  }

  // No step takes a bridge off the near bank before the cart has crossed.
  claim if keeps_clamps and (old self).bridge() != :missing and @cart.stage is not :across(_) {
    any robot in @body.chain.robots { @is_on_near_bank(robot) }
  }

  if input.is_clamping != @body.chain.is_clamping { @body = @body.with_clamps(input.is_clamping) }

  // Clamped robots hand the steel from one to the next, which takes one tick in three.
  if @body.chain.clamp_count() > 0 and @ticks % 3 == 0 { return }

  step = if input.target is some(target) { @body.led_toward(@within_hall(target)) } else { none }
  next = step else {
    @hesitation = Hesitation()
    return
  }

  @hesitation.face(@danger_of(next), next.broken_joint())
  if @hesitation.dares_step() { @step_to(next) }
}

fn Game.within_hall(self, target: Vector) -> Vector {
  if target.x > @door_x() and @cart.stage is :across(_) { return @beyond_door() }
  xy(target.x.clamp(0.0, @door_x()), target.y.clamp(20.0, height - 20.0))
}

fn Game.door_x(self) -> F64 { @hall.width - door_depth }

fn Game.beyond_door(self) -> Vector { xy(@hall.width + 700.0, @hall.last_chasm().far_edge.y) }

// After a win, the chain sees itself out.
fn Game.file_out(edit self) {
  claim keeps_still_or_throws(old self, self)

  if @body.led_toward(@beyond_door()) is some(next) and next.is_holding() { @step_to(next) }
}

fn Game.danger_of(self, next: Body) -> Danger? {
  is_on_near_bank = next.chain.robots.any(robot => @is_on_near_bank(robot))
  was_bridge = @bridge() != :missing
  if @cart.stage is not :across(_) and was_bridge and not is_on_near_bank { return :stranding_cart }
  if @cart.is_aboard() { return :throwing_cart }
  if next.broken_joint() is some(joint) { return :overload(joint) }
  if next.is_holding() { none } else { :tipping }
}

fn Game.step_to(edit self, next: Body) {
  require next.cargo == @body.cargo
  proved require identical(next.chain.solids, @body.chain.solids)

  @body = next
  @disturb(:cart_thrown)
}

fn Game.fall(edit self) {
  claim keeps_still_or_throws(old self, self)
  claim if old @outcome == :playing and @outcome is :lost(loss) { deserves(self, loss) }

  // A cart that a fall throws is lost to a tip just if no joint has given way in that fall.
  claim if old @outcome == :playing and old @cart.is_aboard() {
    @outcome
      == :lost(if old @body.broken_joint() is none { :bridge_tipped } else { :bridge_failed })
  }

  @disturb(if @body.broken_joint() is none { :bridge_tipped } else { :bridge_failed })
  @body = @body.fallen_further()
  @lose_if_below_picture()
  if @body.motion is :falling(fall) and fall.is_overdue() and not @body.could_hold_clamped() {
    @lose(:chain_wedged)
  }
}

fn Game.lose_if_below_picture(edit self) {
  if @body.chain.robots.all(robot => robot.at.y > height) { @lose(:chain_fell) }
}

// The chain has moved, and the cart can't stay on a chain that moves.
fn Game.disturb(edit self, loss: Loss) {
  @still_ticks = 0
  @hesitation = Hesitation()
  if not @cart.is_aboard() { return }
  @lose(loss)
  @cart.throw_off()
  @body = @body.carrying(none)
}

fn Game.lose(edit self, loss: Loss) {
  if @outcome == :playing { @outcome = :lost(loss) }
}

fn Game.move_cart(edit self) {
  claim is_unmoved(old @body, @body)
  claim if not old @body.is_holding() and not old @cart.is_aboard() { identical(@body, old @body) }
  claim if old @cart.stage is :thrown(_) { @cart.stage is :thrown(_) }

  deck = @still_deck()
  @cart.advance(@hall, @body.chain, deck)
  if @cart.cargo() != @body.cargo { @body = @body.carrying(@cart.cargo()) }
}

fn Game.still_deck(self) -> Deck? {
  if @still_ticks >= settling_ticks and @bridge() is :ready(deck) { deck } else { none }
}

// The deck that a skip would pass over and the strain that riding it would cause, if the cart has
// set out and the forecast is good.
fn Game.ride_to_skip(self) -> (Deck, Int)? {
  has_set_out = @cart.is_aboard() or (@cart.stage is :waiting and @still_ticks >= settling_ticks)
  if @outcome != :playing or not has_set_out { return none }
  some(:strain(percent)) = @cart_forecast() else return none
  if percent > 100 { none } else { (try @deck_ahead(), percent) }
}

// The robots that the cart has yet to ride over, from when it sets out until it's off the chain.
spec fn ride_ahead(game: Game) -> Deck? {
  has_set_out = game.cart.stage is :waiting and game.still_ticks >= 60
  if has_set_out or game.cart.stage is :aboard(_, _) { ride_to_come(game) } else { none }
}

pub fn Game.can_skip(self) -> Bool {
  claim result
    == (@outcome == :playing
      and @body.is_holding()
      and ride_ahead(self) is some(deck)
      and is_borne(@body, deck, @cart.weight))

  @ride_to_skip() is not none
}

// Ends the crossing at once. No time passes, so a warning stands and a drawn line isn't used up.
pub fn Game.skip_crossing(edit self) {
  // A press that isn't offered does nothing. One that is gets the cart over just one chasm, to the
  // end of its ride, and a second press then does nothing.
  claim if not (old self).can_skip() { identical(self, old self) }
  claim @cart.crossings() == old @cart.crossings() + Int((old self).can_skip())
  claim if (old self).can_skip() and ride_ahead(old self) is some(deck) {
    identical(@cart.at, cart_at(@body.chain, deck.exit * 100).0)
  }

  claim not @can_skip()

  // It moves no robot, changes no clamp, loads no crate, and neither costs nor earns a mark.
  claim identical(@body.chain, old @body.chain) and @body.is_holding() == old @body.is_holding()
  claim @cart.weight == old @cart.weight and @peak_strain >= old @peak_strain
  claim identical(self, Game { ..old self, body: @body, cart: @cart, peak_strain: @peak_strain })

  (deck, strain) = @ride_to_skip() else return
  @peak_strain = max(@peak_strain, strain)
  @cart.skip_over(@hall, @body.chain, deck)
  @body = @body.carrying(none)
}

// The cart is across, the head is at the door, and the tail is clear of the last chasm.
fn Game.has_left(self) -> Bool {
  is_at_door = @body.chain.head().x > @hall.width - (door_depth + 20.0)
  @cart.stage is :across(_) and is_at_door and @is_past(@hall.last_chasm())
}
