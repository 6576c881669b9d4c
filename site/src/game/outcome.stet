// How an attempt is lost or won, and the marks that it earns.
part of game

// How near the head has to come to the power cell.
const cell_reach = 30.0

// A target this near to the hall's end means "leave by the door".
const door_depth = 70.0

// The head stops a little short of where it's led, so it's at the door once it's within this.
const door_reach = 20.0

fn Game.fall(edit self) {
  claim @body.chain.keeps_clamps_of(old @body.chain)
  claim keeps_still_or_throws(old self, self)
  claim if old @outcome == :playing and @outcome is :lost(loss) { deserves(self, loss) }

  // A cart that a fall throws is lost to a tip just if no joint has given way in that fall.
  claim if old @outcome == :playing and old @cart.is_aboard() {
    @outcome
      == :lost(if old @body.broken_joint() is none { :bridge_tipped } else { :bridge_failed })
  }

  @disturb(if @body.broken_joint() is none { :bridge_tipped } else { :bridge_failed })
  @body = @body.fallen_further()
  @lose_if_below_picture()
  if @body.motion is :falling(fall) and fall.is_overdue() and not @body.could_hold_clamped() {
    @lose(:chain_wedged)
  }
}

fn Game.lose_if_below_picture(edit self) {
  if @body.chain.robots.all(robot => robot.at.y > height) { @lose(:chain_fell) }
}

fn Game.lose(edit self, loss: Loss) {
  if @outcome == :playing { @outcome = :lost(loss) }
}

fn Game.keep_score(edit self) {
  claim identical(@body, old @body) and identical(@cart, old @cart) and identical(@hall, old @hall)
  claim @outcome == if old @outcome == :playing and is_out(self) { :won } else { old @outcome }
  claim lights_lamps_on_arrival(old self, self)

  if @body.is_holding() {
    @peak_strain = max(@peak_strain, @body.worst_joint().percent())
  }

  if @outcome != :playing { return }
  if @body.chain.head().distance_to(@hall.cell) < cell_reach { @has_cell = true }
  @light_lamp()
  if @has_left() { @outcome = :won }
}

// The cart is across, the head is at the door, and the tail is clear of the last chasm.
fn Game.has_left(self) -> Bool {
  is_at_door = @body.chain.head().x > @hall.width - (door_depth + door_reach)
  @cart.stage is :across(_) and is_at_door and @is_past(@hall.last_chasm())
}

fn Game.door_x(self) -> F64 { @hall.width - door_depth }

fn Game.beyond_door(self) -> Vector { xy(@hall.width + 700.0, @hall.last_chasm().far_edge.y) }

// What this attempt has earned, which is nothing until it's won.
pub fn Game.marks(self) -> Marks {
  claim result.is_crossed == (@outcome == :won)
  claim result.is_unbroken == (@outcome == :won and @collapses == 0)
  claim result.has_cell == (@outcome == :won and @has_cell)

  if @outcome != :won { return Marks {} }
  Marks { is_crossed: true, is_unbroken: @collapses == 0, has_cell: @has_cell }
}
