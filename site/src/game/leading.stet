// Where the player leads the head, and whether the chain takes the step.
part of game

fn Game.obey(edit self, input: Input) {
  claim keeps_still_or_throws(old self, self)
  claim is_unmoved(old @body, @body) or @body.has_crawled_from(old @body)
  claim if not old @body.is_holding() and input.is_clamping {
    @body.chain.keeps_clamps_of(old @body.chain) and not @body.is_holding()
  }

  // A step breaks the chain, tips it or throws the cart only after 100 ticks of warning of that
  // very harm.
  spec keeps_clamps = input.is_clamping == old @body.chain.is_clamping
  claim if keeps_clamps and old @hesitation.ticks < 100 {
    @body.is_holding() == old @body.is_holding() and @cart.is_aboard() == old @cart.is_aboard()
  }

  claim if keeps_clamps and old @body.is_holding() {
    harm = harm_done(old self, self)
    harm is none or harm == harm_foretold(old @danger())
  }

  claim if @hesitation.ticks != 0 and @hesitation.ticks != old @hesitation.ticks {
    (@hesitation.ticks == 1 or @hesitation.ticks == old @hesitation.ticks + 1)
      and (@hesitation.ticks > 100 or @danger() is some(:overload(_) | :tipping | :throwing_cart))
  }

  // No step takes a bridge off the near bank before the cart has crossed.
  claim if keeps_clamps and (old self).bridge() != :missing and @cart.stage is not :across(_) {
    any robot in @body.chain.robots { @is_on_near_bank(robot) }
  }

  if input.is_clamping != @body.chain.is_clamping { @body = @body.with_clamps(input.is_clamping) }

  // Clamped robots hand the steel from one to the next, which takes one tick in three.
  if @body.chain.clamp_count() > 0 and @ticks % 3 == 0 { return }

  step = if input.target is some(target) { @body.led_toward(@within_hall(target)) } else { none }
  next = step else {
    @hesitation = Hesitation()
    return
  }

  @hesitation.face(@danger_of(next), next.broken_joint())
  if @hesitation.dares_step() { @step_to(next) }
}

fn Game.within_hall(self, target: Vector) -> Vector {
  if target.x > @door_x() and @cart.stage is :across(_) { return @beyond_door() }
  xy(target.x.clamp(0.0, @door_x()), target.y.clamp(20.0, height - 20.0))
}

fn Game.danger_of(self, next: Body) -> Danger? {
  is_on_near_bank = next.chain.robots.any(robot => @is_on_near_bank(robot))
  was_bridge = @bridge() != :missing
  if @cart.stage is not :across(_) and was_bridge and not is_on_near_bank { return :stranding_cart }
  if @cart.is_aboard() { return :throwing_cart }
  if next.broken_joint() is some(joint) { return :overload(joint) }
  if next.is_holding() { none } else { :tipping }
}

fn Game.step_to(edit self, next: Body) {
  require next.cargo == @body.cargo
  proved require identical(next.chain.solids, @body.chain.solids)

  @body = next
  @disturb(:cart_thrown)
}

// After a win, the chain sees itself out.
fn Game.file_out(edit self) {
  claim keeps_still_or_throws(old self, self)

  if @body.led_toward(@beyond_door()) is some(next) and next.is_holding() { @step_to(next) }
}

// Why the chain is hanging back from its next step, if it is.
pub fn Game.danger(self) -> Danger? { @hesitation.danger }

// Whether the chain has missed a step, beyond the one tick in three that clamps cost it. One that's
// hanging back has a step to take, and isn't stalled.
pub fn Game.is_stalled(self) -> Bool { @still_ticks > 1 and @danger() is none }

// The percent of its limit that a joint is shown at, on the chain and in the bars. One that the
// next step would break may bear nothing until then, and is shown at its limit.
pub fn Game.shown_percent(self, joint: Size) -> Int {
  claim if @danger() == :overload(joint) { result == 100 }
  claim if @danger() != :overload(joint) and @danger() != :throwing_cart and @body.is_holding() {
    result == @body.joints[joint].percent()
  }

  if @hesitation.threatens(joint) { return 100 }
  if @body.is_limp(joint) { 0 } else { @body.joints[joint].percent() }
}
