// The chain hangs back from a step that would end badly, to give the player a second chance.

// How long it hangs back before it takes the step anyway.
const patience_ticks = 100

// Why the chain is hanging back from its next step.
pub type Danger = overload(joint: Size) | tipping | throwing_cart | stranding_cart

pub type Hesitation {
  pub readonly danger: Danger? = none,
  // How long the present warning has been showing.
  pub readonly ticks: Int = 0,
  // The joint that the step would break, even if the warning is about something else.
  breaking_joint: Size? = none,
}

// A chain with nothing to hang back from.
pub fn Hesitation.new() -> Hesitation { Hesitation {} }

// Spends a tick facing a step with this danger. Waiting for the cart is no warning of harm, so it
// doesn't count as hesitating.
pub fn Hesitation.face(edit self, danger: Danger?, breaking_joint: Size?) {
  is_harmful = danger is some(:overload(_) | :tipping | :throwing_cart)
  waited = if is_same_warning(@danger, danger) { @ticks } else { 0 }
  self = Hesitation { danger, ticks: if is_harmful { waited + 1 } else { 0 }, breaking_joint }
}

// Which joint would break can change as the pointer wavers, and that isn't a new warning.
fn is_same_warning(before: Danger?, now: Danger?) -> Bool {
  if before is some(:overload(_)) { now is some(:overload(_)) } else { now == before }
}

// The player can insist on any step, except one that would leave the cart with no way across.
pub fn Hesitation.dares_step(self) -> Bool { @danger is none or @ticks > patience_ticks }

// Whether the step that's being put off would break this joint. A step that would strand the cart
// is never taken, and so breaks none.
pub fn Hesitation.threatens(self, joint: Size) -> Bool {
  @danger == :overload(joint) or (@danger == :throwing_cart and @breaking_joint == joint)
}
