// The line that the player has dragged and the head has yet to travel. A hand is faster than the
// chain, so a head that only chased the pointer would cut straight across a quickly drawn arch.
import ./chain { Chain, link_length }
import ./vector { Vector, along }

// The least distance between the points that are kept.
const spacing = 10.0

// The head steers for the first point that's at least this far ahead of it.
const lead_distance = 34.0

// `pointer` is the end of the line, and `points` are the places that it passed on the way.
pub type Stroke {
  pub readonly points: List<Vector> = [],
  pub readonly pointer: Vector,
  // Whether the view has scrolled since the hand last moved.
  is_adrift: Bool = false,
}

pub fn Stroke.new(pointer: Vector) -> Stroke { Stroke { pointer } }

pub fn Stroke.extend(edit self, pointer: Vector) {
  is_new = @points.last().map(last => last.distance_to(@pointer) >= spacing) else true
  if is_new { @points.push(@pointer) }
  @pointer = pointer
  @is_adrift = false
}

// The view has scrolled under a pointer that's still. That draws nothing, and what was drawn stays
// where it is, right to its end.
pub fn Stroke.drift(edit self, shift: Vector) {
  claim @points.size >= old @points.size
  claim every i, point in old @points { identical(@points[i], point) }

  if not @is_adrift and not @points.is_empty() { @points.push(@pointer) }
  @pointer = @pointer + shift
  @is_adrift = true
}

pub fn Stroke.target(self) -> Vector { @points.first() else @pointer }

// Drops the points that the head has reached or passed, and the next one if it can't get there.
// Bringing the pointer back onto the chain drops them all, so that the chain backs up at once.
pub fn Stroke.catch_up(edit self, chain: Chain, is_stalled: Bool) {
  if chain.robots[1..].any(robot => robot.at.distance_to(@pointer) < link_length) {
    @points.clear()
  }

  forward = along(chain.heading(0))
  first_ahead = @points.find_where(point => {
    point.distance_to(chain.head()) >= lead_distance and (point - chain.head()).dot(forward) > 0.0
  })

  spent = (first_ahead else @points.size) + if is_stalled { 1 } else { 0 }
  @points.remove_range(0, min(spent, @points.size))
}
