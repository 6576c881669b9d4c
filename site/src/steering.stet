// How an end of the chain finds its next step toward a target.
import ./chain { link_length, radius }
import ./spacing { tightest_link }
import ./terrain { Contact, Solid, clearance, nearest }
import ./vector { Vector, along, turn_between }

pub const step_length = 2.0

// The tightest curve in open air has a radius of one link.
const sharpest_turn: F64 = step_length / link_length

// Against a solid the tip can swerve much more sharply, up to a little over a right angle.
const swerve_angle = 0.1
const most_swerves = 17

// A crawling robot keeps this far from any solid. It's a shade under the radius, so that one that's
// lying on a floor has room to move.
pub const least_room: F64 = radius - 0.3

// A target this near to a floor or to steel is taken to mean "crawl along it".
const cling_distance = 42.0
const look_ahead = 36.0

// The tip aims this far into such a surface, so that it lands and doesn't hover just above.
const press_depth = 9.0

// An end of the chain. `neck` is where the next robot will be after this step, and `gap` is how
// far away it is now.
pub data Tip { at: Vector, heading: F64, neck: Vector, gap: F64 }

pub type Course = onward | backward | stay

// The chain backs up if the target is well behind the tip, or is on the body and not ahead.
pub fn Tip.course_to(self, solids: [Solid], target: Vector, is_on_body: Bool) -> Course {
  goal = surface_near(solids, target).map(pressed_into) else target
  distance = @at.distance_to(goal)
  turn = turn_between(@heading, (goal - @at).angle()).abs()
  if distance < 12.0 { return :stay }
  if turn > 2.0 or (is_on_body and turn > 1.2) {
    return if distance > 24.0 { :backward } else { :stay }
  }

  // The tip would only circle a target that's inside its tightest curve.
  if turn > 0.8 and distance < 2.0 * link_length * turn.sin() { :stay } else { :onward }
}

// Where the tip goes next, or none if it's blocked.
pub fn Tip.step_toward(self, solids: [Solid], target: Vector) -> Vector? {
  aim = @hugging(solids, target)
  turn = turn_between(@heading, (aim - @at).angle())
  wanted = @heading + turn.clamp(-sharpest_turn, sharpest_turn)
  straight = @at + along(wanted) * step_length
  if @can_reach(solids, straight) { return straight }

  for swerves in 1..=most_swerves {
    for side in [1.0, -1.0] {
      place = @at + along(wanted + side * swerve_angle * F64(swerves)) * step_length
      is_progress = place.distance_to(aim) < @at.distance_to(aim) - 0.1
      if is_progress and @can_reach(solids, place) { return place }
    }
  }

  none
}

fn Tip.can_reach(self, solids: [Solid], place: Vector) -> Bool {
  // A fall can leave the tip pressed into a solid or close to its neighbor, and it still has to be
  // able to get out.
  room = min(least_room, clearance(solids, @at))
  clearance(solids, place) >= room and place.distance_to(@neck) >= min(tightest_link, @gap)
}

// Nobody holds a pointer at exactly the height of a robot's feet. So while the target and the way
// ahead are both near a surface, the tip aims at that surface.
fn Tip.hugging(self, solids: [Solid], target: Vector) -> Vector {
  goal = surface_near(solids, target) else return target
  ahead = surface_near(solids, @at + (target - @at).limited_to(look_ahead))
  if ahead is some(near) and near.normal == goal.normal { return pressed_into(near) }
  goal.point + goal.normal * radius
}

fn pressed_into(face: Contact) -> Vector { face.point + face.normal * (radius - press_depth) }

// The flat face of a floor or of some steel, if there's one close by.
fn surface_near(solids: [Solid], at: Vector) -> Contact? {
  usable = solids.filter(solid => solid.material == :steel or solid.contact(at).is_underfoot())
  contact = try nearest(usable, at)
  is_flat = contact.normal.x == 0.0 or contact.normal.y == 0.0
  if is_flat and contact.distance < cling_distance { contact } else { none }
}
