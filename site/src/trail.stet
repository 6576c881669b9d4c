// The path that the head has taken. Every robot follows it, so a curve that the head draws stays
// where it is while the body flows through it.
import ./chain { joint_count, link_length, robot_count }
import ./spacing { mend }
import ./steering { Course, Tip, least_room }
import ./terrain { Solid, pushed_out }
import ./vector { Vector, along, xy }

const steps_per_link = 15
const body_steps: Int = joint_count * steps_per_link

// The chain remembers this much of its path, which is enough to back across a whole screen.
const most_points = 1200

// The points are about a step apart, and the last is the head's.
pub type Trail { points: List<Vector> } where points.size > body_steps

// Robot `i` is always `i` links back along the trail from the head. `steps` looks that much further
// back from each.
pub spec fn Trail.has_robot_at(self, i: Int, at: Vector, steps: Int) -> Bool {
  index = @points.size - 1 - i * steps_per_link - steps
  0 <= index < @points.size and identical(@points[index], at)
}

// Each robot has moved one point along the trail that it was on, and all in the same direction. So
// none has passed another. Only the robot at the leading end may have broken new ground.
pub spec fn Trail.is_one_step_from(self, places: [Vector]) -> Bool {
  is_onward = every i, at in places { i == 0 or @has_robot_at(i, at, -1) }
  is_backward = every i, at in places { i == joint_count or @has_robot_at(i, at, 1) }
  is_onward or is_backward
}

// A trail that runs from each robot to the next. `places` starts with the head. A fall can leave
// two neighbors on either side of a corner, and the trail has to go around it.
pub fn Trail.through(solids: [Solid], places: [Vector]) -> Trail {
  require places.size == robot_count
  claim every i, at in places { result.has_robot_at(i, at, 0) }

  crawled = List.filled_by(steps_per_link - 1, i => crawled_along(solids, places, i + 1))
  points = List.filled_by(body_steps + 1, step => {
    behind = joint_count - step / steps_per_link
    if step % steps_per_link == 0 { return places[behind] }
    crawled[step % steps_per_link - 1][behind - 1]
  })

  Trail { points }
}

// Where the robots behind the head will be once each has taken these steps toward the one ahead.
// They have to be well spaced there too, or the chain could never crawl past that step.
fn crawled_along(solids: [Solid], places: [Vector], steps: Int) -> List<Vector> {
  share = F64(steps) / F64(steps_per_link)
  var followers = List.filled_by(joint_count, i => {
    pushed_out(solids, places[i + 1].mix(places[i], share), least_room)
  })

  mend(edit followers, (_, place) => pushed_out(solids, place, least_room))
  followers
}

pub fn Trail.places(self) -> List<Vector> {
  claim result.size == robot_count
  claim every i, at in result { @has_robot_at(i, at, 0) }

  List.filled_by(robot_count, i => @behind_head(i * steps_per_link))
}

fn Trail.behind_head(self, steps: Int) -> Vector { @points[@points.size - 1 - steps] }

// The trail after one step toward the target, or none if the chain has arrived or is blocked. If
// the target is behind the head, the chain backs up the way that it came.
pub fn Trail.led_toward(self, solids: [Solid], target: Vector) -> Trail? {
  claim if result is some(next) { @is_one_step_from(next.places()) }

  match @course_to(solids, target) {
    :onward => {
      next = @extended_to(try @head().step_toward(solids, target))

      // A step that would be taken straight back would only make the chain shiver.
      if next.course_to(solids, target) == :backward { none } else { next }
    }
    :backward => @backed_up(solids)
    :stay => none
  }
}

fn Trail.course_to(self, solids: [Solid], target: Vector) -> Course {
  is_on_body = @places().any(at => at.distance_to(target) < link_length)
  @head().course_to(solids, target, is_on_body)
}

fn Trail.head(self) -> Tip { tip(steps => @behind_head(steps)) }

// `inward` gives the point that's some steps in from this end of the chain.
fn tip(inward: fn(Int) -> Vector) -> Tip {
  at = inward(0)
  gap = at.distance_to(inward(steps_per_link))
  Tip { at, heading: (at - inward(1)).angle(), neck: inward(steps_per_link - 1), gap }
}

fn Trail.extended_to(self, head: Vector) -> Trail {
  kept = @points[max(@points.size + 1 - most_points, 0)..]
  Trail { points: kept + [head] }
}

fn Trail.backed_up(self, solids: [Solid]) -> Trail? {
  kept = @points[..@points.size - 1]
  if kept.size > body_steps { return Trail { points: kept } }

  // The tail is at the start of the trail, so it feels its own way: onward and a little down.
  tail = tip(steps => @points[steps])
  target = tail.at + along(tail.heading) * 60.0 + xy(0.0, 20.0)
  Trail { points: [try tail.step_toward(solids, target)] + kept }
}
