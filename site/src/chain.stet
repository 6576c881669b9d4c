// The twenty robots, and what each one has hold of. Whatever moves them, whether it's the player
// or a fall, has to go through `Chain.new`.
import ./terrain { Solid }
import ./vector { Vector }

pub const robot_count = 20
pub const joint_count = robot_count - 1

// The distance from one robot to the next.
pub const link_length = 30.0

// How near a robot's center can come to a solid, and how far its feet can stretch to touch one.
pub const radius = 15.0
pub const reach = 19.0

pub type Footing = air | standing | clamped

// The head is number 1. A robot hangs if it's clamped where it couldn't stand.
pub data Robot { number: Int, at: Vector, footing: Footing, is_hanging: Bool }

spec fn touches_steel(solids: [Solid], at: Vector) -> Bool {
  any solid in solids {
    solid.material == :steel and solid.contact(at).distance <= 19.0
  }
}

spec fn touches_floor(solids: [Solid], at: Vector) -> Bool {
  any solid in solids {
    solid.contact(at).distance <= 19.0 and solid.contact(at).is_underfoot()
  }
}

pub type Chain {
  pub readonly solids: List<Solid>,
  pub readonly robots: List<Robot>,
  pub readonly is_clamping: Bool,
}
  // A robot's number is its place in the list. What keeps it there is that every move takes the
  // places in the same order, as the claims on `moved_to`, Trail and Body say.
  claim @robots.size == 20
  claim every i, robot in @robots { robot.number == i + 1 }
  // A robot is clamped just when the key is held and it's touching steel.
  claim every robot in @robots {
    (robot.footing == :clamped) == (@is_clamping and touches_steel(@solids, robot.at))
  }
  // Any other robot stands just when there's a floor under it.
  claim every robot in @robots {
    robot.footing == :clamped or (robot.footing == :standing) == touches_floor(@solids, robot.at)
  }
  claim every robot in @robots {
    robot.is_hanging == (robot.footing == :clamped and not touches_floor(@solids, robot.at))
  }

// Whatever has moved, it's among the same solids, and the clamps are on or off as they were.
pub spec fn Chain.keeps_setting_of(self, before: Chain) -> Bool {
  identical(@solids, before.solids) and @is_clamping == before.is_clamping
}

pub spec fn Chain.keeps_clamps_of(self, before: Chain) -> Bool {
  every i, robot in before.robots {
    if robot.footing == :clamped { identical(@robots[i], robot) }
  }
}

pub spec fn Chain.is_spaced(self) -> Bool {
  every i in 0..joint_count { 12.0 <= @robots[i].at.distance_to(@robots[i + 1].at) <= 40.0 }
}

// `places` runs from the head to the tail.
pub fn Chain.new(solids: [Solid], places: [Vector], is_clamping: Bool = false) -> Chain {
  require places.size == robot_count
  claim identical(result.solids[..], solids) and result.is_clamping == is_clamping
  claim every i, robot in result.robots { identical(robot.at, places[i]) }

  robots = List.filled_by(robot_count, i => {
    footing = footing_at(solids, places[i], is_clamping)
    is_hanging = footing == :clamped and floor_within_reach(solids, places[i]) is none
    Robot { number: i + 1, at: places[i], footing, is_hanging }
  })

  Chain { solids, robots, is_clamping }
}

fn footing_at(solids: [Solid], at: Vector, is_clamping: Bool) -> Footing {
  claim (result == :clamped) == (is_clamping and touches_steel(solids, at))
  claim result == :clamped or (result == :standing) == touches_floor(solids, at)

  if is_clamping and steel_within_reach(solids, at) is not none { return :clamped }
  if floor_within_reach(solids, at) is not none { :standing } else { :air }
}

fn steel_within_reach(solids: [Solid], at: Vector) -> Solid? {
  solids.first_where(solid => solid.material == :steel and solid.contact(at).distance <= reach)
}

fn floor_within_reach(solids: [Solid], at: Vector) -> Solid? {
  solids.first_where(solid => {
    contact = solid.contact(at)
    contact.distance <= reach and contact.is_underfoot()
  })
}

pub fn Chain.moved_to(self, places: [Vector]) -> Chain {
  require places.size == robot_count
  claim result.keeps_setting_of(self)
  claim every i, robot in result.robots { identical(robot.at, places[i]) }

  Chain(@solids, places, is_clamping: @is_clamping)
}

pub fn Chain.with_clamps(self, is_clamping: Bool) -> Chain {
  claim identical(result.solids, @solids) and result.is_clamping == is_clamping
  claim every i, robot in result.robots { identical(robot.at, @robots[i].at) }

  Chain(@solids, @places(), is_clamping: is_clamping)
}

pub fn Chain.places(self) -> List<Vector> {
  claim result.size == robot_count
  claim every i, at in result { identical(at, @robots[i].at) }

  @robots.map(robot => robot.at)
}

pub fn Chain.head(self) -> Vector {
  claim any robot in @robots { robot.number == 1 and identical(robot.at, result) }

  @robots[0].at
}

pub fn Chain.clamp_count(self) -> Int { @robots.count(robot => robot.footing == :clamped) }

// Whether any robot is pressed against a surface that it can't stand on.
pub fn Chain.leans_on_wall(self) -> Bool {
  @robots.any(robot => {
    contacts = @solids.map(solid => solid.contact(robot.at))
    contacts.any(contact => contact.distance < radius + 0.5 and not contact.is_underfoot())
  })
}

pub fn Chain.joint_at(self, joint: Int) -> Vector {
  @robots[joint].at.mix(@robots[joint + 1].at, 0.5)
}

// The way that a robot faces, which is along the chain toward the head.
pub fn Chain.heading(self, index: Int) -> F64 {
  (@robots[max(index - 1, 0)].at - @robots[min(index + 1, joint_count)].at).angle()
}

// The point of steel that a robot would clamp to, if it's touching any.
pub fn Chain.grip(self, robot: Robot) -> Vector? {
  steel_within_reach(@solids, robot.at).map(steel => steel.contact(robot.at).point)
}
