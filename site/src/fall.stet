// How the chain moves once it can't hold its shape. It's a string of weights, each of which keeps
// its speed and is then nudged until the links, the stiff joints and the walls are all satisfied.
import ./chain { Chain, joint_count, link_length, radius, robot_count }
import ./terrain { Solid }
import ./vector { Vector, xy }

// Distances are for one tick.
pub const gravity = 0.1
const speed_kept = 0.99
const resting_speed = 0.2
const friction = 0.3
const passes = 14

// A joint that gives way hinges alone at first, and then its neighbors let go one after another.
const ticks_alone = 36
const ticks_per_neighbor = 4

// A limp chain still can't fold tighter than this across two links.
const tightest_bend = 46.0

// After this many ticks, a chain holds the shape that it's in, waits for its clamps, or is wedged.
const longest_fall = 900

pub type Fall {
  // The joint that gave way. If there's none, the chain is tipping over in one piece.
  pub readonly broken: Size?,
  pub readonly ticks: Int = 0,
  calm_ticks: Int = 0,
  shape: List<Vector>,
  previous: List<Vector>,
}

pub fn Fall.new(chain: Chain, broken: Size?) -> Fall {
  claim result.broken == broken and result.ticks == 0

  Fall { broken, shape: chain.places(), previous: chain.places() }
}

pub fn Fall.has_settled(self) -> Bool { @calm_ticks >= 20 }
pub fn Fall.has_lain_still(self) -> Bool { @calm_ticks >= 90 }
pub fn Fall.is_overdue(self) -> Bool { @ticks > longest_fall }

// How many joints have let go on each side of the broken one.
fn Fall.spread(self) -> Int { max(@ticks - ticks_alone, 0) / ticks_per_neighbor }

pub fn Fall.is_limp(self, joint: Int) -> Bool {
  // The joint that gave way goes first, and a chain that's only tipping stays stiff.
  claim if @broken == joint { result }
  claim if @broken is none or @ticks == 0 { result == (@broken == joint) }

  @broken is some(broken) and (joint - broken).abs() <= @spread()
}

// The runs of robots that still hold their shape, each from one index up to another.
fn Fall.stiff_pieces(self) -> List<(Int, Int)> {
  broken = @broken else return [(0, robot_count)]
  pieces = [(0, broken + 1 - @spread()), (broken + 1 + @spread(), robot_count)]
  pieces.filter(((from, to)) => to - from > 2)
}

// Returns the chain one tick later.
pub fn Fall.advance(edit self, chain: Chain) -> Chain {
  // A robot that's clamped stays where it is, and stays clamped.
  claim result.keeps_setting_of(chain) and result.keeps_clamps_of(chain)
  claim @broken == old @broken and @ticks == old @ticks + 1

  start = chain.places()
  var places = List.filled_by(robot_count, i => {
    start[i] + (start[i] - @previous[i]) * speed_kept + xy(0.0, gravity)
  })

  for _ in 0..passes {
    for (from, to) in @stiff_pieces() { keep_shape(edit places[from..to], @shape[from..to]) }

    // A tipping chain is all one stiff piece. Pulling its links to another length would fight with
    // its shape, hard enough to hold it up.
    if @broken is not none { keep_links(edit places) }
    for i, robot in chain.robots {
      is_pinned = robot.footing == :clamped
      places[i] = if is_pinned { robot.at } else { slid(chain.solids, robot.at, places[i]) }
    }
  }

  speeds = List.filled_by(robot_count, i => places[i].distance_to(start[i]))
  is_calm = speeds.all(speed => speed < resting_speed)
  @calm_ticks = if is_calm { @calm_ticks + 1 } else { 0 }
  @previous = start
  @ticks += 1
  chain.moved_to(places)
}

// Moves the places to the copy of `shape`, turned and shifted, that fits them best.
fn keep_shape(edit places: [Vector], shape: [Vector]) {
  (center, shape_center) = (center_of(places), center_of(shape))
  var turn = Vector {}
  for i, place in places {
    (was, now) = (shape[i] - shape_center, place - center)
    turn = turn + xy(was.dot(now), was.cross(now))
  }

  for i in 0..places.size {
    places[i] = center + (shape[i] - shape_center).rotated(turn.angle())
  }
}

fn center_of(places: [Vector]) -> Vector {
  xy(places.sum(at => at.x), places.sum(at => at.y)) / F64(places.size)
}

fn keep_links(edit places: [Vector]) {
  for i in 0..joint_count - 1 {
    if places[i].distance_to(places[i + 2]) < tightest_bend {
      set_apart(edit places, i, i + 2, tightest_bend)
    }
  }

  for i in 0..joint_count { set_apart(edit places, i, i + 1, link_length) }
}

fn set_apart(edit places: [Vector], a: Int, b: Int, distance: F64) {
  gap = places[b] - places[a]
  nudge = (gap - gap.with_length(distance)) / 2.0
  places[a] = places[a] + nudge
  places[b] = places[b] - nudge
}

// Where a robot ends up if it tries to move. The harder it presses on a solid, the less it slides.
fn slid(solids: [Solid], from: Vector, to: Vector) -> Vector {
  var place = to
  for solid in solids {
    contact = solid.contact(place)
    depth = radius - contact.distance
    if depth <= 0.0 { continue }
    moved = place - from
    slide = moved - contact.normal * moved.dot(contact.normal)
    place = place + contact.normal * depth - slide.limited_to(depth * friction)
  }

  place
}
