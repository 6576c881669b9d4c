// How the chain moves once it can't hold its shape. It's a string of weights, each of which keeps
// its speed and is then nudged until the links, the stiff joints and the walls are all satisfied.
import ./chain { Chain, link_length, radius, robot_count }
import ./spacing { Gaps, allowed, easy, most_passes, open_bends, safe }
import ./terrain { Solid }
import ./vector { Vector, xy }

// Distances are for one tick.
pub const gravity = 0.1
const speed_kept = 0.99
const resting_speed = 0.2
const friction = 0.3
const passes = 14

// A joint that gives way hinges alone at first, and then its neighbors let go one after another.
const ticks_alone = 36
const ticks_per_neighbor = 4

// A limp chain still can't fold tighter than this across two links.
const tightest_bend = 46.0
const limp_gaps = Gaps { least: link_length, most: link_length }

// A stiff piece can't keep a bend that's tighter than this.
const tightest_stiff_bend = 34.0

// After this many ticks, a chain holds the shape that it's in, waits for its clamps, or is wedged.
const longest_fall = 900

pub type Fall {
  // The joint that gave way. If there's none, the chain is tipping over in one piece.
  pub readonly broken: Size?,
  pub readonly ticks: Int = 0,
  calm_ticks: Int = 0,
  shape: List<Vector>,
  previous: List<Vector>,
}

pub fn Fall.new(chain: Chain, broken: Size?) -> Fall {
  claim result.broken == broken and result.ticks == 0

  // Crawling on from a fall cuts the corners of the shape that it left, which shortens the links.
  // So each fall eases what has got too tight or too slack, or that would add up.
  var shape = chain.places()
  for _ in 0..passes {
    open_bends(edit shape, tightest_stiff_bend)
    easy.nudge(edit shape)
  }

  Fall { broken, shape, previous: chain.places() }
}

pub fn Fall.has_settled(self) -> Bool { @calm_ticks >= 20 }
pub fn Fall.has_lain_still(self) -> Bool { @calm_ticks >= 90 }
pub fn Fall.is_overdue(self) -> Bool { @ticks > longest_fall }

// How many joints have let go on each side of the broken one.
fn Fall.spread(self) -> Int { max(@ticks - ticks_alone, 0) / ticks_per_neighbor }

pub fn Fall.is_limp(self, joint: Int) -> Bool {
  // The joint that gave way goes first, and a chain that's only tipping stays stiff.
  claim if @broken == joint { result }
  claim if @broken is none or @ticks == 0 { result == (@broken == joint) }

  @broken is some(broken) and (joint - broken).abs() <= @spread()
}

// The runs of robots that still hold their shape, each from one index up to another.
fn Fall.stiff_pieces(self) -> List<(Int, Int)> {
  broken = @broken else return [(0, robot_count)]
  pieces = [(0, broken + 1 - @spread()), (broken + 1 + @spread(), robot_count)]
  pieces.filter(((from, to)) => to - from > 2)
}

// Returns the chain one tick later.
pub fn Fall.advance(edit self, chain: Chain) -> Chain {
  // A robot that's clamped stays where it is, and stays clamped.
  claim result.keeps_setting_of(chain) and result.keeps_clamps_of(chain)
  claim @broken == old @broken and @ticks == old @ticks + 1
  claim if chain.is_spaced() { result.is_spaced() }

  start = chain.places()
  var places = List.filled_by(robot_count, i => {
    start[i] + (start[i] - @previous[i]) * speed_kept + xy(0.0, gravity)
  })

  for pass in 0..passes {
    invariant pass == 0 or keeps_pins(chain, places)

    for (from, to) in @stiff_pieces() { keep_shape(edit places[from..to], @shape[from..to]) }

    // A tipping chain is all one stiff piece. Pulling its links to another length would fight with
    // its shape, hard enough to hold it up.
    if @broken is not none {
      open_bends(edit places, tightest_bend)
      limp_gaps.nudge(edit places)
    }

    hold_back(chain, edit places)
  }

  // A hard landing or a sudden clamp can be too much for those passes. If even more of them don't
  // mend it, the links stop the chain short.
  for _ in 0..most_passes {
    invariant keeps_pins(chain, places)

    if safe.are_kept_by(places) { break }
    easy.nudge(edit places)
    hold_back(chain, edit places)
  }

  if not allowed.are_kept_by(places) { places = start }

  speeds = List.filled_by(robot_count, i => places[i].distance_to(start[i]))
  is_calm = speeds.all(speed => speed < resting_speed)
  @calm_ticks = if is_calm { @calm_ticks + 1 } else { 0 }
  @previous = start
  @ticks += 1
  chain.moved_to(places)
}

// Moves the places to the copy of `shape`, turned and shifted, that fits them best.
fn keep_shape(edit places: [Vector], shape: [Vector]) {
  (center, shape_center) = (center_of(places), center_of(shape))
  var turn = Vector {}
  for i, place in places {
    (was, now) = (shape[i] - shape_center, place - center)
    turn = turn + xy(was.dot(now), was.cross(now))
  }

  for i in 0..places.size {
    places[i] = center + (shape[i] - shape_center).rotated(turn.angle())
  }
}

fn center_of(places: [Vector]) -> Vector {
  xy(places.sum(at => at.x), places.sum(at => at.y)) / F64(places.size)
}

spec fn keeps_pins(chain: Chain, places: [Vector]) -> Bool {
  every i, robot in chain.robots { robot.footing != :clamped or identical(places[i], robot.at) }
}

// A clamped robot stays put, and any other is stopped by the solids.
fn hold_back(chain: Chain, edit places: [Vector]) {
  claim keeps_pins(chain, places)

  for i, robot in chain.robots {
    is_pinned = robot.footing == :clamped
    places[i] = if is_pinned { robot.at } else { slid(chain.solids, robot.at, places[i]) }
  }
}

// Where a robot ends up if it tries to move. The harder it presses on a solid, the less it slides.
fn slid(solids: [Solid], from: Vector, to: Vector) -> Vector {
  var place = to
  for solid in solids {
    contact = solid.contact(place)
    depth = radius - contact.distance
    if depth <= 0.0 { continue }
    moved = place - from
    slide = moved - contact.normal * moved.dot(contact.normal)
    place = place + contact.normal * depth - slide.limited_to(depth * friction)
  }

  place
}
