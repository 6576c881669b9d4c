// How the chain moves once it can't hold its shape. It's a string of weights, each of which keeps
// its speed and is then nudged until the links, the stiff joints and the walls are all satisfied.
import ./chain { Chain, radius, robot_count }
import ./spacing { ease_limp_chain, ease_stiff_chain, mend, promised_gaps }
import ./terrain { Solid }
import ./vector { Vector, xy }

// Distances are for one tick.
pub const gravity = 0.1
const speed_kept = 0.99
const resting_speed = 0.2
const friction = 0.3
const passes = 14

// A joint that gives way hinges alone at first, and then its neighbors let go one after another.
const ticks_alone = 36
const ticks_per_neighbor = 4

// After this many ticks, a chain holds the shape that it's in, waits for its clamps, or is wedged.
const longest_fall = 900

pub type Fall {
  // The joint that gave way. If there's none, the chain is tipping over in one piece.
  pub readonly broken: Size?,
  pub readonly ticks: Int = 0,
  calm_ticks: Int = 0,
  shape: List<Vector>,
  previous: List<Vector>,
}

pub fn Fall.new(chain: Chain, broken: Size?) -> Fall {
  claim result.broken == broken and result.ticks == 0

  // Crawling on from a fall cuts the corners of the shape that it left, which shortens the links.
  // So each fall eases what has got too tight or too slack, or that would add up.
  var shape = chain.places()
  for _ in 0..passes { ease_stiff_chain(edit shape) }
  Fall { broken, shape, previous: chain.places() }
}

pub fn Fall.has_settled(self) -> Bool { @calm_ticks >= 20 }
pub fn Fall.has_lain_still(self) -> Bool { @calm_ticks >= 90 }
pub fn Fall.is_overdue(self) -> Bool { @ticks > longest_fall }

// How many joints have let go on each side of the broken one.
fn Fall.spread(self) -> Int { max(@ticks - ticks_alone, 0) / ticks_per_neighbor }

pub fn Fall.is_limp(self, joint: Int) -> Bool {
  // The joint that gave way goes first, and a chain that's only tipping stays stiff.
  claim if @broken == joint { result }
  claim if @broken is none or @ticks == 0 { result == (@broken == joint) }

  @broken is some(broken) and (joint - broken).abs() <= @spread()
}

// The runs of robots that still hold their shape, each from one index up to another.
fn Fall.stiff_pieces(self) -> List<(Int, Int)> {
  broken = @broken else return [(0, robot_count)]
  pieces = [(0, broken + 1 - @spread()), (broken + 1 + @spread(), robot_count)]
  pieces.filter(((from, to)) => to - from > 2)
}

// Returns the chain one tick later.
pub fn Fall.advance(edit self, chain: Chain) -> Chain {
  // A robot that's clamped stays where it is, and stays clamped.
  claim result.keeps_setting_of(chain) and result.keeps_clamps_of(chain)
  claim @broken == old @broken and @ticks == old @ticks + 1
  claim if chain.is_spaced() { result.is_spaced() }

  start = chain.places()
  var places = @coasted(start)
  @constrain(chain, edit places)

  // A hard landing or a sudden clamp can be too much for that. If mending doesn't make up for it,
  // the links stop the chain short.
  mend(edit places, (i, place) => held_back(chain, i, place))
  if not promised_gaps.are_kept_by(places) { places = start }
  prove if chain.is_spaced() {
    every i in 0..robot_count - 1 { 12.0 <= places[i].distance_to(places[i + 1]) <= 40.0 }
  }

  @count_tick(start, places)
  chain.moved_to(places)
}

// Where the robots would go by their speed and gravity alone.
fn Fall.coasted(self, start: [Vector]) -> List<Vector> {
  List.filled_by(robot_count, i => {
    start[i] + (start[i] - @previous[i]) * speed_kept + xy(0.0, gravity)
  })
}

// Nudges the robots to suit the stiff pieces, the limp links, the clamps and the walls.
fn Fall.constrain(self, chain: Chain, edit places: [Vector]) {
  claim keeps_pins(chain, places)

  for pass in 0..passes {
    invariant pass == 0 or keeps_pins(chain, places)

    for (from, to) in @stiff_pieces() { keep_shape(edit places[from..to], @shape[from..to]) }

    // A tipping chain is all one stiff piece. Pulling its links to another length would fight with
    // its shape, hard enough to hold it up.
    if @broken is not none { ease_limp_chain(edit places) }
    for i in 0..robot_count { places[i] = held_back(chain, i, places[i]) }
  }
}

// Remembers a tick's move, which gives the next its speed and tells when the chain is at rest.
fn Fall.count_tick(edit self, take start: List<Vector>, end: [Vector]) {
  is_calm = every i in 0..robot_count { end[i].distance_to(start[i]) < resting_speed }
  @calm_ticks = if is_calm { @calm_ticks + 1 } else { 0 }
  @previous = start
  @ticks += 1
}

// Moves the places to the copy of `shape`, turned and shifted, that fits them best.
fn keep_shape(edit places: [Vector], shape: [Vector]) {
  (center, shape_center) = (center_of(places), center_of(shape))
  var turn = Vector {}
  for i, place in places {
    (was, now) = (shape[i] - shape_center, place - center)
    turn = turn + xy(was.dot(now), was.cross(now))
  }

  for i in 0..places.size {
    places[i] = center + (shape[i] - shape_center).rotated(turn.angle())
  }
}

fn center_of(places: [Vector]) -> Vector {
  xy(places.sum(at => at.x), places.sum(at => at.y)) / F64(places.size)
}

// A clamped robot stays put, and any other is stopped by the solids.
fn held_back(chain: Chain, index: Int, place: Vector) -> Vector {
  robot = chain.robots[index]
  if robot.footing == :clamped { robot.at } else { slid(chain.solids, robot.at, place) }
}

// Where a robot ends up if it tries to move. The harder it presses on a solid, the less it slides.
fn slid(solids: [Solid], from: Vector, to: Vector) -> Vector {
  var place = to
  for solid in solids {
    contact = solid.contact(place)
    depth = radius - contact.distance
    if depth <= 0.0 { continue }
    moved = place - from
    slide = moved - contact.normal * moved.dot(contact.normal)
    place = place + contact.normal * depth - slide.limited_to(depth * friction)
  }

  place
}

spec fn keeps_pins(chain: Chain, places: [Vector]) -> Bool {
  every i, robot in chain.robots { robot.footing != :clamped or identical(places[i], robot.at) }
}
