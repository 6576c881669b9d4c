// The supply cart. It waits by the entrance, drives up once there's a bridge, and rides the chain.
// Between two chasms it fetches a crate from the depot, and waits there.
import ./body { Cargo, Place }
import ./bridge { Deck, cart_at, cart_height }
import ./chain { Chain, radius }
import ./fall { gravity }
import ./hall { Hall }
import ./terrain { nearest }
import ./vector { Vector, xy }

const parking_x = 48.0
const half_height: F64 = cart_height / 2.0

// Speeds are for one tick, in units on the floor and in hundredths of a link on the chain.
const driving_speed = 2.0
const riding_speed = 4

// The cart climbs on and off the chain over this distance.
const ramp_length = 44.0

// A depot has a dock, where the cart can be seen over the robots' backs, with a ramp at each end.
pub const dock_height: F64 = 2.0 * radius
pub const dock_reach = 60.0
pub const dock_ramp = 70.0

// It's only `across` once it's past the last chasm. Past any other, it's `fetching`.
pub type Stage =
  | waiting
  | aboard(place: Place, exit: Place)
  | fetching(exit_x: F64)
  | across(exit_x: F64)
  | thrown(velocity: Vector)

// `at` is the middle of the cart, and `tilt` is in radians.
pub type Cart {
  pub readonly weight: u16,
  // The chasm that it's to cross next, or is crossing. It stays at the last once that's crossed.
  pub readonly chasm: Size = 0,
  pub readonly stage: Stage = :waiting,
  pub readonly at: Vector,
  pub readonly tilt: F64 = 0.0,
}
  claim if @stage is :fetching(_) { @chasm >= 1 }

// The cart as it waits for a bridge over this chasm, loaded.
pub fn Cart.new(hall: Hall, chasm: Size = 0) -> Cart {
  claim result.stage is :waiting and result.chasm == chasm
  claim result.weight == hall.weight_with(chasm)

  x = waiting_x(hall, chasm)
  at = xy(x, hall.floor(chasm) - half_height - dock_rise(hall, x))
  Cart { weight: hall.weight_with(chasm), chasm, at }
}

pub fn Cart.crossings(self) -> Size { @chasm + Int(@stage is :across(_)) }
pub fn Cart.crates(self) -> Size { @chasm - Int(@stage is :fetching(_)) }

// Where the cart waits for a bridge over this chasm.
fn waiting_x(hall: Hall, chasm: Size) -> F64 {
  if chasm == 0 { parking_x } else { hall.depots[chasm - 1].x }
}

// How far a dock raises the cart at this place.
fn dock_rise(hall: Hall, x: F64) -> F64 {
  beyond_dock = hall.depots.map(depot => (x - depot.x).abs() - dock_reach).min() else return 0.0
  dock_height * (1.0 - beyond_dock / dock_ramp).clamp(0.0, 1.0)
}

// What the cart puts on the chain.
pub fn Cart.cargo(self) -> Cargo? {
  claim (result is none) == (@stage is not :aboard(_, _))
  claim if result is some(cargo) and @stage is :aboard(place, _) {
    cargo.weight == @weight and cargo.place == place
  }

  if @stage is :aboard(place, _) { Cargo { weight: @weight, place } } else { none }
}

pub fn Cart.is_aboard(self) -> Bool { @stage is :aboard(_, _) }
pub fn Cart.is_parked(self) -> Bool { @stage is :waiting and @at.x == parking_x }

// Moves the cart on by a tick. `deck` is the bridge, if there's one that's holding still.
pub fn Cart.advance(edit self, hall: Hall, chain: Chain, deck: Deck?) {
  // It only gains weight by a depot's crate, as it arrives there.
  claim if old @stage is :fetching(_) and @stage is :waiting {
    depot = hall.depots[@chasm - 1]
    @weight == old @weight + depot.crate_weight and @at.x == depot.x
  } else {
    @weight == old @weight
  }

  claim @chasm == old @chasm + Int(old @is_aboard() and @stage is :fetching(_))

  // The cart gets on only at the start of a deck, and gets across only by riding to its end.
  claim match old @stage {
    :waiting => {
      @stage is :waiting
        or (deck is some(way)
          and @stage is :aboard(place, exit)
          and place == way.entry * 100
          and exit == way.exit * 100)
    }
    :aboard(place, exit) => {
      if place - riding_speed <= exit {
        if old @chasm < hall.depots.size { @stage is :fetching(_) } else { @stage is :across(_) }
      } else {
        @stage == :aboard(place - riding_speed, exit)
      }
    }
    :fetching(_) => @stage is :fetching(_) | :waiting
    :across(_) => @stage is :across(_)
    :thrown(_) => @stage is :thrown(_)
  }

  match @stage {
    :waiting => @approach(hall, chain, deck)
    :aboard(place, exit) => @ride(hall, chain, max(place - riding_speed, exit), exit)
    :fetching(exit_x) => @fetch(hall, exit_x)
    :across(exit_x) => @drive_toward(hall, hall.width + 400.0, exit_x)
    :thrown(velocity) => @tumble(chain, velocity)
  }
}

fn Cart.approach(edit self, hall: Hall, chain: Chain, deck: Deck?) {
  Deck { entry, exit } = deck else return @drive_toward(hall, waiting_x(hall, @chasm), none)
  entry_x = chain.robots[entry].at.x
  @drive_toward(hall, entry_x, entry_x)
  if @at.x == entry_x { @stage = :aboard(entry * 100, exit * 100) }
}

fn Cart.fetch(edit self, hall: Hall, exit_x: F64) {
  depot = hall.depots[@chasm - 1]
  @drive_toward(hall, depot.x, exit_x)
  if @at.x != depot.x { return }
  @weight += depot.crate_weight
  @stage = :waiting
}

// Drives along its bank, rising to the height of a robot's back as it nears `ramp_top`.
fn Cart.drive_toward(edit self, hall: Hall, goal: F64, ramp_top: F64?) {
  gap = goal - @at.x
  x = if gap.abs() <= driving_speed { goal } else { @at.x + driving_speed * gap.sign() }
  lift = ramp_top.map(top => max(1.0 - (x - top).abs() / ramp_length, 0.0)) else 0.0
  y = hall.floor(@crossings()) - half_height - max(2.0 * radius * lift, dock_rise(hall, x))
  slope = if gap > 0.0 { xy(driving_speed, y - @at.y).angle() } else { 0.0 }
  @tilt += (slope - @tilt) * 0.15
  @at = xy(x, y)
}

fn Cart.ride(edit self, hall: Hall, chain: Chain, place: Place, exit: Place) {
  (at, slope) = cart_at(chain, place)
  @at = at
  @tilt += (slope - @tilt) * 0.3
  if place != exit {
    @stage = :aboard(place, exit)
  } else if @chasm < hall.depots.size {
    @chasm += 1
    @stage = :fetching(at.x)
  } else {
    @stage = :across(at.x)
  }
}

// Puts the cart where its ride over this deck ends.
pub fn Cart.skip_over(edit self, hall: Hall, chain: Chain, deck: Deck) {
  @ride(hall, chain, deck.exit * 100, deck.exit * 100)
}

pub fn Cart.throw_off(edit self) {
  claim @stage is :thrown(_)

  @stage = :thrown(xy(0.3, -2.5))
}

fn Cart.tumble(edit self, chain: Chain, velocity: Vector) {
  falling = (velocity + xy(0.0, gravity)).limited_to(9.0)
  @at = @at + falling
  @stage = :thrown(falling)
  if nearest(chain.solids, @at) is some(contact) and contact.distance < half_height {
    @at = contact.point + contact.normal * half_height
    @stage = :thrown((falling - contact.normal * falling.dot(contact.normal)) * 0.95)
  } else {
    @tilt += 0.035
  }
}
