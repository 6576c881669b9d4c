// The supply cart. It waits by the entrance, drives up once there's a bridge, and rides the chain.
import ./body { Cargo, Place }
import ./bridge { Deck, cart_at, cart_height }
import ./chain { Chain, radius }
import ./fall { gravity }
import ./hall { Hall }
import ./terrain { nearest }
import ./vector { Vector, xy }

const parking_x = 48.0
const half_height: F64 = cart_height / 2.0

// Speeds are for one tick, in units on the floor and in hundredths of a link on the chain.
const driving_speed = 2.0
const riding_speed = 4

// The cart climbs on and off the chain over this distance.
const ramp_length = 44.0

pub type Stage =
  | waiting
  | aboard(place: Place, exit: Place)
  | across(exit_x: F64)
  | thrown(velocity: Vector)

// `at` is the middle of the cart, and `tilt` is in radians.
pub type Cart {
  pub readonly weight: u16,
  // The chasm that it's to cross next, or is crossing. It stays at the last once that's crossed.
  pub readonly chasm: Size = 0,
  pub readonly stage: Stage = :waiting,
  pub readonly at: Vector,
  pub readonly tilt: F64 = 0.0,
}

pub fn Cart.new(hall: Hall) -> Cart {
  claim result.stage is :waiting and result.weight == hall.cart_weight

  Cart { weight: hall.cart_weight, at: xy(parking_x, hall.floor(0) - half_height) }
}

// What the cart puts on the chain.
pub fn Cart.cargo(self) -> Cargo? {
  claim (result is none) == (@stage is not :aboard(_, _))
  claim if result is some(cargo) and @stage is :aboard(place, _) {
    cargo.weight == @weight and cargo.place == place
  }

  if @stage is :aboard(place, _) { Cargo { weight: @weight, place } } else { none }
}

pub fn Cart.is_aboard(self) -> Bool { @stage is :aboard(_, _) }
pub fn Cart.is_parked(self) -> Bool { @stage is :waiting and @at.x == parking_x }

// Moves the cart on by a tick. `deck` is the bridge, if there's one that's holding still.
pub fn Cart.advance(edit self, hall: Hall, chain: Chain, deck: Deck?) {
  claim @weight == old @weight

  // The cart gets on only at the start of a deck, and gets across only by riding to its end.
  claim match old @stage {
    :waiting => {
      @stage is :waiting
        or (deck is some(way)
          and @stage is :aboard(place, exit)
          and place == way.entry * 100
          and exit == way.exit * 100)
    }
    :aboard(place, exit) => {
      if place - riding_speed <= exit {
        @stage is :across(_)
      } else {
        @stage == :aboard(place - riding_speed, exit)
      }
    }
    :across(_) => @stage is :across(_)
    :thrown(_) => @stage is :thrown(_)
  }

  match @stage {
    :waiting => @approach(hall, chain, deck)
    :aboard(place, exit) => @ride(chain, max(place - riding_speed, exit), exit)
    :across(exit_x) => @drive_toward(hall.width + 400.0, hall.floor(@chasm + 1), exit_x)
    :thrown(velocity) => @tumble(chain, velocity)
  }
}

fn Cart.approach(edit self, hall: Hall, chain: Chain, deck: Deck?) {
  Deck { entry, exit } = deck else return @drive_toward(parking_x, hall.floor(@chasm), none)
  entry_x = chain.robots[entry].at.x
  @drive_toward(entry_x, hall.floor(@chasm), entry_x)
  if @at.x == entry_x { @stage = :aboard(entry * 100, exit * 100) }
}

// Drives along a floor, rising to the height of a robot's back as it nears `ramp_top`.
fn Cart.drive_toward(edit self, goal: F64, floor: F64, ramp_top: F64?) {
  gap = goal - @at.x
  x = if gap.abs() <= driving_speed { goal } else { @at.x + driving_speed * gap.sign() }
  lift = ramp_top.map(top => max(1.0 - (x - top).abs() / ramp_length, 0.0)) else 0.0
  y = floor - half_height - 2.0 * radius * lift
  slope = if gap > 0.0 { xy(driving_speed, y - @at.y).angle() } else { 0.0 }
  @tilt += (slope - @tilt) * 0.15
  @at = xy(x, y)
}

fn Cart.ride(edit self, chain: Chain, place: Place, exit: Place) {
  (at, slope) = cart_at(chain, place)
  @at = at
  @tilt += (slope - @tilt) * 0.3
  @stage = if place == exit { :across(at.x) } else { :aboard(place, exit) }
}

pub fn Cart.throw_off(edit self) {
  claim @stage is :thrown(_)

  @stage = :thrown(xy(0.3, -2.5))
}

fn Cart.tumble(edit self, chain: Chain, velocity: Vector) {
  falling = (velocity + xy(0.0, gravity)).limited_to(9.0)
  @at = @at + falling
  @stage = :thrown(falling)
  if nearest(chain.solids, @at) is some(contact) and contact.distance < half_height {
    @at = contact.point + contact.normal * half_height
    @stage = :thrown((falling - contact.normal * falling.dot(contact.normal)) * 0.95)
  } else {
    @tilt += 0.035
  }
}
