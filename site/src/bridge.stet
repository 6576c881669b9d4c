// Whether the chain is a bridge that the cart could use, and how it would bear the crossing.
import ./body { Body, Cargo, Place, weigh }
import ./chain { Chain, joint_count, radius }
import ./hall { Hall }
import ./strength { first_to_give, is_balanced, most_strained, survey }
import ./terrain { clearance }
import ./vector { Vector, along, xy }

// The cart has a cog wheel, and can climb any link that gains this much ground: about 76 degrees.
const least_gain = 7.0

// The room that the cart needs above the robots' backs.
pub const cart_height = 36.0

pub type Index = Int where 0 <= it <= joint_count

// The cart gets on at one robot on the near bank, and rides toward the head as far as another.
pub data Deck { entry: Index, exit: Index }

pub type Bridge = missing | too_steep | too_low | ready(Deck)

pub fn bridge_of(hall: Hall, chasm: Size, chain: Chain) -> Bridge {
  claim if result is :ready(deck) {
    hall.is_on_bank(chasm, chain.robots[deck.entry])
      and hall.is_on_bank(chasm + 1, chain.robots[deck.exit])
  }

  claim if result is :ready(deck) { deck.exit <= deck.entry }

  // From end to end of a deck, the cart can climb every link and has room over every robot.
  claim if result is :ready(deck) {
    every link in deck.exit..deck.entry { not is_steep(chain, link) }
  }

  claim if result is :ready(deck) {
    every robot in deck.exit..=deck.entry { not lacks_headroom(chain, robot) }
  }

  claim if result != :missing {
    any robot in chain.robots { hall.is_on_bank(chasm, robot) }
  }

  robots = chain.robots
  far = robots.find_last_where(robot => hall.is_on_bank(chasm + 1, robot)) else return :missing
  near = robots.find_where(robot => hall.is_on_bank(chasm, robot)) else return :missing
  if near < far { return :missing }
  for robot in far..=near {
    if robot < near and is_steep(chain, robot) { return :too_steep }
    if lacks_headroom(chain, robot) { return :too_low }
  }

  // The cart can't drive through the robots on the banks, so it rides as many of them as it can.
  var entry = near, exit = far
  for link in near..joint_count {
    if is_steep(chain, link) or lacks_headroom(chain, link + 1) { break }
    if hall.is_on_bank(chasm, robots[link + 1]) { entry = link + 1 }
  }

  for link in reverse 0..far {
    if is_steep(chain, link) or lacks_headroom(chain, link) { break }
    if hall.is_on_bank(chasm + 1, robots[link]) { exit = link }
  }

  :ready(Deck { entry, exit })
}

fn is_steep(chain: Chain, link: Int) -> Bool {
  chain.robots[link].at.x - chain.robots[link + 1].at.x < least_gain
}

fn lacks_headroom(chain: Chain, robot: Index) -> Bool {
  (middle, _) = cart_at(chain, robot * 100)
  clearance(chain.solids, middle) < cart_height / 2.0
}

// Where the middle of the cart is when it's at a place on the chain, and the slope there.
pub fn cart_at(chain: Chain, place: Place) -> (Vector, F64) {
  ahead = min(place / 100, joint_count - 1)
  share = F64(place - ahead * 100) / 100.0
  slope = along(chain.heading(ahead)).mix(along(chain.heading(ahead + 1)), share).angle()
  center = chain.robots[ahead].at.mix(chain.robots[ahead + 1].at, share)
  (center + xy(0.0, -radius - cart_height / 2.0).rotated(slope), slope)
}

// How a chain would fare under the cart: the highest percent of its limit that a joint would
// reach, or else that no joint would be over its limit and the chain would tip.
pub type Forecast = strain(percent: Int) | tips

pub fn Forecast.is_failure(self) -> Bool { self is :tips | :strain(101..) }

// Tries a cart of this weight over each robot of the deck, and off the chain. The load peaks when
// the cart is right over a robot, so those are the only places to try.
pub fn forecast(body: Body, deck: Deck, weight: u16) -> Forecast {
  claim (result is :strain(101..)) == is_too_weak(body, deck, weight)
  claim result.is_failure() == not is_borne(body, deck, weight)

  var (peak, is_steady) = trial(body.chain, none)
  for robot in deck.exit..=deck.entry {
    invariant (peak > 100)
      == (overloads(body.chain, none) or any passed in deck.exit..robot {
        overloads(body.chain, Cargo { weight, place: passed * 100 })
      })

    invariant is_steady
      == (is_balanced(weigh(body.chain, none)) and every passed in deck.exit..robot {
        is_balanced(weigh(body.chain, Cargo { weight, place: passed * 100 }))
      })

    (strain, is_upright) = trial(body.chain, Cargo { weight, place: robot * 100 })
    prove (strain > 100) == overloads(body.chain, Cargo { weight, place: robot * 100 })
    peak = max(peak, strain)
    is_steady = is_steady and is_upright
  }

  if peak > 100 or is_steady { :strain(peak) } else { :tips }
}

// The worst joint's percent of its limit under this cargo, and whether the chain is balanced.
fn trial(chain: Chain, cargo: Cargo?) -> (Int, Bool) {
  claim (result.0 > 100) == overloads(chain, cargo)
  claim result.1 == is_balanced(weigh(chain, cargo))

  masses = weigh(chain, cargo)
  joints = survey(masses)
  (joints[most_strained(joints)].percent(), is_balanced(masses))
}

// Some joint is over its limit, with the cart over some robot of the deck or off it.
pub spec fn is_too_weak(body: Body, deck: Deck, weight: u16) -> Bool {
  overloads(body.chain, none) or any robot in deck.exit..=deck.entry {
    overloads(body.chain, Cargo { weight, place: robot * 100 })
  }
}

// No joint is overloaded and nothing tips, with the cart over each robot of the deck or off it.
pub spec fn is_borne(body: Body, deck: Deck, weight: u16) -> Bool {
  can_carry(body.chain, none) and every robot in deck.exit..=deck.entry {
    can_carry(body.chain, Cargo { weight, place: robot * 100 })
  }
}

spec fn overloads(chain: Chain, cargo: Cargo?) -> Bool {
  first_to_give(survey(weigh(chain, cargo))) is not none
}

spec fn can_carry(chain: Chain, cargo: Cargo?) -> Bool {
  first_to_give(survey(weigh(chain, cargo))) is none and is_balanced(weigh(chain, cargo))
}
