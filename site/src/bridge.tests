import ./hall { concrete }
import ./helpers/scenes { level_chain, long_hall, test_hall }

test "there's a bridge only while the chain has a foot on each bank" {
  expect bridge_of(test_hall, 0, level_chain(test_hall, 830.0)) == :missing
  expect bridge_of(test_hall, 0, level_chain(test_hall, 880.0))
    == :ready(Deck { entry: 19, exit: 0 })
  expect bridge_of(test_hall, 0, level_chain(test_hall, 1300.0)) == :missing
}

test "the cart won't take a vertical link" {
  var places = level_chain(test_hall, 880.0).places()
  places[3] = places[4] + xy(0.0, -30.0)
  expect bridge_of(test_hall, 0, Chain(test_hall.solids(), places)) == :too_steep
}

test "the cart climbs a link that gains 7, and no steeper one, anywhere over the chasm" {
  // The robots at 850 and 700 are the last on each bank, so links 1 to 5 are over the chasm.
  link = each(1..=5)
  (gain, is_steep) = each((7.0, false), (6.9, true))
  var places = level_chain(test_hall, 880.0).places()
  if link < 5 {
    places[link + 1] = places[link] + xy(-gain, -29.0)
  } else {
    places[link] = places[link + 1] + xy(gain, -31.0)
  }

  bridge = bridge_of(test_hall, 0, Chain(test_hall.solids(), places))
  expect if is_steep { bridge == :too_steep } else { bridge is :ready(_) }
}

test "the cart needs room overhead" {
  low = Hall { ..test_hall, fixtures: [concrete(740.0, 0.0, 800.0, 450.0)] }
  high = Hall { ..test_hall, fixtures: [concrete(740.0, 0.0, 800.0, 430.0)] }
  expect bridge_of(low, 0, level_chain(low, 880.0)) == :too_low
  expect bridge_of(high, 0, level_chain(high, 880.0)) is :ready(_)
}

test "the cart isn't sent over a hump on the bank that leaves it no room" {
  // Robots 9 and 10 make a hump 30 high, and the roof is 55 above the robots that stand.
  hall = Hall { ..test_hall, fixtures: [concrete(560.0, 0.0, 630.0, 430.0)] }
  var places = level_chain(hall, 880.0).places()
  for i in 9..=10 { places[i].y -= 30.0 }
  expect bridge_of(hall, 0, Chain(hall.solids(), places)) == :ready(Deck { entry: 8, exit: 0 })
}

test "the forecast is the highest strain of any place on the deck" (weight: u8) {
  body = Body(level_chain(test_hall, 880.0))
  strains = List.filled_by(96, i => {
    body.carrying(Cargo { weight, place: i * 20 }).worst_joint().percent()
  })

  expect forecast(body, Deck { entry: 19, exit: 0 }, weight) == :strain(try strains.max())
}

test "a bridge over one chasm is no bridge over another" {
  (chasm, bridged) = (each(0..3), each(0..3))
  bridge = bridge_of(long_hall, chasm, level_chain(long_hall, 880.0 + 800.0 * F64(bridged)))
  expect bridge == if chasm == bridged { :ready(Deck { entry: 19, exit: 0 }) } else { :missing }
}
