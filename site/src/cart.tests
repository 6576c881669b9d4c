import ./helpers/scenes { level_chain, test_hall }

const deck = Deck { entry: 19, exit: 0 }

test "the cart rides every robot from the tail to the head, and drives off" {
  chain = level_chain(test_hall, 880.0)
  var cart = Cart(test_hall), ridden = Set<Int>()
  for _ in 0..700 {
    cart.advance(test_hall, chain, deck)
    if cart.cargo() is some(cargo) {
      ridden.add((cargo.place + 50) / 100)
      expect cargo.weight == 60 and cart.at.y.is_near(452.0, 0.001)
    }
  }

  expect ridden.size == 20
  expect cart.stage is :across(_) and cart.at.x > 950.0 and cart.at.y == 482.0
}

test "the cart goes back to wait if the bridge is taken away" {
  chain = level_chain(test_hall, 880.0)
  var cart = Cart(test_hall)
  for _ in 0..50 { cart.advance(test_hall, chain, deck) }
  expect cart.at.x == 148.0
  for _ in 0..50 { cart.advance(test_hall, chain, none) }
  expect cart.is_parked()
}
