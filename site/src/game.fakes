// Starting points for tests that need a Game's private fields. The others are in helpers/.
import ./chain { Chain }
import ./helpers/scenes { wide_hall }
import ./vector { along }

// An attempt that has gone back to the checkpoint on this bank.
pub fn at_checkpoint(hall: Hall, bank: Size) -> Game {
  Game { ..Game(hall), cart: Cart(hall, chasm: bank), checkpoint: bank }.gone_back()
}

// The cart has just boarded an arch of eight robots, whose only foot is at the near bank's edge.
// There's no steel.
pub fn aboard_an_overhang(cart_weight: u16) -> Game {
  var places: List<Vector> = [xy(879.6, 485.0)]
  for i, slope in [60, 50, 30, 10, -10, -30, -50, -60].map(n => F64(n)) + List.filled(11, 0.0) {
    places.push(places[i] - along(slope.to_radians()) * 30.0)
  }

  var game = Game(Hall { ..wide_hall, cart_weight })
  chain = Chain(wide_hall.solids(), places)
  while not game.cart.is_aboard() {
    game.cart.advance(game.hall, chain, Deck { entry: 19, exit: 0 })
  }

  game.body = Body(chain).carrying(game.cart.cargo())
  game
}
