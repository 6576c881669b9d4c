import test_tabs { css, wait }
import ../helpers { open_game, place_of }
import ../terrain { Solid }
import ../vector { xy }

with test_tabs

test "each hall is drawn with just the steel and the concrete that its chain can touch" {
  tab = open_game()
  for hall in halls {
    tab.click("{hall.name}, 0 of 3 marks")
    solids = Game(hall).body.chain.solids
    expect tab.count(css("path.steel, path.concrete")) == solids.size
    for Solid { material, left, top, right, bottom } in solids {
      outline = "M {left} {top} H {right} V {bottom} H {left} Z"
      expect tab.count(css("path.{material.name}[d='{outline}']")) == 1
    }
  }
}

test "every robot is drawn at its own place in the chain" {
  tab = open_game()
  for i, at in halls[0].arriving_chain().places() {
    expect place_of(tab, ".robot:nth-of-type({i + 1})").distance_to(at) < 0.1
  }
}

test "a clamp is drawn on the nearest point of the steel" {
  // The plate's top is at 520. The head is over it, and the next robot is short of its corner.
  tab = open_game()
  tab.key_down("space")
  wait(300ms)
  expect place_of(tab, ".clamp:nth-of-type(1)") == xy(645.0, 520.0)
  expect place_of(tab, ".clamp:nth-of-type(2)") == xy(620.0, 520.0)
}
