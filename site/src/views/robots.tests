import test_tabs { BrowserTab, css, wait }
import ../factory { halls }
import ../helpers/page { bridge_the_first_hall, open_game, place_of, robots_of }

with test_tabs

test "the head and nineteen numbered robots are drawn in order" {
  tab = open_game()
  expect tab.count(css(".robot")) == 20
  expect tab.texts(css(".robot text")) == List.filled_by(19, i => "{i + 2}")
}

fn expect_robots_at(tab: BrowserTab, places: [Vector]) {
  for i, at in places {
    expect place_of(tab, ".robot:nth-of-type({i + 1})").distance_to(at) < 0.1
  }
}

test "every robot is drawn at its own place in the chain, before it moves and after" {
  tab = open_game()
  expect_robots_at(tab, halls[0].arriving_chain().places())
  bridge_the_first_hall(tab)
  tab.press("s")
  wait(1s)
  expect robots_of(tab).size == 20
  expect_robots_at(tab, robots_of(tab))
}

test "a clamp is drawn on the nearest point of the steel" {
  // The plate's top is at 520. The head is over it, and the next robot is short of its corner.
  tab = open_game()
  tab.key_down("space")
  wait(300ms)
  expect place_of(tab, ".clamp:nth-of-type(1)") == xy(645.0, 520.0)
  expect place_of(tab, ".clamp:nth-of-type(2)") == xy(620.0, 520.0)
}
