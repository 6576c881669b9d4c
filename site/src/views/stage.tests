// How the hall is drawn, and how the view follows the chain through it.
import test_tabs { css, role, wait }
import ../helpers/mill { arch_by, forecast_of }
import ../helpers/page {
  draw, head_of, open_game, open_hall, open_in_window, place_of, reading, view_of, wait_for_crate,
  walk_to,
}
import ../terrain { Solid }
import ../vector { xy }

with test_tabs

test "each hall is drawn with just the steel and the concrete that its chain can touch" {
  tab = open_game()
  for hall in halls {
    tab.click("{hall.name}, 0 of 3 marks")
    solids = Game(hall).body.chain.solids
    expect tab.count(css("path.steel, path.concrete")) == solids.size
    for Solid { material, left, top, right, bottom } in solids {
      outline = "M {left} {top} H {right} V {bottom} H {left} Z"
      expect tab.count(css("path.{material.name}[d='{outline}']")) == 1
    }
  }
}

const mill_width = 3800.0

test "the view is still while the cart crosses, and then the page turns to the next chasm" {
  set_time_limit(2m)
  tab = open_hall("Rolling Mill")
  tab.press("h")
  (left, right) = view_of(tab, mill_width)
  expect left == 0.0 and right.is_near(1600.0, 0.1) and reading(tab, ".chasm") == "Chasm 1 of 3"
  arch_by(tab, 0, 30.0)
  expect forecast_of(tab).is_near(48.0, 3.0)
  while reading(tab, ".chasm") == "Chasm 1 of 3" {
    expect view_of(tab, mill_width).0 == 0.0
    wait(200ms)
  }

  expect reading(tab, ".chasm") == "Chasm 2 of 3" and reading(tab, ".cart text") == "100 kg"
  expect tab.count(css(".cart .crate")) == 0 and tab.count(css(".depot .crate")) == 2
  wait(3s)
  expect place_of(tab, ".cart").x == 1380.0 and reading(tab, ".cart text") == "200 kg"
  expect tab.count(css(".cart .crate")) == 1 and tab.count(css(".depot .crate")) == 1
  expect tab.count(css(".cart ~ .chain")) == 1 and tab.count(css(".depot.lit")) == 0
  expect tab.count(css(".door.open")) == 0 and reading(tab, ".advice") == halls[7].chasms[1].brief
  expect tab.attribute(css(".route"), "points")?.starts_with("1726.0,505.0 ") == true
}

test "a line stays where it was drawn as the view scrolls, and a still pointer moves with the view" {
  set_time_limit(2m)
  tab = open_hall("Rolling Mill")
  arch_by(tab, 0, 30.0)
  wait_for_crate(tab)
  (left, _) = view_of(tab, mill_width)
  draw(tab, [1120.0, 1160.0, 1400.0, 1450.0, 1500.0].map(x => xy(x, 505.0)))
  wait(1s)
  scrolled = view_of(tab, mill_width).0 - left
  expect scrolled > 100.0 and place_of(tab, ".target").x.is_near(1500.0 + scrolled, 1.0)
  leash = (tab.attribute(css(".leash"), "points") else "").words().list()
  drawn_xs = leash[1..leash.size - 1].filter_map(point => point.cut(',').0.to_float())
  expect drawn_xs.map(x => (x / 5.0).round() * 5.0) == [1400.0, 1450.0, 1500.0]
}

test "the arrow keys scroll the view both ways" {
  set_time_limit(2m)
  tab = open_hall("Rolling Mill")
  arch_by(tab, 0, 30.0)
  wait_for_crate(tab)
  for (arrow, way) in [("right", 1.0), ("left", -1.0)] {
    (was_at, _) = view_of(tab, mill_width)
    tab.key_down(arrow)
    wait(3s)
    tab.key_up(arrow)
    (left, right) = view_of(tab, mill_width)
    expect (left - was_at) * way > 100.0 and left < head_of(tab).x < right
  }
}

test "on a phone, a still finger keeps the chain walking, with its head in view" {
  set_time_limit(2m)
  tab = open_hall("Rolling Mill")
  tab.resize(390, 800)
  wait(200ms)
  (left, right) = view_of(tab, mill_width)
  expect left < 740.0 and 980.0 < right and (right - left).is_near(672.0, 0.1)
  arch_by(tab, 0, 30.0)
  wait_for_crate(tab)
  tab.finger_down(role(:img, "The hall"), view_of(tab, mill_width).1 - 30.0, 505.0)
  for _ in 0..10 {
    was_at = head_of(tab).x
    wait(300ms)
    view = view_of(tab, mill_width)
    expect head_of(tab).x > was_at + 20.0 and view.0 < head_of(tab).x < view.1
  }

  expect head_of(tab).x > 1500.0
}

test "while the cart is out of view, a marker at that side gives its weight" {
  set_time_limit(2m)
  tab = open_hall("Rolling Mill")
  expect tab.count(css(".marker")) == 0
  tab.resize(390, 800)
  wait(200ms)
  expect reading(tab, ".marker.left text") == "100 kg" and tab.bounding_box(css(".marker")).x < 20.0
  arch_by(tab, 0, 30.0)
  wait_for_crate(tab)
  expect tab.count(css(".marker")) == 0
  walk_to(tab, 740.0, 505.0)
  expect reading(tab, ".marker.right text") == "200 kg" and tab.count(css(".marker .crate")) == 1
  marker = tab.bounding_box(css(".marker"))
  expect 370.0 < marker.x + marker.width <= 390.0
}

test "on a phone, a short hall has no marker for a cart that's out of view" {
  tab = open_in_window(390, 800, true)
  tab.click("Casting Floor, 0 of 3 marks")
  wait(1s)
  cart = tab.bounding_box(css(".cart"))
  expect cart.x + cart.width < 0.0 and tab.count(css(".marker")) == 0
}

test "the cart stays at its depot when the chain goes back, and the tail waits on its bank" {
  set_time_limit(3m)
  tab = open_hall("Rolling Mill")
  arch_by(tab, 0, 30.0)
  wait_for_crate(tab)
  walk_to(tab, 1685.0, 505.0)
  walk_to(tab, 1100.0, 505.0)
  expect place_of(tab, ".robot:has(+ .joint)").x < 740.0
  wait(10s)
  expect place_of(tab, ".cart").x == 1380.0 and reading(tab, ".cart text") == "200 kg"
  expect reading(tab, ".forecast dd") == "–"

  walk_to(tab, 1685.0, 505.0)
  draw(tab, halls[7].chasms[1].route + [xy(2500.0, 505.0)])
  wait(4500ms)
  expect reading(tab, ".advice").starts_with("The tail won't leave without the cart.")

  // The tail is at the foot of the arch.
  expect place_of(tab, ".robot:has(+ .joint)").distance_to(xy(1730.0, 503.0)) < 10.0
}

test "a hall has a light of its own for each chasm" {
  tab = open_game()
  for hall in halls {
    tab.click("{hall.name}, 0 of 3 marks")
    expect tab.count(css(".wing")) == hall.chasms.size
    lights = List.filled_by(
      hall.chasms.size,
      i => tab.attribute(css(".wing:nth-of-type({i + 1})"), "style"),
    )
    expect Set.of(lights).size == hall.chasms.size
  }
}
