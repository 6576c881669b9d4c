// Skipping the wait for the cart, as it's done on the page. Its button is in dashboard.stet.
import test_tabs { BrowserTab, becomes_true, css, role, wait }
import ../factory { halls }
import ../helpers/page {
  across_advice, bridge_the_first_hall, crossing_advice, draw, head_of, lead, open_game, open_hall,
  place_of, point_at, reading, robots_of,
}
import ../vector { xy }

with test_tabs

const at_once = 200ms

// Holds Space, and follows the way that the page shows until Skip is offered.
fn bridged_by_route(index: Int) -> BrowserTab {
  tab = open_hall(halls[index].name)
  tab.key_down("space")
  draw(tab, halls[index].chasms[0].route)
  expect becomes_true(6s, () => tab.is_enabled("Skip"))
  tab.pointer_up()
  tab
}

test "S puts a cart that's driving up by the head, and it drives on at its usual speed" {
  tab = open_game()
  bridge_the_first_hall(tab)
  robots = robots_of(tab)
  expect place_of(tab, ".cart").x < robots[19].x
  tab.press("s")
  expect place_of(tab, ".cart").x.is_near(head_of(tab).x, 1.0)
  expect reading(tab, ".advice") == across_advice and reading(tab, ".forecast dd") == "–"
  expect tab.is_disabled("Skip") and tab.count(css(".door.open")) == 1
  wait(1s)
  expect place_of(tab, ".cart").x.is_near(head_of(tab).x + 240.0, 3.0) and robots_of(tab) == robots
}

test "after a click on Skip the keys still work, and the hall is won with two marks" {
  set_time_limit(2m)
  tab = open_game()
  bridge_the_first_hall(tab)
  wait(2s)
  expect reading(tab, ".advice") == crossing_advice
  tab.click("Skip")
  wait(at_once)
  expect reading(tab, ".advice") == across_advice
  tab.press("h")
  tab.key_down("space")
  expect tab.count(css(".route")) == 1 and tab.attribute("Clamp", "aria-pressed") == "true"
  tab.key_up("space")
  tab.key_down("right")
  wait(5s)
  expect reading(tab, ".verdict h2") == "Loading Bay crossed"
  expect tab.texts(css(".verdict .earned")) == ["Cart delivered", "No joint gave way"]
  expect tab.is_disabled("Skip")
}

test "S isn't remembered for later, whether it's let go or held" {
  set_time_limit(2m)
  tab = open_game()
  expect tab.is_disabled("Skip")
  is_held = each(false, true)
  if is_held { tab.key_down("s") } else { tab.press("s") }
  wait(at_once)
  expect place_of(tab, ".cart").x == 48.0
  bridge_the_first_hall(tab)
  if is_held { tab.key_repeat("s") }
  wait(2s)
  expect reading(tab, ".advice") == crossing_advice
}

test "a cart that has turned back can't be skipped" {
  set_time_limit(2m)
  tab = open_game()
  bridge_the_first_hall(tab)
  lead(tab, 600.0, 505.0, 3s)
  expect tab.is_disabled("Skip")
  tab.press("s")
  wait(at_once)
  expect place_of(tab, ".cart").x < 740.0
}

test "a tail that's waiting for the cart walks on at once, with the pointer still pressed" {
  set_time_limit(2m)
  tab = open_game()
  point_at(tab, 1570.0, 505.0)
  tab.pointer_down()
  wait(4s)
  expect reading(tab, ".advice") == "The tail won't leave without the cart. Let go, and keep still."
  waiting_at = head_of(tab)
  tab.press("s")
  wait(at_once)
  expect head_of(tab).x > waiting_at.x + 20.0
  expect becomes_true(3s, () => reading(tab, ".verdict h2") == "Loading Bay crossed")
}

test "in a long hall, S skips one crossing and no more, and leaves the clamps on" {
  set_time_limit(2m)
  tab = bridged_by_route(7)
  tab.press("s")
  wait(at_once)
  expect reading(tab, ".chasm") == "Chasm 2 of 3" and reading(tab, ".cart text") == "100 kg"
  expect tab.attribute("Clamp", "aria-pressed") == "true" and tab.count(css(".clamp")) > 0
  for _ in 0..5 {
    tab.press("s")
    wait(700ms)
  }

  expect place_of(tab, ".cart").x == 1380.0 and reading(tab, ".cart text") == "200 kg"
  expect reading(tab, ".chasm") == "Chasm 2 of 3" and tab.count(css(".depot.lit")) == 0
}

test "the help lists S, which does nothing while it's open" {
  set_time_limit(2m)
  tab = open_game()
  bridge_the_first_hall(tab)
  cart = place_of(tab, ".cart")
  tab.click("How to play")
  expect tab.texts(css("dialog kbd kbd")) == ["S", "R", "H", "M", "?"]
  holding_still = reading(tab, "dialog li:nth-child(4)")
  expect holding_still.starts_with("Hold still.") and holding_still.contains("press S, or tap Skip")
  expect tab.attribute(css(".skip"), "aria-disabled") == "true"
  tab.press("s")
  tab.click("Back to the factory")
  expect place_of(tab, ".cart") == cart and tab.is_enabled("Skip")
  wait(500ms)
  expect cart.x < place_of(tab, ".cart").x <= cart.x + 120.0
}

test "on a phone, Skip fits beside Clamp, stays in its place, and can be tapped" {
  set_time_limit(2m)
  (width, height) = each((390, 800), (360, 667))
  tab = open_game()
  tab.resize(width, height)
  (skip, switch) = (tab.bounding_box("Skip"), tab.bounding_box("Clamp"))
  expect 0.0 <= skip.x and skip.x + skip.width <= switch.x and switch.x + switch.width <= F64(width)
  expect skip.y == switch.y and skip.y + max(skip.height, switch.height) <= F64(height)
  expect not tab.overflows_horizontally(css("html")) and not tab.overflows_horizontally("Clamp")

  bridge_the_first_hall(tab)
  expect tab.bounding_box("Skip") == skip and tab.bounding_box("Clamp") == switch
  tab.tap("Skip")
  wait(at_once)
  expect reading(tab, ".advice") == across_advice
    and tab.attribute("Clamp", "aria-pressed") == "false"
}

test "a bridge that won't bear the cart can't be skipped, and still gives way" {
  set_time_limit(2m)
  tab = bridged_by_route(6)
  tab.key_up("space")
  wait(at_once)
  expect reading(tab, ".advice").starts_with("This bridge won't bear the cart.")
  expect tab.is_disabled("Skip")
  tab.press("s")
  expect becomes_true(6s, () => reading(tab, ".verdict h2") == "The bridge gave way")
}

test "S works with an arrow key held, and the key goes on leading" {
  set_time_limit(2m)
  tab = open_game()
  tab.key_down("right")
  wait(4s)
  tab.press("s")
  expect becomes_true(2s, () => reading(tab, ".verdict h2") == "Loading Bay crossed")
}

test "a line that's being drawn is kept, and the chain goes on along it" {
  set_time_limit(2m)
  tab = open_game()
  if each(false, true) { tab.key_down("space") }
  hump = [xy(1380.0, 470.0), xy(1420.0, 450.0), xy(1460.0, 470.0), xy(1490.0, 505.0)]
  draw(tab, List.filled_by(17, i => xy(700.0 + 40.0 * F64(i), 505.0)) + hump)
  wait(5s)
  line = tab.attribute(css(".leash"), "points")
  tab.press("s")
  expect tab.attribute(css(".leash"), "points") == line and tab.count(css(".door.open")) == 1
  expect becomes_true(1s, () => head_of(tab).distance_to(hump[1]) < 25.0)
}

test "a second finger can press Skip while the first leads, and the Clamp switch stays on" {
  set_time_limit(2m)
  tab = open_game()
  tab.tap("Clamp")
  tab.finger_down(role(:img, "The hall"), 1570.0, 505.0)
  wait(5s)
  tab.finger_down("Skip", 20.0, 20.0, finger: 2)
  tab.finger_up(finger: 2)
  wait(at_once)
  expect reading(tab, ".advice") == across_advice
    and tab.attribute("Clamp", "aria-pressed") == "true"
  expect becomes_true(2s, () => reading(tab, ".verdict h2") == "Loading Bay crossed")
}

test "Enter presses Skip, but not when it has been held from before, and nor does Space" {
  set_time_limit(2m)
  tab = open_game()
  tab.key_down("right")
  wait(3500ms)
  tab.right_click("Skip")
  tab.focus("Skip")
  tab.press("space")
  expect tab.is_enabled("Skip")
  tab.press("r")
  tab.key_down("enter")
  wait(3500ms)
  tab.key_repeat("enter")
  tab.key_up("enter")
  expect tab.is_enabled("Skip")
  tab.press("enter")
  expect tab.count(css(".door.open")) == 1
}

test "the winning card counts the strain of a crossing that was skipped" {
  set_time_limit(2m)

  // In the Pipe Gallery, nothing strains the joints as much as the cart does.
  tab = bridged_by_route(3)
  foretold = reading(tab, ".forecast dd")
  tab.press("s")
  lead(tab, 1580.0, 505.0, 5s)
  expect reading(tab, ".verdict p").starts_with("The joints held up to {foretold} of")
}
