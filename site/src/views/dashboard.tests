// The advice and the gauges. Skip's tests are in skip.tests, and Clamp's in controls.tests.
import test_tabs { BrowserTab, becomes_true, css, wait }
import ../helpers/page {
  crossing_advice, head_of, lead, loop_back, open_game, open_hall, place_of, point_at, reading,
  wait_for_advice,
}

with test_tabs

test "the gauges and the glow show the load of an overhang" {
  // Four robots are out over the gap, 15, 45, 75 and 105 from the joint behind robot 4. With their
  // pull that's 2560, of a limit of 5200, or 6500 with a clamp.
  tab = open_game()
  lead(tab, 862.0, 505.0, 2s)
  expect tab.texts(css(".robot.air text"))[..4] == ["2", "3", "4", "20"]  // 20 is on the hump.
  expect reading(tab, ".strain dd") == "50%" and reading(tab, ".bracing dd") == "×1.0"
  expect reading(tab, ".forecast dd") == "–"
  expect tab.attribute(css(".bar:nth-child(16) span"), "style")?.contains("height: 50%") == true
  expect tab.count(css(".bar .warm")) == 1
  expect tab.count(css(`.glow:not([opacity="0"])`)) == 1
  glowing = place_of(tab, `.joint:has(.glow:not([opacity="0"]))`)
  expect glowing.x.is_near(head_of(tab).x - 105.0, 1.0)

  // Robots 5 to 9 are on the plate, the last of them by its very corner.
  tab.key_down("space")
  wait(300ms)
  expect reading(tab, ".strain dd") == "40%" and reading(tab, ".switch small") == "5 holding"
}

test "the page warns of the joint that will break, and that's the one that does" {
  tab = open_game()
  tab.key_down("right")
  tab.key_down("up")
  wait(1200ms)
  warning = reading(tab, ".advice")
  (_, some(rest)) = warning.cut_text("will break the joint behind robot ") else panic("{warning}")
  ringed = place_of(tab, ".warning")
  expect becomes_true(1s, () => tab.count(css(".joint.broken")) == 1)
  expect place_of(tab, ".joint.broken").distance_to(ringed) < 12.0
  expect reading(tab, ".advice").starts_with("The joint behind robot {rest.cut('.').0} gave way!")
  expect tab.count(css(".joint.broken")) == 1 and tab.count(css(".bar.broken")) == 1
}

test "the forecast is the strain that the cart then causes" {
  // Four robots hang between footings 150 apart. With the cart on one of the middle two, the joint
  // between those bends by 900 + 60 * 30, and with the pull of 100 kg that's 3100 of 5200.
  set_time_limit(2m)
  tab = open_game()
  lead(tab, 951.0, 505.0, 2s)
  expect tab.count(css(".robot.air")) == 4
  expect reading(tab, ".strain dd") == "21%" and reading(tab, ".forecast dd") == "60%"
  expect becomes_true(8s, () => reading(tab, ".strain dd") == "60%")
  expect 780.0 < place_of(tab, ".cart").x < 850.0
}

test "clamping to the Furnace's girder doesn't add to the strain" {
  set_time_limit(2m)
  tab = open_hall("The Furnace")
  lead(tab, 650.0, 250.0, 2s)
  lead(tab, 500.0, 100.0, 2s)
  expect reading(tab, ".strain dd") == "32%"
  tab.key_down("space")
  wait(300ms)
  expect reading(tab, ".switch small") == "3 holding"
  expect reading(tab, ".strain dd").cut('%').0.to_int() is some(0..=32)
}

// The opacity of the glow, the color of the pin and the style of the bar, for the joint behind a
// robot.
fn look_of_joint(tab: BrowserTab, robot: Int) -> List<Text> {
  joint = ".joint:nth-last-child({20 - robot})"
  [
    tab.attribute(css("{joint} .glow"), "opacity") else "",
    tab.attribute(css("{joint} .pin"), "fill") else "",
    tab.attribute(css(".bar:nth-child({20 - robot}) span"), "style") else "",
  ]
}

const at_its_limit: List<Text> = ["1", "hsl(0 100% 62%)", "height: 100%; --hue: 0;"]
const unloaded: List<Text> = ["0", "#5d6b7a", "height: 0%; --hue: 56;"]

test "with Space held, the joint that would break glows, and the player isn't told to clamp" {
  tab = open_hall("Casting Floor")
  tab.key_down("space")
  tab.key_down("right")
  wait(2400ms)
  expect reading(tab, ".advice")
    == "One more step will break the joint behind robot 7. Back up and curve more, or reach steel."
  expect reading(tab, ".strain dd") == "87%"
  expect look_of_joint(tab, 7) == at_its_limit
  tab.key_up("right")
  wait(200ms)
  expect look_of_joint(tab, 7) == unloaded
}

test "with the clamps off, the joint that would break glows, and the player is offered them" {
  tab = open_game()
  point_at(tab, 1000.0, 470.0)
  tab.pointer_down()
  wait(1s)
  expect reading(tab, ".advice")
    == "One more step will break the joint behind robot 6. Back up and curve more, or clamp."
  expect look_of_joint(tab, 6) == at_its_limit
}

test "a chain that has looped back to the near bank is told which way to face" {
  set_time_limit(2m)
  tab = open_game()
  loop_back(tab)
  expect head_of(tab).x < 740.0 and place_of(tab, ".cart").x == 48.0
  expect reading(tab, ".advice")
    == "The cart can't cross. The head has to be toward the far bank, and the tail toward the near one."
}

// The advice, "With the cart", and whether Skip is offered.
fn outlook(tab: BrowserTab) -> (Text, Text, Bool) {
  (reading(tab, ".advice"), reading(tab, ".forecast dd"), tab.is_enabled("Skip"))
}

// The arch's far foot is clamped to a corner where it couldn't stand, and then lets go.
fn let_go_of_an_arch_under_the_cart() -> BrowserTab {
  tab = open_game()
  tab.key_down("space")
  lead(tab, 790.0, 415.0, 2s)
  lead(tab, 903.0, 534.0, 2s)
  wait_for_advice(tab, crossing_advice)
  expect outlook(tab) == (crossing_advice, "14%", true)
  tab.key_up("space")
  wait(200ms)
  expect outlook(tab) == ("This bridge will tip under the cart. Clamp now!", "Tips", false)
  tab
}

test "a bridge that the cart will tip is called out at once, and the card says that it tipped" {
  set_time_limit(2m)
  tab = let_go_of_an_arch_under_the_cart()
  expect tab.count(css(".forecast.hot")) == 1
  wait(2500ms)
  expect reading(tab, ".verdict h2") == "The bridge tipped over"
  expect reading(tab, ".verdict p")
    == "A bridge needs a firm footing on both banks. Keep the clamps on until the cart is across."
}

test "clamping again saves a bridge that would tip" {
  set_time_limit(2m)
  tab = let_go_of_an_arch_under_the_cart()
  wait(300ms)
  tab.key_down("space")
  wait(200ms)
  expect outlook(tab) == (crossing_advice, "14%", true)
  wait_for_advice(tab, "The cart is across.")
}

test "a bridge that's too weak gets a figure, and the card says that it gave way" {
  set_time_limit(2m)
  tab = open_hall("Boiler Walk")
  tab.key_down("space")
  lead(tab, 1020.0, 505.0, 3s)
  tab.key_up("space")
  wait(200ms)
  warning = "This bridge won't bear the cart. Clamp both ends, or arch higher."
  expect outlook(tab) == (warning, "124%", false)
  expect becomes_true(8s, () => reading(tab, ".verdict h2") == "The bridge gave way")
}

test "a bridge with no room under the slab is called too low, and gets no forecast" {
  set_time_limit(2m)
  tab = open_hall("Pipe Gallery")
  tab.key_down("space")
  for (x, y) in [(780.0, 460.0), (895.0, 540.0), (1010.0, 470.0), (1150.0, 505.0)] {
    lead(tab, x, y, 2s)
  }

  expect outlook(tab) == ("The cart won't fit under there. Back up and keep lower.", "–", false)
}

test "when a joint gives way, the advice names it and says what's left to do" {
  (is_clamping, advice) = each(
    (false, "The joint behind robot 6 gave way! Clamp to any steel you can."),
    (true, "The joint behind robot 7 gave way! Hang on until the chain settles."),
  )

  tab = open_hall("Casting Floor")
  if is_clamping { tab.key_down("space") }
  tab.key_down("right")
  expect becomes_true(5s, () => tab.count(css(".joint.broken")) == 1)
  expect reading(tab, ".advice") == advice
}
