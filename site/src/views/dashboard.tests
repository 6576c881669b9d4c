import test_tabs { becomes_true, css, wait }
import ../helpers { head_of, lead, open_game, open_hall, place_of, point_at, reading }

with test_tabs

test "the gauges and the glow show the load of an overhang" {
  // Four robots are out over the gap, 15, 45, 75 and 105 from the joint behind robot 4. With their
  // pull that's 2560, of a limit of 5200, or 6500 with a clamp.
  tab = open_game()
  lead(tab, 862.0, 505.0, 2s)
  expect tab.texts(css(".robot.air text"))[..4] == ["2", "3", "4", "20"]  // 20 is on the hump.
  expect reading(tab, ".strain dd") == "50%" and reading(tab, ".bracing dd") == "×1.0"
  expect reading(tab, ".forecast dd") == "–"
  expect tab.attribute(css(".bar:nth-child(16) span"), "style")?.contains("height: 50%") == true
  expect tab.count(css(".bar .warm")) == 1
  expect tab.count(css(`.glow:not([opacity="0"])`)) == 1
  glowing = place_of(tab, `.joint:has(.glow:not([opacity="0"]))`)
  expect glowing.x.is_near(head_of(tab).x - 105.0, 1.0)

  // Robots 5 to 9 are on the plate, the last of them by its very corner.
  tab.key_down("space")
  wait(300ms)
  expect reading(tab, ".strain dd") == "40%" and reading(tab, ".switch small") == "5 holding"
}

test "the page warns of the joint that will break, and that's the one that does" {
  tab = open_game()
  tab.key_down("right")
  tab.key_down("up")
  wait(1200ms)
  warning = reading(tab, ".advice")
  (_, some(rest)) = warning.cut_text("will break the joint behind robot ") else panic("{warning}")
  ringed = place_of(tab, ".warning")
  expect becomes_true(1s, () => tab.count(css(".joint.broken")) == 1)
  expect place_of(tab, ".joint.broken").distance_to(ringed) < 12.0
  expect reading(tab, ".advice").starts_with("The joint behind robot {rest.cut('.').0} gave way!")
  expect tab.count(css(".joint.broken")) == 1 and tab.count(css(".bar.broken")) == 1
}

test "the clamp switch stays on until it's pressed again, by pointer or by keyboard" {
  tab = open_game()
  tab.click("Clamp")
  wait(300ms)
  expect tab.attribute("Clamp", "aria-pressed") == "true" and tab.count(css(".clamp")) == 2
  tab.press_in("Clamp", "enter")
  wait(300ms)
  expect tab.attribute("Clamp", "aria-pressed") == "false" and tab.count(css(".clamp")) == 0
}

test "a right click on the clamp switch doesn't drop the clamps" {
  tab = open_game()
  tab.click("Clamp")
  tab.right_click("Clamp")
  expect tab.attribute("Clamp", "aria-pressed") == "true"
}

test "holding Space doesn't also press the button that has the focus" {
  tab = open_game()
  tab.focus("Clamp")
  tab.key_down("space")
  wait(300ms)
  tab.key_up("space")
  wait(300ms)
  expect tab.attribute("Clamp", "aria-pressed") == "false"
}

test "the forecast is the strain that the cart then causes" {
  // Four robots hang between footings 150 apart. With the cart on one of the middle two, the joint
  // between those bends by 900 + 60 * 30, and with the pull of 100 kg that's 3100 of 5200.
  set_time_limit(2m)
  tab = open_game()
  lead(tab, 951.0, 505.0, 2s)
  expect tab.count(css(".robot.air")) == 4
  expect reading(tab, ".strain dd") == "21%" and reading(tab, ".forecast dd") == "60%"
  expect becomes_true(8s, () => reading(tab, ".strain dd") == "60%")
  expect 780.0 < place_of(tab, ".cart").x < 850.0
}

test "clamping to the Furnace's girder doesn't add to the strain" {
  set_time_limit(2m)
  tab = open_hall("The Furnace")
  lead(tab, 650.0, 250.0, 2s)
  lead(tab, 500.0, 100.0, 2s)
  expect reading(tab, ".strain dd") == "32%"
  tab.key_down("space")
  wait(300ms)
  expect reading(tab, ".switch small") == "3 holding"
  expect reading(tab, ".strain dd").cut('%').0.to_int() is some(0..=32)
}

test "a player who's holding Space isn't told to clamp" {
  tab = open_hall("Casting Floor")
  tab.key_down("space")
  tab.key_down("right")
  wait(2400ms)
  expect reading(tab, ".advice")
    == "One more step will break the joint behind robot 7. Back up and curve more, or reach steel."
}

test "a player whose clamps are off is offered them" {
  tab = open_game()
  point_at(tab, 1000.0, 470.0)
  tab.pointer_down()
  wait(1s)
  expect reading(tab, ".advice")
    == "One more step will break the joint behind robot 6. Back up and curve more, or clamp."
}
