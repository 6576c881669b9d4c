// Going back to a checkpoint and starting a hall over, on the page.
import json
import test_tabs { css }
import ./helpers/mill {
  cross_by, leave_the_mill, lose_the_last_bridge, reach_the_first_lamp, reach_the_second_lamp,
  standing,
}
import ./helpers/page { head_of, open_game, open_hall, place_of, reading }
import ./progress { Marks }
import ./vector { xy }

with test_tabs

test "before a lamp is lit, R goes back to the start, and after that only choosing the hall does" {
  set_time_limit(3m)
  tab = open_hall("Rolling Mill")
  cross_by(tab, 0, 30.0, 48.0)
  expect reading(tab, ".cart text") == "200 kg" and tab.count(css(".depot.lit")) == 0
  tab.press("r")
  expect standing(tab) == (645.0, "100 kg", 0, 2)
  reach_the_first_lamp(tab)
  tab.click("Restart")
  expect standing(tab) == (1685.0, "200 kg", 1, 1)
  tab.click("Rolling Mill, 0 of 3 marks")
  expect standing(tab) == (645.0, "100 kg", 0, 2)
}

test "a bridge that bore the empty cart fails under two crates, and trying again remembers it" {
  set_time_limit(5m)
  tab = open_hall("Rolling Mill")
  reach_the_first_lamp(tab)
  reach_the_second_lamp(tab)
  lose_the_last_bridge(tab)
  tab.click("Try again")
  expect head_of(tab) == xy(2795.0, 505.0) and tab.attribute("Clamp", "aria-pressed") == "false"
  for _ in 0..3 { tab.press("r") }
  expect standing(tab) == (2795.0, "300 kg", 2, 0) and place_of(tab, ".cart").x == 2490.0

  leave_the_mill(tab)
  expect tab.texts(css(".verdict li")) == ["Cart delivered", "A joint gave way", "Cell left behind"]
  tab.click("Cross it again")
  expect standing(tab) == (645.0, "100 kg", 0, 2)
}

test "a reload forgets the checkpoints" {
  set_time_limit(3m)
  tab = open_game()

  // With the short halls crossed, the page opens at the Rolling Mill without its being chosen.
  var earned = Progress {}
  for hall in halls[..7] { earned.record(hall.name, Marks { is_crossed: true }) }
  tab.store(:local, "progress", json.encode(earned))
  tab.reload()
  reach_the_first_lamp(tab)
  tab.reload()
  expect standing(tab) == (645.0, "100 kg", 0, 2)
}
