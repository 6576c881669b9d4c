// Earning marks on the page, saving them, and opening what was saved.
import json
import test_tabs { css, wait }
import ./factory { halls }
import ./helpers/mill {
  leave_the_mill, lose_the_last_bridge, reach_the_first_lamp, reach_the_second_lamp, standing,
}
import ./helpers/page {
  bridge_the_first_hall, lead, open_game, place_of, point_at, reading, wait_for_advice,
}

with test_tabs

test "a crossing earns marks, which are saved, and leads to the next hall" {
  set_time_limit(2m)
  tab = open_game()
  bridge_the_first_hall(tab)
  expect tab.count(css(".door.open")) == 0
  wait_for_advice(tab, "The cart is across.")
  expect place_of(tab, ".cart").x > 980.0 and tab.count(css(".door.open")) == 1
  lead(tab, 1580.0, 505.0, 3s)
  expect reading(tab, ".verdict h2") == "Loading Bay crossed"
  expect tab.texts(css(".verdict .earned")) == ["Cart delivered", "No joint gave way"]

  // The worst was five robots held straight out, which is 3950 of 5200.
  summary = "The joints held up to 76% of their limit. You have 2 of 30 marks."
  expect reading(tab, ".verdict p") == summary

  tab.press("enter")
  expect reading(tab, "hgroup p") == "Hall 2 · Boiler Walk" and tab.count(css(".verdict")) == 0
  tab.reload()
  expect reading(tab, "hgroup p") == "Hall 2 · Boiler Walk"
  expect tab.is_visible("Loading Bay, 2 of 3 marks") and tab.count(css(".pips .earned")) == 2
}

test "saved progress that can't be read is no obstacle" {
  tab = open_game()
  tab.store(:local, "progress", "nonsense")
  tab.reload()
  tab.click("The Furnace, 0 of 3 marks")
  expect reading(tab, "hgroup p") == "Hall 7 · The Furnace"
    and reading(tab, ".cart text") == "320 kg"
}

test "the Furnace leads on to the long halls" {
  set_time_limit(3m)
  tab = open_game()
  var progress = Progress {}
  for hall in halls[..6] { progress.record(hall.name, Marks { is_crossed: true }) }
  tab.store(:local, "progress", json.encode(progress))
  tab.reload()
  tab.key_down("space")
  point_at(tab, 650.0, 525.0)
  tab.pointer_down()
  for point in halls[6].chasms[0].route { point_at(tab, point.x, point.y) }
  wait(4s)
  tab.pointer_up()
  wait_for_advice(tab, "The cart is across.")
  lead(tab, 1580.0, 525.0, 5s)
  expect reading(tab, ".verdict h2") == "The Furnace crossed"
  expect reading(tab, ".verdict p").ends_with("You have 8 of 30 marks.")

  // Space is still down from the crossing, and letting it go mustn't press the card's button.
  tab.key_repeat("space")
  tab.key_up("space")
  tab.click("Next hall")
  expect reading(tab, "hgroup p") == "Hall 8 · Rolling Mill · Chasm 1 of 3"
}

test "a player with every mark of halls 1 to 7 opens at hall 8, and can start it over cleanly" {
  set_time_limit(5m)
  tab = open_game()
  earned = `{"is_crossed":true,"is_unbroken":true,"has_cell":true}`
  saved = halls[..7].map(hall => "\"{hall.name}\":{earned}").join(",")
  tab.store(:local, "progress", "\{\"halls\":\{{saved}}}")
  tab.reload()
  expect reading(tab, "hgroup p").starts_with("Hall 8") and tab.count(css(".pips .earned")) == 21

  reach_the_first_lamp(tab)
  reach_the_second_lamp(tab)
  lose_the_last_bridge(tab)
  tab.click("Start the hall over")
  expect standing(tab) == (645.0, "100 kg", 0, 2)

  reach_the_first_lamp(tab)
  reach_the_second_lamp(tab)
  tab.press("r")
  leave_the_mill(tab)
  expect tab.texts(css(".verdict .earned")) == ["Cart delivered", "No joint gave way"]
  expect reading(tab, ".verdict h2") == "Rolling Mill crossed"
  expect reading(tab, ".verdict p").ends_with("You have 23 of 30 marks.")
}
