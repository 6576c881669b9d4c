import test_tabs { css, wait }
import ../helpers/page { head_of, open_game, place_of, reading }

with test_tabs

test "only hall 1 says where to drag from, and only until the head has moved" {
  tab = open_game()
  expect reading(tab, ".invitation") == "Drag from here →"
  expect place_of(tab, ".invitation") == head_of(tab)
  tab.key_down("right")
  wait(300ms)
  tab.key_up("right")
  expect tab.count(css(".invitation")) == 0
  tab.press("r")
  expect reading(tab, ".invitation") == "Drag from here →"
  tab.click("Boiler Walk, 0 of 3 marks")
  expect tab.count(css(".invitation")) == 0
}

test "the route that's shown is the hall's own, and goes with the hall" {
  tab = open_game()
  expect tab.count(css(".route")) == 0
  tab.press("h")
  expect tab.attribute(css(".route"), "points") == "660.0,505.0 1000.0,505.0"
  tab.click("Restart")
  expect tab.count(css(".route")) == 1
  tab.click("Boiler Walk, 0 of 3 marks")
  expect tab.count(css(".route")) == 0
  tab.click("Casting Floor, 0 of 3 marks")
  expect tab.count(css(".route")) == 1
}
