// The cell: when it goes from the hall, and when it's back.
import test_tabs { BrowserTab, becomes_true, css }
import ../factory { halls, leap }
import ../helpers/mill { leave_the_mill, reach_the_first_lamp, reach_the_second_lamp }
import ../helpers/page { draw, head_of, lead, open_game, open_hall, place_of, walk_to }
import ../vector { xy }

with test_tabs

test "the cell goes when the head reaches it, and is back after a restart" {
  set_time_limit(2m)
  tab = open_game()
  lead(tab, 1130.0, 505.0, 2500ms)
  expect tab.count(css(".cell")) == 1
  lead(tab, 1190.0, 360.0, 1s)
  expect tab.count(css(".cell")) == 0
  tab.click("Restart")
  expect tab.count(css(".cell")) == 1
}

fn fetch_the_mills_cell(tab: BrowserTab) {
  draw(tab, leap(xy(1750.0, 505.0), xy(2120.0, 505.0), 180.0)[..8])
  expect becomes_true(5s, () => tab.count(css(".cell")) == 0)
  tab.pointer_up()
}

test "the cell goes back with the chain, unless a lamp has lit since it was fetched" {
  set_time_limit(5m)
  tab = open_hall("Rolling Mill")
  reach_the_first_lamp(tab)
  fetch_the_mills_cell(tab)
  tab.press("r")
  expect place_of(tab, ".cell") == halls[7].cell

  fetch_the_mills_cell(tab)
  tab.key_down("left")
  expect becomes_true(5s, () => head_of(tab).x < 1685.0)
  tab.key_up("left")
  walk_to(tab, 1685.0, 505.0)
  reach_the_second_lamp(tab)
  tab.press("r")
  expect tab.count(css(".cell")) == 0
  leave_the_mill(tab)
  expect tab.is_visible("Rolling Mill, 3 of 3 marks")
}
