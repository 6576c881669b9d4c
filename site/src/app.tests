import test_tabs { css, wait }
import ./helpers { head_of, lead, open_game, point_at }

with test_tabs

test "the head and nineteen numbered robots are drawn in order" {
  tab = open_game()
  expect tab.count(css(".robot")) == 20
  expect tab.texts(css(".robot text")) == List.filled_by(19, i => "{i + 2}")
}

test "the head follows the pointer only while it's pressed" {
  tab = open_game()
  point_at(tab, 720.0, 505.0)
  wait(1s)
  expect head_of(tab).x == 645.0
  lead(tab, 720.0, 505.0, 1s)
  expect head_of(tab).x.is_near(720.0, 12.0)
  point_at(tab, 400.0, 505.0)
  wait(1s)
  expect head_of(tab).x.is_near(720.0, 12.0)
}

test "the arrow keys lead the head, and back it up" {
  tab = open_game()
  tab.key_down("right")
  wait(500ms)
  tab.key_up("right")
  expect head_of(tab).x > 720.0
  tab.key_down("left")
  wait(700ms)
  tab.key_up("left")
  expect head_of(tab).x < 645.0
}

test "holding Space clamps the robots that are on steel, and no others" {
  // The plate starts at 620, so only the head at 645 and the robot at 615 can reach it.
  tab = open_game()
  tab.key_down("space")
  wait(300ms)
  expect tab.count(css(".clamp")) == 2 and tab.texts(css(".robot.clamped text")) == ["2"]
  tab.key_up("space")
  wait(300ms)
  expect tab.count(css(".clamp")) == 0
}
