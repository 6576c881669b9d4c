// Leading the head and clamping, by pointer, touch and keys.
import test_tabs { BrowserTab, css, role, wait }
import ./helpers/page { head_of, lead, open_game, open_hall, point_at, reading }

with test_tabs

test "the head follows the pointer only while it's pressed" {
  tab = open_game()
  point_at(tab, 720.0, 505.0)
  wait(1s)
  expect head_of(tab).x == 645.0
  lead(tab, 720.0, 505.0, 1s)
  expect head_of(tab).x.is_near(720.0, 12.0)
  point_at(tab, 400.0, 505.0)
  wait(1s)
  expect head_of(tab).x.is_near(720.0, 12.0)
}

test "the chain crawls along an arch that's drawn in one quick sweep" {
  set_time_limit(2m)
  tab = open_game()
  tab.click("Casting Floor, 0 of 3 marks")
  tab.key_down("space")
  point_at(tab, 650.0, 505.0)
  tab.pointer_down()
  for (x, y) in [(700.0, 470.0), (770.0, 410.0), (850.0, 390.0), (930.0, 420.0), (1030.0, 510.0)] {
    point_at(tab, x, y)
  }

  wait(3500ms)
  expect reading(tab, ".advice") == "That's a bridge! Hold still for the cart."
  tab.pointer_up()
  tab.key_up("space")
  wait(200ms)
  expect reading(tab, ".switch small") == "Hold Space, or tap"
}

test "a touch that's interrupted stops leading" {
  tab = open_game()
  tab.finger_down(role(:img, "The hall"), 1000.0, 505.0)
  wait(300ms)
  expect tab.count(css(".leash")) == 1
  tab.cancel_touch()
  stopped_at = head_of(tab)
  wait(500ms)
  expect stopped_at.x > 660.0 and head_of(tab) == stopped_at and tab.count(css(".leash")) == 0
}

test "a second finger doesn't take the lead from the first" {
  tab = open_game()
  tab.finger_down(role(:img, "The hall"), 730.0, 505.0)
  tab.finger_down(role(:img, "The hall"), 300.0, 505.0, finger: 2)
  tab.finger_up(finger: 2)
  wait(1s)
  expect head_of(tab).x.is_near(730.0, 12.0)
}

test "a restart in the middle of a drag doesn't carry the drag over" {
  tab = open_game()
  point_at(tab, 800.0, 505.0)
  tab.pointer_down()
  wait(300ms)
  tab.press("r")
  wait(500ms)
  expect head_of(tab).x == 645.0
}

test "the arrow keys lead the head, and back it up" {
  tab = open_game()
  tab.key_down("right")
  wait(500ms)
  tab.key_up("right")
  expect head_of(tab).x > 720.0
  tab.key_down("left")
  wait(700ms)
  tab.key_up("left")
  expect head_of(tab).x < 645.0
}

test "holding Space clamps the robots that are on steel, and no others" {
  // The plate starts at 620, so only the head at 645 and the robot at 615 can reach it.
  tab = open_game()
  tab.key_down("space")
  wait(300ms)
  expect tab.count(css(".clamp")) == 2 and tab.texts(css(".robot.clamped text")) == ["2"]
  tab.key_up("space")
  wait(300ms)
  expect tab.count(css(".clamp")) == 0
}

// Whether Clamp is on, and what it reads.
fn clamp_switch(tab: BrowserTab) -> (Bool, Text) {
  (tab.attribute("Clamp", "aria-pressed") == "true", reading(tab, ".switch small"))
}

test "with no steel in reach, Clamp is on and says so, and no clamp is drawn" {
  tab = open_hall("Crane Hall")
  tab.key_down("space")
  wait(300ms)
  expect clamp_switch(tab) == (true, "No steel in reach") and tab.count(css(".clamp")) == 0
  tab.key_up("space")
  wait(300ms)
  expect clamp_switch(tab) == (false, "Hold Space, or tap")
}

test "the clamp switch stays on until it's pressed again, by pointer or by keyboard" {
  tab = open_game()
  tab.click("Clamp")
  wait(300ms)
  expect tab.attribute("Clamp", "aria-pressed") == "true" and tab.count(css(".clamp")) == 2
  tab.press_in("Clamp", "enter")
  wait(300ms)
  expect tab.attribute("Clamp", "aria-pressed") == "false" and tab.count(css(".clamp")) == 0
}

test "a right click on the clamp switch doesn't drop the clamps" {
  tab = open_game()
  tab.click("Clamp")
  tab.right_click("Clamp")
  expect tab.attribute("Clamp", "aria-pressed") == "true"
}

test "holding Space doesn't also press the button that has the focus" {
  tab = open_game()
  tab.focus("Clamp")
  tab.key_down("space")
  wait(300ms)
  tab.key_up("space")
  wait(300ms)
  expect tab.attribute("Clamp", "aria-pressed") == "false"
}

test "a restart leaves the clamps on while Space is held, but turns off the switch" {
  tab = open_game()
  tab.key_down("space")
  tab.press("r")
  wait(300ms)
  expect clamp_switch(tab) == (true, "2 holding")
  tab.key_up("space")
  tab.click("Clamp")
  wait(300ms)
  expect clamp_switch(tab) == (true, "2 holding")
  tab.press("r")
  wait(300ms)
  expect clamp_switch(tab) == (false, "Hold Space, or tap")
}

test "leaving the window stops the chain, and leaves the clamps as they were" {
  is_held = each(true, false)
  tab = open_game()
  if is_held { tab.key_down("space") }
  tab.key_down("right")
  wait(200ms)
  tab.hide()
  left_at = head_of(tab)
  tab.show()
  wait(500ms)
  expect left_at.x > 645.0 and head_of(tab) == left_at
  expect (tab.count(css(".clamp")) > 0) == is_held
}

test "Shift doesn't clamp, whether it's held or used to ask for the help" {
  tab = open_game()
  tab.key_down("shift")
  tab.press("h")
  wait(300ms)
  expect tab.count(css(".route")) == 1 and tab.count(css(".clamp")) == 0
  tab.press("?")
  expect reading(tab, "dialog").contains("Hold Space, or tap Clamp, and")
  tab.key_up("shift")
  tab.click("Back to the factory")
  wait(300ms)
  expect tab.attribute("Clamp", "aria-pressed") == "false" and tab.count(css(".clamp")) == 0
}

test "Shift+Tab leaves the clamp switch on" {
  tab = open_game()
  tab.click("Clamp")
  tab.key_down("shift")
  tab.press("tab")
  tab.key_up("shift")
  wait(300ms)
  expect tab.attribute("Clamp", "aria-pressed") == "true" and tab.count(css(".clamp")) == 2
}

test "with Control held, the arrow keys don't lead and Space doesn't clamp" {
  tab = open_game()
  for held in ["ctrl", "right", "space"] { tab.key_down(held) }
  wait(500ms)
  expect head_of(tab) == xy(645.0, 505.0)
  expect clamp_switch(tab) == (false, "Hold Space, or tap") and tab.count(css(".clamp")) == 0
  for held in ["ctrl", "right", "space"] { tab.key_up(held) }
  tab.key_down("right")
  wait(500ms)
  expect head_of(tab).x > 720.0
}
