import test_tabs { BrowserTab, css, wait }
import ./helpers/page { head_of, open_game, open_hall, reading }

with test_tabs

// Whether Clamp is on, and what it reads.
fn clamp_switch(tab: BrowserTab) -> (Bool, Text) {
  (tab.attribute("Clamp", "aria-pressed") == "true", reading(tab, ".switch small"))
}

test "with Control held, the arrow keys don't lead and Space doesn't clamp" {
  tab = open_game()
  for held in ["ctrl", "right", "space"] { tab.key_down(held) }
  wait(500ms)
  expect head_of(tab) == xy(645.0, 505.0)
  expect clamp_switch(tab) == (false, "Hold Space, or tap") and tab.count(css(".clamp")) == 0
  for held in ["ctrl", "right", "space"] { tab.key_up(held) }
  tab.key_down("right")
  wait(500ms)
  expect head_of(tab).x > 720.0
}

test "a restart leaves the clamps on while Space is held, but turns off the switch" {
  tab = open_game()
  tab.key_down("space")
  tab.press("r")
  wait(300ms)
  expect clamp_switch(tab) == (true, "2 holding")
  tab.key_up("space")
  tab.click("Clamp")
  wait(300ms)
  expect clamp_switch(tab) == (true, "2 holding")
  tab.press("r")
  wait(300ms)
  expect clamp_switch(tab) == (false, "Hold Space, or tap")
}

test "with no steel in reach, Clamp is on and says so, and no clamp is drawn" {
  tab = open_hall("Crane Hall")
  tab.key_down("space")
  wait(300ms)
  expect clamp_switch(tab) == (true, "No steel in reach") and tab.count(css(".clamp")) == 0
  tab.key_up("space")
  wait(300ms)
  expect clamp_switch(tab) == (false, "Hold Space, or tap")
}
