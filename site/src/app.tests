// The page as a whole: a first game, the shortcuts, and presses anywhere on it.
import test_tabs { BrowserTab, css, role, wait }
import ./helpers/page {
  across_advice, crossing_advice, head_of, lead, open_game, reading, wait_for_advice,
}

with test_tabs

test "hall 1 is won as README.md's example says" {
  set_time_limit(2m)
  tab = open_game()
  expect reading(tab, "hgroup p") == "Hall 1 · Loading Bay"
  expect reading(tab, ".advice")
    == "Press and drag to lead the head across the gap, and make a bridge for the cart."

  tab.key_down("right")
  wait_for_advice(tab, "That's a bridge! Hold still for the cart.")
  wait_for_advice(tab, "The tail won't leave without the cart. Let go, and keep still.")
  tab.key_up("right")
  wait_for_advice(tab, crossing_advice)
  wait_for_advice(tab, across_advice)
  tab.key_down("right")
  wait(3s)
  expect reading(tab, ".verdict h2") == "Loading Bay crossed"
  expect tab.texts(css(".verdict li"))
    == ["Cart delivered", "No joint gave way", "Cell left behind"]
  expect reading(tab, ".verdict p")
    == "The joints held up to 68% of their limit. You have 2 of 30 marks."
}

// What each shortcut changes: the head's place, the route, the sound and the help.
fn shortcut_effects(tab: BrowserTab) -> List<Bool> {
  [
    head_of(tab).x == 645.0,
    tab.count(css(".route")) == 1,
    tab.is_visible("Unmute"),
    tab.is_visible("Back to the factory"),
  ]
}

const shortcut_keys = ["r", "h", "m", "?"]

test "each shortcut does its own job, with Space or Shift held down" {
  set_time_limit(2m)
  (held_key, shortcut) = (each("space", "shift"), shortcut_keys[each(0..4)])
  tab = open_game()
  lead(tab, 720.0, 505.0, 300ms)
  tab.key_down(held_key)
  tab.press(shortcut)
  expect shortcut_effects(tab) == shortcut_keys.map(other => other == shortcut)
}

test "a key that repeats does no more than it did when it was pressed" {
  set_time_limit(2m)
  tab = open_game()
  tab.focus("How to play")
  for pressed in shortcut_keys[..3] + ["space", "enter"] {
    tab.key_down(pressed)
    effects = shortcut_effects(tab)
    tab.key_repeat(pressed)
    tab.key_up(pressed)
    expect (pressed, shortcut_effects(tab)) == (pressed, effects)
  }
}

test "a right click on any control, or on the hall, changes nothing" {
  set_time_limit(2m)
  tab = open_game()
  before = tab.screen()
  for target in ["Boiler Walk, 0 of 3 marks", "Show a way", "Mute", "How to play", "Clamp"] {
    tab.right_click(target)
    expect tab.screen() == before
  }

  tab.right_click(role(:img, "The hall"))
  wait(300ms)
  expect head_of(tab).x == 645.0 and tab.screen() == before
}

test "random presses don't break the page" {
  set_time_limit(2m)
  tab = open_game()
  tab.run_random_steps(30)
  expect tab.count(css(".robot")) == 20
}
