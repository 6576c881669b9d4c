// The shortcuts, and presses anywhere on the page.
import test_tabs { BrowserTab, css, role, wait }
import ./helpers/page { head_of, lead, open_game }

with test_tabs

// What each shortcut changes: the head's place, the route, the sound and the help.
fn shortcut_effects(tab: BrowserTab) -> List<Bool> {
  [
    head_of(tab).x == 645.0,
    tab.count(css(".route")) == 1,
    tab.is_visible("Unmute"),
    tab.is_visible("Back to the factory"),
  ]
}

const shortcut_keys = ["r", "h", "m", "?"]

test "each shortcut does its own job, with Space or Shift held down" {
  set_time_limit(2m)
  (held_key, shortcut) = (each("space", "shift"), shortcut_keys[each(0..4)])
  tab = open_game()
  lead(tab, 720.0, 505.0, 300ms)
  tab.key_down(held_key)
  tab.press(shortcut)
  expect shortcut_effects(tab) == shortcut_keys.map(other => other == shortcut)
}

test "a key that repeats does no more than it did when it was pressed" {
  set_time_limit(2m)
  tab = open_game()
  tab.focus("How to play")
  for pressed in shortcut_keys[..3] + ["space", "enter"] {
    tab.key_down(pressed)
    effects = shortcut_effects(tab)
    tab.key_repeat(pressed)
    tab.key_up(pressed)
    expect (pressed, shortcut_effects(tab)) == (pressed, effects)
  }
}

test "a right click on any control, or on the hall, changes nothing" {
  set_time_limit(2m)
  tab = open_game()
  before = tab.screen()
  for target in ["Boiler Walk, 0 of 3 marks", "Show a way", "Mute", "How to play", "Clamp"] {
    tab.right_click(target)
    expect tab.screen() == before
  }

  tab.right_click(role(:img, "The hall"))
  wait(300ms)
  expect head_of(tab).x == 645.0 and tab.screen() == before
}

test "random presses don't break the page" {
  set_time_limit(2m)
  tab = open_game()
  tab.run_random_steps(30)
  expect tab.count(css(".robot")) == 20
}
