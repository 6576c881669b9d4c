import test_tabs { BrowserTab, css, wait }
import ../helpers/page { head_of, is_inside, open_game, open_in_window, window_box, windows }

with test_tabs

// Whether something is in the part of the help that shows, and clear of its button.
fn is_readable(tab: BrowserTab, selector: Str) -> Bool {
  box = tab.bounding_box(css("dialog {selector}"))
  is_inside(box, tab.bounding_box(css("dialog")))
    and not box.overlaps(tab.bounding_box(css("dialog footer")))
}

fn is_at_its_title(tab: BrowserTab) -> Bool {
  is_readable(tab, "h2") and is_readable(tab, "li:first-child strong")
}

test "the help opens at its title every time, scrolls to its end, and closes" {
  set_time_limit(2m)
  (width, height) = each((390, 664), (844, 390), (1366, 650))
  tab = open_in_window(width, height, false)
  tab.click("How to play")
  expect is_at_its_title(tab)
  tab.scroll_by(css("dialog"), 0.0, 3000.0)
  expect not is_readable(tab, "h2") and is_readable(tab, ":has(+ footer) > :last-child")
  tab.click("Back to the factory")
  expect tab.count(css("dialog")) == 0
  tab.press("?")
  expect is_at_its_title(tab)
  tab.press("escape")
  expect tab.count(css("dialog")) == 0
}

test "in every window, the help opens with both its title and the button that Enter presses in view" {
  set_time_limit(5m)
  tab = open_game()
  for (width, height) in windows() {
    tab.resize(width, height)
    tab.press("?")
    help = tab.bounding_box(css("dialog"))
    expect is_inside(help, window_box(width, height)) and is_at_its_title(tab)
    expect is_inside(tab.bounding_box("Back to the factory"), help)
    tab.press("enter")
    expect tab.count(css("dialog")) == 0
  }
}

test "the help explains depots and checkpoints, and can be closed on a phone" {
  tab = open_game()
  tab.resize(375, 667)
  tab.click("How to play")
  expect tab.texts(css("dialog li strong"))[4..] == ["Depots.", "Checkpoints."]
  tab.click("Back to the factory")
  expect tab.count(css("dialog")) == 0
}

test "the help pauses the game, and the clamps stay on until Space is next let go" {
  tab = open_game()
  tab.key_down("space")
  tab.key_down("right")
  wait(300ms)
  tab.click("How to play")
  paused_at = head_of(tab)
  tab.key_up("space")
  tab.key_up("right")
  wait(1s)
  tab.click("Back to the factory")
  wait(500ms)
  expect head_of(tab) == paused_at and tab.count(css(".clamp")) > 0
  tab.press("space")
  wait(300ms)
  expect tab.count(css(".clamp")) == 0
}

test "letting go of Space doesn't close the help that was opened while it was held" {
  tab = open_game()
  tab.key_down("space")
  tab.click("How to play")
  tab.key_repeat("space")
  tab.key_up("space")
  expect tab.is_visible("Back to the factory")
  tab.press("space")
  expect not tab.is_visible("Back to the factory")
}
