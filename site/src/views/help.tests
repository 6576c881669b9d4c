import test_tabs { BrowserTab, css }
import ../helpers/page { is_inside, open_game, open_in_window, window_box, windows }

with test_tabs

// Whether something is in the part of the help that shows, and clear of its button.
fn is_readable(tab: BrowserTab, selector: Str) -> Bool {
  box = tab.bounding_box(css("dialog {selector}"))
  is_inside(box, tab.bounding_box(css("dialog")))
    and not box.overlaps(tab.bounding_box(css("dialog footer")))
}

fn is_at_its_title(tab: BrowserTab) -> Bool {
  is_readable(tab, "h2") and is_readable(tab, "li:first-child strong")
}

test "the help opens at its title every time, scrolls to its end, and closes" {
  set_time_limit(2m)
  (width, height) = each((390, 664), (844, 390), (1366, 650))
  tab = open_in_window(width, height, false)
  tab.click("How to play")
  expect is_at_its_title(tab)
  tab.scroll_by(css("dialog"), 0.0, 3000.0)
  expect not is_readable(tab, "h2") and is_readable(tab, ":has(+ footer) > :last-child")
  tab.click("Back to the factory")
  expect tab.count(css("dialog")) == 0
  tab.press("?")
  expect is_at_its_title(tab)
  tab.press("escape")
  expect tab.count(css("dialog")) == 0
}

test "in every window, the help opens with both its title and the button that Enter presses in view" {
  set_time_limit(5m)
  tab = open_game()
  for (width, height) in windows() {
    tab.resize(width, height)
    tab.press("?")
    help = tab.bounding_box(css("dialog"))
    expect is_inside(help, window_box(width, height)) and is_at_its_title(tab)
    expect is_inside(tab.bounding_box("Back to the factory"), help)
    tab.press("enter")
    expect tab.count(css("dialog")) == 0
  }
}
