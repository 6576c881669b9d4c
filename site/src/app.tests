import test_tabs { BrowserTab, css, role, wait }
import ./factory { halls }
import ./helpers/page {
  head_of, is_inside, lead, loop_back, open_game, open_in_window, point_at, reading, view_of,
  window_box, windows,
}

with test_tabs

test "the head and nineteen numbered robots are drawn in order" {
  tab = open_game()
  expect tab.count(css(".robot")) == 20
  expect tab.texts(css(".robot text")) == List.filled_by(19, i => "{i + 2}")
}

test "the head follows the pointer only while it's pressed" {
  tab = open_game()
  point_at(tab, 720.0, 505.0)
  wait(1s)
  expect head_of(tab).x == 645.0
  lead(tab, 720.0, 505.0, 1s)
  expect head_of(tab).x.is_near(720.0, 12.0)
  point_at(tab, 400.0, 505.0)
  wait(1s)
  expect head_of(tab).x.is_near(720.0, 12.0)
}

test "the arrow keys lead the head, and back it up" {
  tab = open_game()
  tab.key_down("right")
  wait(500ms)
  tab.key_up("right")
  expect head_of(tab).x > 720.0
  tab.key_down("left")
  wait(700ms)
  tab.key_up("left")
  expect head_of(tab).x < 645.0
}

test "holding Space clamps the robots that are on steel, and no others" {
  // The plate starts at 620, so only the head at 645 and the robot at 615 can reach it.
  tab = open_game()
  tab.key_down("space")
  wait(300ms)
  expect tab.count(css(".clamp")) == 2 and tab.texts(css(".robot.clamped text")) == ["2"]
  tab.key_up("space")
  wait(300ms)
  expect tab.count(css(".clamp")) == 0
}

test "the route that's shown is the hall's own, and goes with the hall" {
  tab = open_game()
  expect tab.count(css(".route")) == 0
  tab.press("h")
  expect tab.attribute(css(".route"), "points") == "660.0,505.0 1000.0,505.0"
  tab.click("Restart")
  expect tab.count(css(".route")) == 1
  tab.click("Boiler Walk, 0 of 3 marks")
  expect tab.count(css(".route")) == 0
  tab.click("Casting Floor, 0 of 3 marks")
  expect tab.count(css(".route")) == 1
}

test "the help pauses the game, and the clamps stay on until Space is next let go" {
  tab = open_game()
  tab.key_down("space")
  tab.key_down("right")
  wait(300ms)
  tab.click("How to play")
  paused_at = head_of(tab)
  tab.key_up("space")
  tab.key_up("right")
  wait(1s)
  tab.click("Back to the factory")
  wait(500ms)
  expect head_of(tab) == paused_at and tab.count(css(".clamp")) > 0
  tab.press("space")
  wait(300ms)
  expect tab.count(css(".clamp")) == 0
}

test "leaving the window stops the chain, and leaves the clamps as they were" {
  is_clamping = each(true, false)
  tab = open_game()
  if is_clamping { tab.key_down("space") }
  tab.key_down("right")
  wait(200ms)
  tab.hide()
  left_at = head_of(tab)
  tab.show()
  wait(500ms)
  expect left_at.x > 645.0 and head_of(tab) == left_at
  expect (tab.count(css(".clamp")) > 0) == is_clamping
}

test "a touch that's interrupted stops leading" {
  tab = open_game()
  tab.finger_down(role(:img, "The hall"), 1000.0, 505.0)
  wait(300ms)
  expect tab.count(css(".leash")) == 1
  tab.cancel_touch()
  stopped_at = head_of(tab)
  wait(500ms)
  expect stopped_at.x > 660.0 and head_of(tab) == stopped_at and tab.count(css(".leash")) == 0
}

test "a second finger doesn't take the lead from the first" {
  tab = open_game()
  tab.finger_down(role(:img, "The hall"), 730.0, 505.0)
  tab.finger_down(role(:img, "The hall"), 300.0, 505.0, finger: 2)
  tab.finger_up(finger: 2)
  wait(1s)
  expect head_of(tab).x.is_near(730.0, 12.0)
}

test "on a phone, either way up, the page fits and the head stays in view" {
  set_time_limit(2m)
  (across, down) = each((390, 800), (375, 667), (844, 390))
  tab = open_game()
  tab.resize(across, down)
  tab.key_down("right")
  wait(2s)
  head = tab.bounding_box(css(".skull"))
  switch = tab.bounding_box("Clamp")
  expect not tab.overflows_horizontally(css("html"))
  expect 0.0 < head.x < F64(across) and switch.y + switch.height <= F64(down)
}

test "the chain crawls along an arch that's drawn in one quick sweep" {
  set_time_limit(2m)
  tab = open_game()
  tab.click("Casting Floor, 0 of 3 marks")
  tab.key_down("space")
  point_at(tab, 650.0, 505.0)
  tab.pointer_down()
  for (x, y) in [(700.0, 470.0), (770.0, 410.0), (850.0, 390.0), (930.0, 420.0), (1030.0, 510.0)] {
    point_at(tab, x, y)
  }

  wait(3500ms)
  expect reading(tab, ".advice") == "That's a bridge! Hold still for the cart."
  tab.pointer_up()
  tab.key_up("space")
  wait(200ms)
  expect reading(tab, ".switch small") == "Hold Space, or tap"
}

test "the sound stays off after a reload" {
  tab = open_game()
  tab.click("Mute")
  tab.reload()
  expect tab.is_visible("Unmute")
  tab.press("m")
  expect tab.is_visible("Mute")
}

test "Shift doesn't clamp, whether it's held or used to ask for the help" {
  tab = open_game()
  tab.key_down("shift")
  tab.press("h")
  wait(300ms)
  expect tab.count(css(".route")) == 1 and tab.count(css(".clamp")) == 0
  tab.press("?")
  expect reading(tab, "dialog").contains("Hold Space, or tap Clamp, and")
  tab.key_up("shift")
  tab.click("Back to the factory")
  wait(300ms)
  expect tab.attribute("Clamp", "aria-pressed") == "false" and tab.count(css(".clamp")) == 0
}

test "Shift+Tab leaves the clamp switch on" {
  tab = open_game()
  tab.click("Clamp")
  tab.key_down("shift")
  tab.press("tab")
  tab.key_up("shift")
  wait(300ms)
  expect tab.attribute("Clamp", "aria-pressed") == "true" and tab.count(css(".clamp")) == 2
}

// What each shortcut changes: the head's place, the route, the sound and the help.
fn shortcut_effects(tab: BrowserTab) -> List<Bool> {
  [
    head_of(tab).x == 645.0,
    tab.count(css(".route")) == 1,
    tab.is_visible("Unmute"),
    tab.is_visible("Back to the factory"),
  ]
}

const shortcut_keys = ["r", "h", "m", "?"]

test "each shortcut does its own job, with Space or Shift held down" {
  set_time_limit(2m)
  (held_key, shortcut) = (each("space", "shift"), shortcut_keys[each(0..4)])
  tab = open_game()
  lead(tab, 720.0, 505.0, 300ms)
  tab.key_down(held_key)
  tab.press(shortcut)
  expect shortcut_effects(tab) == shortcut_keys.map(other => other == shortcut)
}

test "letting go of Space doesn't close the help that was opened while it was held" {
  tab = open_game()
  tab.key_down("space")
  tab.click("How to play")
  tab.key_repeat("space")
  tab.key_up("space")
  expect tab.is_visible("Back to the factory")
  tab.press("space")
  expect not tab.is_visible("Back to the factory")
}

test "holding M down mutes the sound once" {
  tab = open_game()
  tab.key_down("m")
  tab.key_repeat("m")
  tab.key_up("m")
  expect tab.is_visible("Unmute")
}

test "a key that repeats does no more than it did when it was pressed" {
  set_time_limit(2m)
  tab = open_game()
  tab.focus("How to play")
  for pressed in shortcut_keys[..3] + ["space", "enter"] {
    tab.key_down(pressed)
    effects = shortcut_effects(tab)
    tab.key_repeat(pressed)
    tab.key_up(pressed)
    expect (pressed, shortcut_effects(tab)) == (pressed, effects)
  }
}

test "a right click on any control, or on the hall, changes nothing" {
  set_time_limit(2m)
  tab = open_game()
  before = tab.screen()
  for target in ["Boiler Walk, 0 of 3 marks", "Show a way", "Mute", "How to play", "Clamp"] {
    tab.right_click(target)
    expect tab.screen() == before
  }

  tab.right_click(role(:img, "The hall"))
  wait(300ms)
  expect head_of(tab).x == 645.0 and tab.screen() == before
}

test "random presses don't break the page" {
  set_time_limit(2m)
  tab = open_game()
  tab.run_random_steps(30)
  expect tab.count(css(".robot")) == 20
}

test "the help explains depots and checkpoints, and can be closed on a phone" {
  tab = open_game()
  tab.resize(375, 667)
  tab.click("How to play")
  expect tab.texts(css("dialog li strong"))[4..] == ["Depots.", "Checkpoints."]
  tab.click("Back to the factory")
  expect tab.count(css("dialog")) == 0
}

test "in any window, all ten halls can be chosen, and the page fits" {
  set_time_limit(3m)
  (across, down) = each((390, 800), (375, 667), (844, 390), (667, 375), (1024, 640), (1200, 760))
  tab = open_game()
  tab.resize(across, down)
  expect halls.size == 10
  for i, hall in halls {
    tab.click("{hall.name}, 0 of 3 marks")
    expect reading(tab, "hgroup p").starts_with("Hall {i + 1} · ")
    (switch, help) = (tab.bounding_box("Clamp"), tab.bounding_box("How to play"))
    expect not tab.overflows_horizontally(css("html")) and help.x + help.width <= F64(across)
    expect switch.y + switch.height <= F64(down)
  }
}

// These are all wholly in the window, none covers another, and the page scrolls neither way.
fn expect_in_view(tab: BrowserTab, width: Int, height: Int, parts: [Str]) {
  window = window_box(width, height)
  expect is_inside(tab.bounding_box(css("html")), window)
  expect not tab.overflows_horizontally(css("html"))
  boxes = tab.bounding_boxes(css(parts.join(", ")))
  expect boxes.size == parts.size
  for i, box in boxes {
    expect is_inside(box, window) and not boxes[..i].any(other => other.overlaps(box))
  }
}

test "on a small phone or a short laptop, everything is in view and Clamp can be pressed" {
  set_time_limit(3m)
  (width, height, is_touch) = each(
    (375, 553, true),
    (320, 568, true),
    (320, 480, true),
    (667, 331, true),
    (568, 320, true),
    (1280, 560, false),
    (720, 540, false),
  )

  tab = open_in_window(width, height, is_touch)
  for hall in [0, 6, 9] {
    tab.click("{halls[hall].name}, 0 of 3 marks")
    expect_in_view(tab, width, height, ["header", ".stage", ".advice", ".skip", ".switch"])
    if is_touch { tab.tap("Clamp") } else { tab.click("Clamp") }
    expect tab.attribute("Clamp", "aria-pressed") == "true"
  }
}

test "in every window from the smallest up, all of the page is in view, and so is its share of hall" {
  set_time_limit(5m)
  tab = open_game()

  // The first has the longest advice, and the others have the longest headings.
  index = each(0, 7, 9)
  if index == 0 { loop_back(tab) } else { tab.click("{halls[index].name}, 0 of 3 marks") }
  for (width, height) in windows() {
    tab.resize(width, height)
    parts = ["hgroup", "nav", ".tools", ".stage", ".advice", "footer dl", ".skip", ".switch"]
    expect_in_view(tab, width, height, parts)
    expect not tab.overflows_horizontally(
      css("hgroup, nav, nav button, footer, footer dl, .switch")
    )

    (left, right) = view_of(tab, halls[index].width)
    expect (right - left).is_near(if width < 700 and width <= height { 672.0 } else { 1600.0 }, 2.0)
    (stage, hall) = (tab.bounding_box(css(".stage")), tab.bounding_box(role(:img, "The hall")))
    expect hall.y.is_near(stage.y, 0.5) and hall.height.is_near(stage.height, 0.5)
    expect stage.height > 200.0
  }
}

fn hall_height_in(tab: BrowserTab, width: Int, height: Int) -> F64 {
  tab.resize(width, height)
  tab.bounding_box(css(".stage")).height
}

test "in every window, the hall keeps its size as the advice changes, and the winning card fits" {
  set_time_limit(5m)
  tab = open_game()
  loop_back(tab)
  heights = windows().map(((width, height)) => hall_height_in(tab, width, height))
  tab.resize(1280, 800)
  tab.key_up("space")
  tab.press("r")
  lead(tab, 1570.0, 505.0, 13s)
  expect reading(tab, ".verdict h2") == "Loading Bay crossed" and reading(tab, ".advice") == ""
  for i, (width, height) in windows() {
    expect hall_height_in(tab, width, height).is_near(heights[i], 0.5)
    card = tab.bounding_box(css(".verdict"))
    expect is_inside(card, window_box(width, height))
    expect tab.bounding_boxes(css(".verdict > *")).all(part => is_inside(part, card))
  }
}
