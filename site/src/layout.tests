// The page fits the window, whatever its size.
import test_tabs { BrowserTab, css, role, wait }
import ./factory { halls }
import ./helpers/page {
  is_inside, lead, loop_back, open_game, open_in_window, reading, view_of, window_box, windows,
}

with test_tabs

test "on a phone, either way up, the page fits and the head stays in view" {
  set_time_limit(2m)
  (across, down) = each((390, 800), (375, 667), (844, 390))
  tab = open_game()
  tab.resize(across, down)
  tab.key_down("right")
  wait(2s)
  head = tab.bounding_box(css(".skull"))
  switch = tab.bounding_box("Clamp")
  expect not tab.overflows_horizontally(css("html"))
  expect 0.0 < head.x < F64(across) and switch.y + switch.height <= F64(down)
}

test "in any window, all ten halls can be chosen, and the page fits" {
  set_time_limit(3m)
  (across, down) = each((390, 800), (375, 667), (844, 390), (667, 375), (1024, 640), (1200, 760))
  tab = open_game()
  tab.resize(across, down)
  expect halls.size == 10
  for i, hall in halls {
    tab.click("{hall.name}, 0 of 3 marks")
    expect reading(tab, "hgroup p").starts_with("Hall {i + 1} · ")
    (switch, help) = (tab.bounding_box("Clamp"), tab.bounding_box("How to play"))
    expect not tab.overflows_horizontally(css("html")) and help.x + help.width <= F64(across)
    expect switch.y + switch.height <= F64(down)
  }
}

// These are all wholly in the window, none covers another, and the page scrolls neither way.
fn expect_in_view(tab: BrowserTab, width: Int, height: Int, parts: [Str]) {
  window = window_box(width, height)
  expect is_inside(tab.bounding_box(css("html")), window)
  expect not tab.overflows_horizontally(css("html"))
  boxes = tab.bounding_boxes(css(parts.join(", ")))
  expect boxes.size == parts.size
  for i, box in boxes {
    expect is_inside(box, window) and not boxes[..i].any(other => other.overlaps(box))
  }
}

test "on a small phone or a short laptop, everything is in view and Clamp can be pressed" {
  set_time_limit(3m)
  (width, height, is_touch) = each(
    (375, 553, true),
    (320, 568, true),
    (320, 480, true),
    (667, 331, true),
    (568, 320, true),
    (1280, 560, false),
    (720, 540, false),
  )

  tab = open_in_window(width, height, is_touch)
  for hall in [0, 6, 9] {
    tab.click("{halls[hall].name}, 0 of 3 marks")
    expect_in_view(tab, width, height, ["header", ".stage", ".advice", ".skip", ".switch"])
    if is_touch { tab.tap("Clamp") } else { tab.click("Clamp") }
    expect tab.attribute("Clamp", "aria-pressed") == "true"
  }
}

test "in every window from the smallest up, all of the page is in view, and so is its share of hall" {
  set_time_limit(5m)
  tab = open_game()

  // The first has the longest advice, and the others have the longest headings.
  index = each(0, 7, 9)
  if index == 0 { loop_back(tab) } else { tab.click("{halls[index].name}, 0 of 3 marks") }
  for (width, height) in windows() {
    tab.resize(width, height)
    parts = ["hgroup", "nav", ".tools", ".stage", ".advice", "footer dl", ".skip", ".switch"]
    expect_in_view(tab, width, height, parts)
    expect not tab.overflows_horizontally(
      css("hgroup, nav, nav button, footer, footer dl, .switch")
    )

    (left, right) = view_of(tab, halls[index].width)
    expect (right - left).is_near(if width < 700 and width <= height { 672.0 } else { 1600.0 }, 2.0)
    (stage, hall) = (tab.bounding_box(css(".stage")), tab.bounding_box(role(:img, "The hall")))
    expect hall.y.is_near(stage.y, 0.5) and hall.height.is_near(stage.height, 0.5)
    expect stage.height > 200.0
  }
}

fn hall_height_in(tab: BrowserTab, width: Int, height: Int) -> F64 {
  tab.resize(width, height)
  tab.bounding_box(css(".stage")).height
}

test "in every window, the hall keeps its size as the advice changes, and the winning card fits" {
  set_time_limit(5m)
  tab = open_game()
  loop_back(tab)
  heights = windows().map(((width, height)) => hall_height_in(tab, width, height))
  tab.resize(1280, 800)
  tab.key_up("space")
  tab.press("r")
  lead(tab, 1570.0, 505.0, 13s)
  expect reading(tab, ".verdict h2") == "Loading Bay crossed" and reading(tab, ".advice") == ""
  for i, (width, height) in windows() {
    expect hall_height_in(tab, width, height).is_near(heights[i], 0.5)
    card = tab.bounding_box(css(".verdict"))
    expect is_inside(card, window_box(width, height))
    expect tab.bounding_boxes(css(".verdict > *")).all(part => is_inside(part, card))
  }
}
