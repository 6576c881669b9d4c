// The page fits the window, whatever its size.
import test_tabs { BrowserTab, css, role, wait }
import ./factory { halls }
import ./helpers/page {
  is_inside, lead, loop_back, open_game, open_in_window, reading, view_of, window_box, windows,
}

with test_tabs

// The page's parts are wholly in the window, none covers another, and it scrolls neither way.
fn expect_page_to_fit(tab: BrowserTab, width: Int, height: Int) {
  window = window_box(width, height)
  expect is_inside(tab.bounding_box(css("html")), window)
  expect not tab.overflows_horizontally(css("html, hgroup, nav, nav button, footer, footer dl"))

  bars = ["hgroup", "nav", ".tools", ".advice", "footer dl", ".skip", ".switch"]
  for parts in [bars[..] + [".stage"], ["header", ".stage", "footer"]] {
    boxes = tab.bounding_boxes(css(parts.join(", ")))
    expect boxes.size == parts.size
    for i, box in boxes {
      expect is_inside(box, window) and not boxes[..i].any(other => other.overlaps(box))
    }
  }

  expect is_inside(tab.bounding_box("How to play"), window)
}

test "on phones and small laptops, the page fits as the chain crawls, and in all ten halls" {
  set_time_limit(5m)
  (width, height, is_touch) = each(
    (320, 480, true),
    (320, 568, true),
    (375, 553, true),
    (568, 320, true),
    (667, 331, true),
    (375, 667, false),
    (390, 800, false),
    (667, 375, false),
    (844, 390, false),
    (720, 540, false),
    (1024, 640, false),
    (1200, 760, false),
    (1280, 560, false),
  )

  tab = open_in_window(width, height, is_touch)
  tab.key_down("right")
  wait(2s)
  tab.key_up("right")
  expect_page_to_fit(tab, width, height)
  expect 0.0 < tab.bounding_box(css(".skull")).x < F64(width)

  expect halls.size == 10
  for i, hall in halls {
    tab.click("{hall.name}, 0 of 3 marks")
    expect reading(tab, "hgroup p").starts_with("Hall {i + 1} · ")
    expect_page_to_fit(tab, width, height)
    if is_touch { tab.tap("Clamp") } else { tab.click("Clamp") }
    expect tab.attribute("Clamp", "aria-pressed") == "true"
  }
}

test "in every window from the smallest up, all of the page is in view, and so is its share of hall" {
  set_time_limit(5m)
  tab = open_game()

  // The first has the longest advice, and the others have the longest headings.
  index = each(0, 7, 9)
  if index == 0 { loop_back(tab) } else { tab.click("{halls[index].name}, 0 of 3 marks") }
  for (width, height) in windows() {
    tab.resize(width, height)
    expect_page_to_fit(tab, width, height)

    // This is only so with a mouse. A touch screen's larger type runs onto the switch's border.
    expect not tab.overflows_horizontally(css(".switch"))
    (left, right) = view_of(tab, halls[index].width)
    expect (right - left).is_near(if width < 700 and width <= height { 672.0 } else { 1600.0 }, 2.0)
    (stage, drawn) = (tab.bounding_box(css(".stage")), tab.bounding_box(role(:img, "The hall")))
    expect drawn.y.is_near(stage.y, 0.5) and drawn.height.is_near(stage.height, 0.5)
    expect stage.height > 200.0
  }
}

fn hall_height_in(tab: BrowserTab, width: Int, height: Int) -> F64 {
  tab.resize(width, height)
  tab.bounding_box(css(".stage")).height
}

test "in every window, the hall keeps its size as the advice changes, and the winning card fits" {
  set_time_limit(5m)
  tab = open_game()
  loop_back(tab)
  heights = windows().map(((width, height)) => hall_height_in(tab, width, height))
  tab.resize(1280, 800)
  tab.key_up("space")
  tab.press("r")
  lead(tab, 1570.0, 505.0, 13s)
  expect reading(tab, ".verdict h2") == "Loading Bay crossed" and reading(tab, ".advice") == ""
  for i, (width, height) in windows() {
    expect hall_height_in(tab, width, height).is_near(heights[i], 0.5)
    card = tab.bounding_box(css(".verdict"))
    expect is_inside(card, window_box(width, height))
    expect tab.bounding_boxes(css(".verdict > *")).all(part => is_inside(part, card))
  }
}
