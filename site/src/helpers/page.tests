// Steps and readings that the page tests share. Places are in the hall's own units.
import random
import test_tabs {
  BoundingBox, BrowserTab, becomes_true, css, open_blank_tab, open_tab, role, wait,
}
import ../vector { Vector, xy }

pub const crossing_advice = "Hold still. The cart is crossing."
pub const across_advice = "The cart is across. Follow it out of the door."

pub fn open_game() -> BrowserTab {
  tab = open_tab("/")
  tab.set_frame_rate(10)
  tab
}

pub fn open_in_window(width: Int, height: Int, is_touch: Bool) -> BrowserTab {
  tab = open_blank_tab()
  if is_touch { tab.add_touch_screen() }
  tab.resize(width, height)
  tab.visit("/")
  tab.set_frame_rate(10)
  tab
}

// The smallest windows that README.md gives, those on each side of where style.css says that the
// layout changes, and some others at random.
pub fn windows() -> List<(Int, Int)> {
  var sizes = List<(Int, Int)>(), rng = random.new(1)
  for width in [320, 369, 370, 567, 568, 699, 700, 900, 1400] {
    for height in [320, 480, 519, 520, 599, 600, 800] { sizes.push((width, height)) }
  }

  for _ in 0..30 { sizes.push((320 + rng.below(1200), 320 + rng.below(600))) }
  sizes.filter(((width, height)) => width >= 568 or height >= 480)
}

pub fn window_box(width: Int, height: Int) -> BoundingBox {
  BoundingBox { x: 0.0, y: 0.0, width: F64(width), height: F64(height) }
}

pub fn open_hall(name: Str) -> BrowserTab {
  tab = open_game()
  tab.click("{name}, 0 of 3 marks")
  tab
}

pub fn point_at(tab: BrowserTab, x: F64, y: F64) { tab.point_at(role(:img, "The hall"), x, y) }

// Holds the pointer down at a place for a while, and lets go.
pub fn lead(tab: BrowserTab, x: F64, y: F64, time: Duration) {
  point_at(tab, x, y)
  tab.pointer_down()
  wait(time)
  tab.pointer_up()
}

// Where something is drawn. Its transform begins "translate(X Y)".
pub fn place_of(tab: BrowserTab, selector: Str) -> Vector {
  transform = tab.attribute(css(selector), "transform") else panic("there's no transform")
  (inside, _) = (transform.strip_prefix("translate(") else "").cut(')')
  [x, y] = inside.words().list().filter_map(word => word.to_float()) else panic("not a place")
  xy(x, y)
}

pub fn head_of(tab: BrowserTab) -> Vector { place_of(tab, ".robot:has(.skull)") }

// The robots' places, from the line that's drawn through them.
pub fn robots_of(tab: BrowserTab) -> List<Vector> {
  points = tab.attribute(css(".spine"), "points") else panic("there's no spine")
  points.words().list().map(point => {
    [x, y] = point.split(',').list().filter_map(part => part.to_float()) else panic("not a place")
    xy(x, y)
  })
}

pub fn reading(tab: BrowserTab, selector: Str) -> Text { tab.texts(css(selector)).join(" ") }

// This allows for half a pixel of rounding.
pub fn is_inside(inner: BoundingBox, outer: BoundingBox) -> Bool {
  inner.x > outer.x - 0.5
    and inner.y > outer.y - 0.5
    and inner.x + inner.width < outer.x + outer.width + 0.5
    and inner.y + inner.height < outer.y + outer.height + 0.5
}

pub fn wait_for_advice(tab: BrowserTab, words: Str) {
  expect becomes_true(12s, () => reading(tab, ".advice").starts_with(words))
}

// Where the view's left and right sides are in a hall of this width.
pub fn view_of(tab: BrowserTab, hall_width: F64) -> (F64, F64) {
  (stage, hall) = (tab.bounding_box(css(".stage")), tab.bounding_box(role(:img, "The hall")))
  left = (stage.x - hall.x) * hall_width / hall.width
  (left, left + stage.width * hall_width / hall.width)
}

// Leaves the cart driving up to a straight bridge.
pub fn bridge_the_first_hall(tab: BrowserTab) {
  lead(tab, 1000.0, 505.0, 2s)
  expect reading(tab, ".advice") == "That's a bridge! Hold still for the cart."
  wait(1s)
  expect reading(tab, ".forecast dd") == "76%" and tab.is_enabled("Skip")
}

// Loops the head back to the first hall's near bank, which gets the longest advice that there is.
pub fn loop_back(tab: BrowserTab) {
  tab.key_down("space")
  lead(tab, 900.0, 550.0, 2s)
  lead(tab, 1100.0, 400.0, 1s)
  lead(tab, 550.0, 550.0, 3s)
  wait(2s)
}

// Presses at the head, and draws a line in one quick sweep.
pub fn draw(tab: BrowserTab, line: [Vector]) {
  head = head_of(tab)
  point_at(tab, head.x, head.y)
  tab.pointer_down()
  for point in line { point_at(tab, point.x, point.y) }
}

// Leads the head along a floor, moving the pointer to keep it on one place as the view scrolls.
pub fn walk_to(tab: BrowserTab, x: F64, y: F64) {
  draw(tab, [])
  for _ in 0..60 {
    gap = x - head_of(tab).x
    if gap.abs() < 12.0 { break }
    point_at(tab, x - gap + gap.clamp(-150.0, 150.0), y)
    wait(if gap.abs() > 150.0 { 500ms } else { 100ms })
  }

  tab.pointer_up()
  expect head_of(tab).x.is_near(x, 25.0)
}

// Waits long enough for the cart to cross a bridge and to load, which is quicker than watching it.
pub fn wait_for_crate(tab: BrowserTab) {
  wait(9s)
  expect reading(tab, ".forecast dd") == "–" and tab.count(css(".verdict")) == 0
}
