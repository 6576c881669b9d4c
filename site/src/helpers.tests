// Steps and readings that the page tests share. Places are in the hall's own units.
import test_tabs { BrowserTab, css, open_tab, role, wait }
import ./vector { Vector, xy }

pub fn open_game() -> BrowserTab {
  tab = open_tab("/")
  tab.set_frame_rate(10)
  tab
}

pub fn open_hall(name: Str) -> BrowserTab {
  tab = open_game()
  tab.click("{name}, 0 of 3 marks")
  tab
}

pub fn point_at(tab: BrowserTab, x: F64, y: F64) { tab.point_at(role(:img, "The hall"), x, y) }

// Holds the pointer down at a place for a while, and lets go.
pub fn lead(tab: BrowserTab, x: F64, y: F64, time: Duration) {
  point_at(tab, x, y)
  tab.pointer_down()
  wait(time)
  tab.pointer_up()
}

// Where something is drawn. Its transform begins "translate(X Y)".
pub fn place_of(tab: BrowserTab, selector: Str) -> Vector {
  transform = tab.attribute(css(selector), "transform") else panic("there's no transform")
  (inside, _) = (transform.strip_prefix("translate(") else "").cut(')')
  [x, y] = inside.words().list().filter_map(word => word.to_float()) else panic("not a place")
  xy(x, y)
}

pub fn head_of(tab: BrowserTab) -> Vector { place_of(tab, ".robot:has(.skull)") }

pub fn reading(tab: BrowserTab, selector: Str) -> Text { tab.texts(css(selector)).join(" ") }
