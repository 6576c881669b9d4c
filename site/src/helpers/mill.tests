// Steps through the Rolling Mill on the page, for the tests that need a long hall.
import test_tabs { BrowserTab, css, wait }
import ../factory { halls, leap }
import ../hall { Chasm }
import ../vector { xy }
import ./page { draw, head_of, place_of, reading, wait_for_crate, walk_to }

// Bridges one of the Rolling Mill's chasms with the clamps on, and leaves them on.
pub fn arch_by(tab: BrowserTab, chasm: Int, rise: F64) {
  Chasm { near_edge, far_edge, .. } = halls[7].chasms[chasm]
  if tab.attribute("Clamp", "aria-pressed") == "false" { tab.key_down("space") }
  draw(tab, leap(near_edge + xy(-30.0, -15.0), far_edge + xy(30.0, -15.0), rise))
  wait(4s)
  tab.pointer_up()
}

pub fn forecast_of(tab: BrowserTab) -> F64 {
  reading(tab, ".forecast dd").cut('%').0.to_float() else panic("there's no forecast")
}

pub fn cross_by(tab: BrowserTab, chasm: Int, rise: F64, forecast: F64) {
  arch_by(tab, chasm, rise)
  expect forecast_of(tab).is_near(forecast, 3.0)
  wait_for_crate(tab)
}

pub fn reach_the_first_lamp(tab: BrowserTab) {
  cross_by(tab, 0, 30.0, 48.0)
  walk_to(tab, 1685.0, 505.0)
  expect tab.count(css(".depot.lit")) == 1
}

pub fn reach_the_second_lamp(tab: BrowserTab) {
  cross_by(tab, 1, 100.0, 60.0)
  expect place_of(tab, ".cart").x == 2490.0 and reading(tab, ".cart text") == "300 kg"
  walk_to(tab, 2795.0, 505.0)
  expect tab.count(css(".depot.lit")) == 2
}

pub fn lose_the_last_bridge(tab: BrowserTab) {
  arch_by(tab, 2, 30.0)
  expect forecast_of(tab).is_near(110.0, 3.0)
  expect reading(tab, ".advice").starts_with("This bridge won't bear the cart.")
  wait(6s)
  expect reading(tab, ".verdict h2") == "The bridge gave way"
  tab.key_up("space")
}

// From the second checkpoint, since the forecast depends on just where the head starts.
pub fn leave_the_mill(tab: BrowserTab) {
  expect tab.count(css(".door.open")) == 0
  cross_by(tab, 2, 70.0, 68.0)
  expect tab.count(css(".door.open")) == 1 and reading(tab, ".chasm") == "Chasm 3 of 3"
  tab.key_down("right")
  wait(4s)
  tab.key_up("right")
}

// The head's place along the hall, the cart's label, the lit lamps, and the crates still at depots.
pub fn standing(tab: BrowserTab) -> (F64, Text, Int, Int) {
  lamps = tab.count(css(".depot.lit"))
  (head_of(tab).x, reading(tab, ".cart text"), lamps, tab.count(css(".depot .crate")))
}
