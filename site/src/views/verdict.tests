import json
import test_tabs { BrowserTab, becomes_true, css, wait }
import ../factory { leap }
import ../helpers/mill {
  cross_by, leave_the_mill, lose_the_last_bridge, reach_the_first_lamp, reach_the_second_lamp,
  standing,
}
import ../helpers/page {
  bridge_the_first_hall, crossing_advice, draw, head_of, lead, open_game, open_hall, open_in_window,
  place_of, point_at, reading, wait_for_advice, wait_for_crate, walk_to,
}
import ../progress { Marks, Progress }
import ../vector { Vector, xy }

with test_tabs

test "a crossing earns marks, which are saved, and leads to the next hall" {
  set_time_limit(2m)
  tab = open_game()
  bridge_the_first_hall(tab)
  expect tab.count(css(".door.open")) == 0
  wait_for_advice(tab, "The cart is across.")
  expect place_of(tab, ".cart").x > 980.0 and tab.count(css(".door.open")) == 1
  lead(tab, 1580.0, 505.0, 3s)
  expect reading(tab, ".verdict h2") == "Loading Bay crossed"
  expect tab.texts(css(".verdict .earned")) == ["Cart delivered", "No joint gave way"]

  // The worst was five robots held straight out, which is 3950 of 5200.
  summary = "The joints held up to 76% of their limit. You have 2 of 30 marks."
  expect reading(tab, ".verdict p") == summary

  tab.press("enter")
  expect reading(tab, "hgroup p") == "Hall 2 · Boiler Walk" and tab.count(css(".verdict")) == 0
  tab.reload()
  expect reading(tab, "hgroup p") == "Hall 2 · Boiler Walk"
  expect tab.is_visible("Loading Bay, 2 of 3 marks") and tab.count(css(".pips .earned")) == 2
}

test "moving with the cart aboard loses it, and the hall can be tried again" {
  set_time_limit(2m)
  tab = open_game()
  bridge_the_first_hall(tab)
  wait_for_advice(tab, crossing_advice)
  lead(tab, 1200.0, 505.0, 300ms)
  expect reading(tab, ".advice") == "Keep still, or you'll throw the cart off!"
  lead(tab, 1200.0, 505.0, 1500ms)
  expect reading(tab, ".verdict h2") == "The cart was thrown"
  expect tab.texts(css(".verdict button")) == ["Try again"]
  tab.click("Try again")
  expect head_of(tab).x == 645.0 and place_of(tab, ".cart").x == 48.0
  expect tab.count(css(".pips .earned")) == 0
}

fn lodge_against_the_near_wall(tab: BrowserTab) {
  lead(tab, 1200.0, 740.0, 3s)
  lead(tab, 700.0, 250.0, 3s)
  wait(1s)
}

test "a lodged chain that a clamp would save waits for it, and can be led again" {
  set_time_limit(2m)
  tab = open_hall("Casting Floor")
  lodge_against_the_near_wall(tab)
  expect reading(tab, ".advice") == "The chain can't hold by itself. Clamp now to save it!"
  wait(20s)
  expect reading(tab, ".advice") == "The chain can't hold by itself. Clamp now to save it!"
  expect tab.count(css(".verdict")) == 0
  tab.key_down("space")
  wait(300ms)
  expect reading(tab, ".strain dd").ends_with("%")
  lodged_at = head_of(tab)
  lead(tab, 600.0, 505.0, 1s)
  expect head_of(tab).distance_to(lodged_at) > 30.0 and tab.count(css(".verdict")) == 0
}

test "a lodged chain with no steel in reach is called wedged, and then lost" {
  set_time_limit(2m)
  tab = open_hall("Crane Hall")
  lodge_against_the_near_wall(tab)
  expect reading(tab, ".advice") == "The chain is wedged. Press R, or Restart, to start again."
  wait(9s)
  expect reading(tab, ".verdict h2") == "Wedged fast"
}

test "the cell goes when the head reaches it, and is back after a restart" {
  set_time_limit(2m)
  tab = open_game()
  lead(tab, 1130.0, 505.0, 2500ms)
  expect tab.count(css(".cell")) == 1
  lead(tab, 1190.0, 360.0, 1s)
  expect tab.count(css(".cell")) == 0
  tab.click("Restart")
  expect tab.count(css(".cell")) == 1
}

test "a restart in the middle of a drag doesn't carry the drag over" {
  tab = open_game()
  point_at(tab, 800.0, 505.0)
  tab.pointer_down()
  wait(300ms)
  tab.press("r")
  wait(500ms)
  expect head_of(tab).x == 645.0
}

test "saved progress that can't be read is no obstacle" {
  tab = open_game()
  tab.store(:local, "progress", "nonsense")
  tab.reload()
  tab.click("The Furnace, 0 of 3 marks")
  expect reading(tab, "hgroup p") == "Hall 7 · The Furnace"
    and reading(tab, ".cart text") == "320 kg"
}

test "the Furnace leads on to the long halls" {
  set_time_limit(3m)
  tab = open_game()
  var progress = Progress {}
  for hall in halls[..6] { progress.record(hall.name, Marks { is_crossed: true }) }
  tab.store(:local, "progress", json.encode(progress))
  tab.reload()
  tab.key_down("space")
  point_at(tab, 650.0, 525.0)
  tab.pointer_down()
  for point in halls[6].chasms[0].route { point_at(tab, point.x, point.y) }
  wait(4s)
  tab.pointer_up()
  wait_for_advice(tab, "The cart is across.")
  lead(tab, 1580.0, 525.0, 5s)
  expect reading(tab, ".verdict h2") == "The Furnace crossed"
  expect reading(tab, ".verdict p").ends_with("You have 8 of 30 marks.")

  // Space is still down from the crossing, and letting it go mustn't press the card's button.
  tab.key_repeat("space")
  tab.key_up("space")
  tab.click("Next hall")
  expect reading(tab, "hgroup p") == "Hall 8 · Rolling Mill · Chasm 1 of 3"
}

test "before a lamp is lit, R goes back to the start, and after that only choosing the hall does" {
  set_time_limit(3m)
  tab = open_hall("Rolling Mill")
  cross_by(tab, 0, 30.0, 48.0)
  expect reading(tab, ".cart text") == "200 kg" and tab.count(css(".depot.lit")) == 0
  tab.press("r")
  expect standing(tab) == (645.0, "100 kg", 0, 2)
  reach_the_first_lamp(tab)
  tab.click("Restart")
  expect standing(tab) == (1685.0, "200 kg", 1, 1)
  tab.click("Rolling Mill, 0 of 3 marks")
  expect standing(tab) == (645.0, "100 kg", 0, 2)
}

test "a bridge that bore the empty cart fails under two crates, and trying again remembers it" {
  set_time_limit(5m)
  tab = open_hall("Rolling Mill")
  reach_the_first_lamp(tab)
  reach_the_second_lamp(tab)
  lose_the_last_bridge(tab)
  tab.click("Try again")
  expect head_of(tab) == xy(2795.0, 505.0) and tab.attribute("Clamp", "aria-pressed") == "false"
  for _ in 0..3 { tab.press("r") }
  expect standing(tab) == (2795.0, "300 kg", 2, 0) and place_of(tab, ".cart").x == 2490.0

  leave_the_mill(tab)
  expect tab.texts(css(".verdict li")) == ["Cart delivered", "A joint gave way", "Cell left behind"]
  tab.click("Cross it again")
  expect standing(tab) == (645.0, "100 kg", 0, 2)
}

test "a player with all the old marks opens at hall 8, and can start it over with a clean slate" {
  set_time_limit(5m)
  tab = open_game()
  earned = `{"is_crossed":true,"is_unbroken":true,"has_cell":true}`
  saved = halls[..7].map(hall => "\"{hall.name}\":{earned}").join(",")
  tab.store(:local, "progress", "\{\"halls\":\{{saved}}}")
  tab.reload()
  expect reading(tab, "hgroup p").starts_with("Hall 8") and tab.count(css(".pips .earned")) == 21

  reach_the_first_lamp(tab)
  reach_the_second_lamp(tab)
  lose_the_last_bridge(tab)
  tab.click("Start the hall over")
  expect standing(tab) == (645.0, "100 kg", 0, 2)

  reach_the_first_lamp(tab)
  reach_the_second_lamp(tab)
  tab.press("r")
  leave_the_mill(tab)
  expect tab.texts(css(".verdict .earned")) == ["Cart delivered", "No joint gave way"]
  expect reading(tab, ".verdict h2") == "Rolling Mill crossed"
  expect reading(tab, ".verdict p").ends_with("You have 23 of 30 marks.")
}

fn fetch_the_mills_cell(tab: BrowserTab) {
  draw(tab, leap(xy(1750.0, 505.0), xy(2120.0, 505.0), 180.0)[..8])
  expect becomes_true(5s, () => tab.count(css(".cell")) == 0)
  tab.pointer_up()
}

test "the cell goes back with the chain, unless a lamp has lit since it was fetched" {
  set_time_limit(5m)
  tab = open_hall("Rolling Mill")
  reach_the_first_lamp(tab)
  fetch_the_mills_cell(tab)
  tab.press("r")
  expect place_of(tab, ".cell") == halls[7].cell

  fetch_the_mills_cell(tab)
  tab.key_down("left")
  expect becomes_true(5s, () => head_of(tab).x < 1685.0)
  tab.key_up("left")
  walk_to(tab, 1685.0, 505.0)
  reach_the_second_lamp(tab)
  tab.press("r")
  expect tab.count(css(".cell")) == 0
  leave_the_mill(tab)
  expect tab.is_visible("Rolling Mill, 3 of 3 marks")
}

test "crossing the last hall, with all the others behind it, ends the journey" {
  set_time_limit(6m)
  tab = open_game()
  var progress = Progress {}
  for hall in halls[..9] { progress.record(hall.name, Marks { is_crossed: true }) }
  tab.store(:local, "progress", json.encode(progress))
  tab.reload()
  tab.key_down("space")
  for i, chasm in halls[9].chasms {
    expect reading(tab, "hgroup p") == "Hall 10 · Slag Works · Chasm {i + 1} of 5"
    walk_to(tab, chasm.near_edge.x - 95.0, chasm.near_edge.y - 15.0)
    draw(tab, chasm.route)
    wait(4s)
    tab.pointer_up()
    wait_for_crate(tab)
  }

  expect reading(tab, ".cart text") == "300 kg" and tab.count(css(".cart .crate")) == 4
  tab.key_down("right")
  wait(5s)
  expect reading(tab, ".verdict h2") == "Out of the factory!"
  expect reading(tab, ".verdict p").ends_with("You have 11 of 30 marks.")
  tab.click("Back to the first hall")
  expect reading(tab, "hgroup p") == "Hall 1 · Loading Bay"
}

// Returns within a tenth of a second of the card's coming, which is before it can be seen.
fn hold_until_decided(tab: BrowserTab, keys: [Str]) {
  for held in keys { tab.key_down(held) }
  while tab.count(css(".verdict")) == 0 { wait(100ms) }
  for held in keys { tab.key_up(held) }
}

fn fall_in(tab: BrowserTab) { hold_until_decided(tab, ["right", "down"]) }

// The middle of a button, in pixels from the corner of the hall's room.
fn spot_of(tab: BrowserTab, label: Str) -> Vector {
  (room, button) = (tab.bounding_box(css(".room")), tab.bounding_box(label))
  xy(button.x - room.x + button.width / 2.0, button.y - room.y + button.height / 2.0)
}

// Presses whatever is at a spot.
fn press_at(tab: BrowserTab, spot: Vector, is_touch: Bool, held_for: Duration = 0ms) {
  if is_touch {
    tab.finger_down(css(".room"), spot.x, spot.y)
  } else {
    tab.point_at(css(".room"), spot.x, spot.y)
    tab.pointer_down()
  }

  wait(held_for)
  if is_touch { tab.finger_up() } else { tab.pointer_up() }
}

fn open_at_the_first_lamp(width: Int, height: Int, is_touch: Bool) -> BrowserTab {
  tab = open_in_window(1280, 800, is_touch)
  tab.click("Rolling Mill, 0 of 3 marks")
  reach_the_first_lamp(tab)
  tab.key_up("space")
  tab.resize(width, height)
  tab.press("r")
  tab
}

test "a press just after a loss doesn't start the hall over, and one a second later does" {
  set_time_limit(5m)
  (width, height, is_touch) = each((1440, 860, false), (390, 800, true))
  tab = open_at_the_first_lamp(width, height, is_touch)
  fall_in(tab)
  spot = spot_of(tab, "Start the hall over")
  press_at(tab, spot, is_touch)
  wait(1s)
  expect reading(tab, ".chasm") == "Chasm 2 of 3" and tab.is_visible("Start the hall over")
  press_at(tab, spot_of(tab, "Try again"), is_touch)
  expect standing(tab) == (1685.0, "200 kg", 1, 1)

  fall_in(tab)
  wait(1s)
  press_at(tab, spot, is_touch)
  expect reading(tab, ".chasm") == "Chasm 1 of 3"
}

// Ends an attempt in a small window, which is quicker to draw.
fn just_decided(is_won: Bool, is_touch: Bool) -> BrowserTab {
  tab = open_in_window(568, 320, is_touch)
  if is_won {
    lead(tab, 1570.0, 505.0, 4s)
    tab.press("s")
    hold_until_decided(tab, ["right"])
  } else {
    tab.click("Casting Floor, 0 of 3 marks")
    fall_in(tab)
  }

  tab
}

test "no button of any card takes a press that began before it could be seen, however long it's held" {
  set_time_limit(5m)
  (is_won, label) = each((true, "Cross it again"), (true, "Next hall"), (false, "Try again"))
  (is_touch, held_for) = (each(false, true), each(400ms, 1s))
  tab = just_decided(is_won, is_touch)
  (card, spot) = (reading(tab, ".verdict"), spot_of(tab, label))
  for time in [0ms, 100ms, held_for] {
    press_at(tab, spot, is_touch, held_for: time)
    expect reading(tab, ".verdict") == card
  }

  wait(500ms)
  press_at(tab, spot, is_touch)
  expect tab.count(css(".verdict")) == 0 and head_of(tab).x == 645.0
}

test "Enter and R don't wait for the card to be seen" {
  set_time_limit(3m)
  (is_won, pressed, hall) = each((true, "enter", 2), (false, "enter", 3), (false, "r", 3))
  tab = just_decided(is_won, false)
  tab.press(pressed)
  expect tab.count(css(".verdict")) == 0 and reading(tab, "hgroup p").starts_with("Hall {hall} ")
}

test "a chain that falls in gets a card that says to clamp, with only Try again" {
  set_time_limit(2m)
  tab = open_hall("Casting Floor")
  fall_in(tab)
  expect reading(tab, ".verdict h2") == "Into the melt"
  expect reading(tab, ".verdict p")
    == "Keep some robots clamped to steel, and a fall can't drag the rest in."
  expect tab.texts(css(".verdict button")) == ["Try again"]
}
