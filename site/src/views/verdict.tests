// The card that ends an attempt: when it comes, what it says, and which presses it takes.
import json
import test_tabs { BrowserTab, css, wait }
import ../helpers/mill { reach_the_first_lamp, standing }
import ../helpers/page {
  bridge_the_first_hall, crossing_advice, draw, head_of, lead, open_game, open_hall, open_in_window,
  place_of, reading, wait_for_advice, wait_for_crate, walk_to,
}
import ../progress { Marks, Progress }
import ../vector { Vector, xy }

with test_tabs

test "moving with the cart aboard loses it, and the hall can be tried again" {
  set_time_limit(2m)
  tab = open_game()
  bridge_the_first_hall(tab)
  wait_for_advice(tab, crossing_advice)
  lead(tab, 1200.0, 505.0, 300ms)
  expect reading(tab, ".advice") == "Keep still, or you'll throw the cart off!"
  lead(tab, 1200.0, 505.0, 1500ms)
  expect reading(tab, ".verdict h2") == "The cart was thrown"
  expect tab.texts(css(".verdict button")) == ["Try again"]
  tab.click("Try again")
  expect head_of(tab).x == 645.0 and place_of(tab, ".cart").x == 48.0
  expect tab.count(css(".pips .earned")) == 0
}

fn lodge_against_the_near_wall(tab: BrowserTab) {
  lead(tab, 1200.0, 740.0, 3s)
  lead(tab, 700.0, 250.0, 3s)
  wait(1s)
}

test "a lodged chain that a clamp would save waits for it, and can be led again" {
  set_time_limit(2m)
  tab = open_hall("Casting Floor")
  lodge_against_the_near_wall(tab)
  expect reading(tab, ".advice") == "The chain can't hold by itself. Clamp now to save it!"
  wait(20s)
  expect reading(tab, ".advice") == "The chain can't hold by itself. Clamp now to save it!"
  expect tab.count(css(".verdict")) == 0
  tab.key_down("space")
  wait(300ms)
  expect reading(tab, ".strain dd").ends_with("%")
  lodged_at = head_of(tab)
  lead(tab, 600.0, 505.0, 1s)
  expect head_of(tab).distance_to(lodged_at) > 30.0 and tab.count(css(".verdict")) == 0
}

test "a lodged chain with no steel in reach is called wedged, and then lost" {
  set_time_limit(2m)
  tab = open_hall("Crane Hall")
  lodge_against_the_near_wall(tab)
  expect reading(tab, ".advice") == "The chain is wedged. Press R, or Restart, to start again."
  wait(9s)
  expect reading(tab, ".verdict h2") == "Wedged fast"
}

test "crossing the last hall, with all the others behind it, ends the journey" {
  set_time_limit(6m)
  tab = open_game()
  var progress = Progress {}
  for hall in halls[..9] { progress.record(hall.name, Marks { is_crossed: true }) }
  tab.store(:local, "progress", json.encode(progress))
  tab.reload()
  tab.key_down("space")
  for i, chasm in halls[9].chasms {
    expect reading(tab, "hgroup p") == "Hall 10 · Slag Works · Chasm {i + 1} of 5"
    walk_to(tab, chasm.near_edge.x - 95.0, chasm.near_edge.y - 15.0)
    draw(tab, chasm.route)
    wait(4s)
    tab.pointer_up()
    wait_for_crate(tab)
  }

  expect reading(tab, ".cart text") == "300 kg" and tab.count(css(".cart .crate")) == 4
  tab.key_down("right")
  wait(5s)
  expect reading(tab, ".verdict h2") == "Out of the factory!"
  expect reading(tab, ".verdict p").ends_with("You have 11 of 30 marks.")
  tab.click("Back to the first hall")
  expect reading(tab, "hgroup p") == "Hall 1 · Loading Bay"
}

// Returns within a tenth of a second of the card's coming, which is before it can be seen.
fn hold_until_decided(tab: BrowserTab, keys: [Str]) {
  for held in keys { tab.key_down(held) }
  while tab.count(css(".verdict")) == 0 { wait(100ms) }
  for held in keys { tab.key_up(held) }
}

fn fall_in(tab: BrowserTab) { hold_until_decided(tab, ["right", "down"]) }

test "a chain that falls in gets a card that says to clamp, with only Try again" {
  set_time_limit(2m)
  tab = open_hall("Casting Floor")
  fall_in(tab)
  expect reading(tab, ".verdict h2") == "Into the melt"
  expect reading(tab, ".verdict p")
    == "Keep some robots clamped to steel, and a fall can't drag the rest in."
  expect tab.texts(css(".verdict button")) == ["Try again"]
}

// The middle of a button, in pixels from the corner of the hall's room.
fn spot_of(tab: BrowserTab, label: Str) -> Vector {
  (room, button) = (tab.bounding_box(css(".room")), tab.bounding_box(label))
  xy(button.x - room.x + button.width / 2.0, button.y - room.y + button.height / 2.0)
}

// Presses whatever is at a spot.
fn press_at(tab: BrowserTab, spot: Vector, is_touch: Bool, held_for: Duration = 0ms) {
  if is_touch {
    tab.finger_down(css(".room"), spot.x, spot.y)
  } else {
    tab.point_at(css(".room"), spot.x, spot.y)
    tab.pointer_down()
  }

  wait(held_for)
  if is_touch { tab.finger_up() } else { tab.pointer_up() }
}

fn open_at_the_first_lamp(width: Int, height: Int, is_touch: Bool) -> BrowserTab {
  tab = open_in_window(1280, 800, is_touch)
  tab.click("Rolling Mill, 0 of 3 marks")
  reach_the_first_lamp(tab)
  tab.key_up("space")
  tab.resize(width, height)
  tab.press("r")
  tab
}

test "a press just after a loss doesn't start the hall over, and one a second later does" {
  set_time_limit(5m)
  (width, height, is_touch) = each((1440, 860, false), (390, 800, true))
  tab = open_at_the_first_lamp(width, height, is_touch)
  fall_in(tab)
  spot = spot_of(tab, "Start the hall over")
  press_at(tab, spot, is_touch)
  wait(1s)
  expect reading(tab, ".chasm") == "Chasm 2 of 3" and tab.is_visible("Start the hall over")
  press_at(tab, spot_of(tab, "Try again"), is_touch)
  expect standing(tab) == (1685.0, "200 kg", 1, 1)

  fall_in(tab)
  wait(1s)
  press_at(tab, spot, is_touch)
  expect reading(tab, ".chasm") == "Chasm 1 of 3"
}

// Ends an attempt in a small window, which is quicker to draw.
fn just_decided(is_won: Bool, is_touch: Bool) -> BrowserTab {
  tab = open_in_window(568, 320, is_touch)
  if is_won {
    lead(tab, 1570.0, 505.0, 4s)
    tab.press("s")
    hold_until_decided(tab, ["right"])
  } else {
    tab.click("Casting Floor, 0 of 3 marks")
    fall_in(tab)
  }

  tab
}

test "no button of any card takes a press that began before it could be seen, however long it's held" {
  set_time_limit(5m)
  (is_won, label) = each((true, "Cross it again"), (true, "Next hall"), (false, "Try again"))
  (is_touch, held_for) = (each(false, true), each(400ms, 1s))
  tab = just_decided(is_won, is_touch)
  (card, spot) = (reading(tab, ".verdict"), spot_of(tab, label))
  for time in [0ms, 100ms, held_for] {
    press_at(tab, spot, is_touch, held_for: time)
    expect reading(tab, ".verdict") == card
  }

  wait(500ms)
  press_at(tab, spot, is_touch)
  expect tab.count(css(".verdict")) == 0 and head_of(tab).x == 645.0
}

test "Enter and R don't wait for the card to be seen" {
  set_time_limit(3m)
  (is_won, pressed, hall) = each((true, "enter", 2), (false, "enter", 3), (false, "r", 3))
  tab = just_decided(is_won, false)
  tab.press(pressed)
  expect tab.count(css(".verdict")) == 0 and reading(tab, "hgroup p").starts_with("Hall {hall} ")
}
