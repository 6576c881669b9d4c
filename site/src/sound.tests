import test_tabs
import ./helpers/page { open_game }

with test_tabs

test "the sound stays off after a reload" {
  tab = open_game()
  tab.click("Mute")
  tab.reload()
  expect tab.is_visible("Unmute")
  tab.press("m")
  expect tab.is_visible("Mute")
}

test "holding M down mutes the sound once" {
  tab = open_game()
  tab.key_down("m")
  tab.key_repeat("m")
  tab.key_up("m")
  expect tab.is_visible("Unmute")
}
