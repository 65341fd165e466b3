import test_tabs { css }
import ../player { log, open_game, play, type_keys }

with test_tabs

test "the help opens and closes without disturbing the word" {
  tab = open_game()
  type_keys(tab, "he")
  tab.click("How to play")
  expect tab.is_visible("Spell from the shore.")
  tab.click("Close")
  play(tab, "n")
  expect not tab.is_visible("Spell from the shore.") and log(tab) == ["HEN +12"]
}

test "the help explains dams" {
  tab = open_game()
  tab.click("How to play")
  expect tab.is_visible("Steer the flood with dams.")
}

test "the help tells how to take a dam down" {
  tab = open_game()
  tab.click("How to play")
  expect tab.has_text(css(".help"), "press Dam, choose it and take it down")
}
