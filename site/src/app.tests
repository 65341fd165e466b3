import test_tabs { BrowserTab, css, open_blank_tab, wait }
import ./player { click_patch, draft, log, message, missing, open_game, play, rack, type_keys }
import ./rules/ontario { pale_e, pink_h }

with test_tabs

test "the page opens on a map under an orange sky" {
  tab = open_game()
  wait(500ms)
  sky = tab.color_at(css("canvas"), 5.0, 100.0)
  expect sky.r > sky.g > sky.b
}

test "the rack has exactly the letters that touch the probe's lake" {
  tab = open_game()
  expect rack(tab) == "DEFHNNOOPRS"
  expect tab.texts(css(".rack .marked")) == ["H"]
}

test "a typed word is previewed, played and reported" {
  tab = open_game()
  type_keys(tab, "shore")
  expect draft(tab) == "SHORE" and message(tab) == "SHORE samples H, and brings 20 units of rain."
  tab.press("enter")
  expect draft(tab) == ""

  // Fifteen units drown R, E and F and fill the lake to a height of 8, where it spills over N and
  // T.
  expect message(tab) == "Sampled H. The lake spilled over. The shore lost 3 letters and gained 3."
  expect rack(tab) == "DGHINNOOPSW"
}

test "a letter that isn't on the shore, or has been used up, is missing, and a ninth is refused" {
  tab = open_game()
  type_keys(tab, "a")
  expect draft(tab) == "A" and missing(tab) == "A" and message(tab) == "There's no A on the shore."
  tab.press("backspace")
  type_keys(tab, "ooo")
  expect draft(tab) == "OOO" and missing(tab) == "O"
  expect message(tab) == "You've used every O on the shore."
  tab.press("backspace")
  type_keys(tab, "defhnnp")
  expect draft(tab) == "OODEFHNN" and message(tab) == "A word can have at most 8 letters."
}

test "a refused word brings no rain, and stays to be mended" {
  tab = open_game()
  play(tab, "he")
  expect message(tab) == "A word needs at least 3 letters."
  play(tab, "f")
  expect draft(tab) == "HEF" and message(tab) == "HEF isn't in the word list."
  tab.press("backspace")
  expect draft(tab) == "HE" and rack(tab) == "DEFHNNOOPRS"
  tab.press("escape")
  expect draft(tab) == "" and tab.is_disabled("Play")
}

test "a word can't be played twice" {
  tab = open_game()
  play(tab, "hop hop")
  expect draft(tab) == "HOP" and message(tab) == "You've already played HOP."
}

test "patches can be clicked on the map or in the rack, and clicked again to take them out" {
  tab = open_game()
  for patch in [pink_h, 38, pale_e] { click_patch(tab, patch) }
  tab.click("R")
  expect draft(tab) == "HSER"
  click_patch(tab, 38)
  expect draft(tab) == "HER"
  tab.click("R")
  tab.click("R")

  // Enter plays the word, and doesn't press the last button again.
  tab.press("enter")
  expect draft(tab) == "" and message(tab).starts_with("Sampled H.")
}

test "of two patches with one letter, typing takes the marked one, and a click takes its own" {
  tab = open_game()
  play(tab, "shore wing")
  type_keys(tab, "p")
  expect tab.texts(css(".slots .marked")) == ["P"]
  tab.press("escape")
  tab.click("P")
  expect draft(tab) == "P" and tab.count(css(".slots .marked")) == 0
}

test "a click on a patch that's out of reach says why" {
  tab = open_game()
  click_patch(tab, 13)
  expect message(tab) == "That T doesn't touch the probe's lake."
  click_patch(tab, 37)
  expect message(tab) == "That T has gone under." and draft(tab) == ""
}

test "the browser's own shortcuts don't spell" {
  tab = open_game()
  tab.press("ctrl+f")
  tab.press("shift+S")
  expect draft(tab) == "S"
}

test "keys that aren't letters don't spell" {
  tab = open_game()
  for key in ["h", "1", "space", ".", "home", "e"] { tab.press(key) }
  expect draft(tab) == "HE"
}

test "the help opens and closes without disturbing the word" {
  tab = open_game()
  type_keys(tab, "he")
  tab.click("How to play")
  expect tab.is_visible("Spell from the shore.")
  tab.click("Close")
  play(tab, "n")
  expect not tab.is_visible("Spell from the shore.") and log(tab) == ["HEN +12"]
}

test "no clicking, typing or reloading at random breaks the page" {
  set_time_limit(120s)
  open_game().run_random_steps(60)
}

test "Enter still plays the word after a click on an empty part of the page" {
  tab = open_game()
  type_keys(tab, "hen")
  tab.click(css("h1"))
  tab.press("enter")
  expect log(tab) == ["HEN +12"]
}
