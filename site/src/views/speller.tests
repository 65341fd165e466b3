// Spelling a word, by typing and by tapping.
import test_tabs { css }
import ../player { click_patch, draft, log, message, missing, open_game, play, rack, type_keys }
import ../rules/ontario { pale_e, pink_h }

with test_tabs

test "the rack has exactly the letters that touch the probe's lake" {
  tab = open_game()
  expect rack(tab) == "DEFHNNOOPRS"
  expect tab.texts(css(".rack .marked")) == ["H"]
}

test "a typed word is previewed, played and reported" {
  tab = open_game()
  type_keys(tab, "shore")
  expect draft(tab) == "SHORE" and message(tab) == "SHORE samples H, and brings 20 units of rain."
  tab.press("enter")
  expect draft(tab) == ""

  // Fifteen units drown R, E and F and fill the lake to a height of 8, where it spills over N and
  // T.
  expect message(tab) == "Sampled H. The lake spilled over. The shore lost 3 letters and gained 3."
  expect rack(tab) == "DGHINNOOPSW"
}

test "letters that aren't a word yet are previewed with their rain" {
  tab = open_game()
  type_keys(tab, "sho")
  expect message(tab) == "Not a word yet. So far, 12 units of rain."
}

test "a refused word brings no rain, and stays to be mended" {
  tab = open_game()
  play(tab, "he")
  expect message(tab) == "A word needs at least 3 letters."
  play(tab, "f")
  expect draft(tab) == "HEF" and message(tab) == "HEF isn't in the word list."
  tab.press("backspace")
  expect draft(tab) == "HE" and rack(tab) == "DEFHNNOOPRS"
  tab.press("escape")
  expect draft(tab) == "" and tab.is_disabled("Play")
}

test "a word can't be played twice" {
  tab = open_game()
  play(tab, "hop hop")
  expect draft(tab) == "HOP" and message(tab) == "You've already played HOP."
}

test "patches can be clicked on the map or in the rack, and clicked again to take them out" {
  tab = open_game()
  for patch in [pink_h, 38, pale_e] { click_patch(tab, patch) }
  tab.click("R")
  expect draft(tab) == "HSER"
  click_patch(tab, 38)
  expect draft(tab) == "HER"
  tab.click("R")
  tab.click("R")

  // Enter plays the word, and doesn't press the last button again.
  tab.press("enter")
  expect draft(tab) == "" and message(tab).starts_with("Sampled H.")
}

test "of two patches with one letter, typing takes the marked one, and a click takes its own" {
  tab = open_game()
  play(tab, "shore wing")
  type_keys(tab, "p")
  expect tab.texts(css(".slots .marked")) == ["P"]
  tab.press("escape")
  tab.click("P")
  expect draft(tab) == "P" and tab.count(css(".slots .marked")) == 0
}

test "a click on a patch that's off the shore says why" {
  tab = open_game()
  click_patch(tab, 13)
  expect message(tab) == "That T doesn't touch the probe's lake."
  click_patch(tab, 37)
  expect message(tab) == "That T has gone under." and draft(tab) == ""
}

test "a letter that isn't on the shore, or has been used up, is missing, and a ninth is refused" {
  tab = open_game()
  type_keys(tab, "a")
  expect draft(tab) == "A" and missing(tab) == "A" and message(tab) == "There's no A on the shore."
  tab.press("backspace")
  type_keys(tab, "ooo")
  expect draft(tab) == "OOO" and missing(tab) == "O"
  expect message(tab) == "You've used every O on the shore."
  tab.press("backspace")
  type_keys(tab, "defhnnp")
  expect draft(tab) == "OODEFHNN" and message(tab) == "A word can have at most 8 letters."
}

test "a word with a letter that isn't on the shore isn't played, and stays to be mended" {
  tab = open_game()
  play(tab, "heard")
  expect log(tab) == []
  expect draft(tab) == "HEARD" and message(tab) == "There's no A on the shore."
  expect missing(tab) == "A" and tab.name_of(css(".missing")) == "A, missing"
  tab.click("Play")
  expect log(tab) == []
  expect draft(tab) == "HEARD" and message(tab) == "There's no A on the shore."
  for _ in 0..3 { tab.press("backspace") }
  play(tab, "rd")
  expect log(tab) == ["HERD +16"] and message(tab).starts_with("Sampled H.")
}

// The first shore has two Os, one each of D, E, H and R, and no A or Ä.
test "whatever letter slips into a word, and wherever, it's played as typed or not at all" {
  set_time_limit(120s)
  (word, slip) = (each("HERD", "ODOR"), each("A", "Ä", "D", "O"))
  tab = open_game()
  tab.set_frame_rate(1)
  for at in 0..=word.size {
    typed = "{word[..at]}{slip}{word[at..]}"
    play(tab, typed)
    expect log(tab) == [] or log(tab) == ["{typed} +20"]
    if log(tab).is_empty() {
      expect draft(tab) == typed
      tab.press("escape")
    } else {
      tab.click("Undo")
    }
  }
}

test "a missing letter takes the patch that a tap frees" {
  tab = open_game()
  play(tab, "shoree")
  expect log(tab) == [] and tab.texts(css(".slots > .missing:nth-child(6)")) == ["E"]
  expect missing(tab) == "E" and message(tab) == "You've used every E on the shore."
  tab.click("E")
  expect draft(tab) == "SHORE" and missing(tab) == ""
  tab.press("enter")
  expect log(tab) == ["SHORE +20"]
}

test "the message is about the first missing letter, and they all count toward the eight" {
  tab = open_game()
  type_keys(tab, "zebrasss")
  expect missing(tab) == "ZBASS" and message(tab) == "There's no Z on the shore."
  type_keys(tab, "ha")
  tab.click("D")
  expect draft(tab) == "ZEBRASSS"
  expect message(tab) == "A word can have at most 8 letters. There's no Z on the shore."
  tab.press("enter")
  expect draft(tab) == "ZEBRASSS" and message(tab) == "There's no Z on the shore."
}

test "a missing letter goes when the word is cleared, or a hint replaces it" {
  tab = open_game()
  play(tab, "shore wing piano")
  type_keys(tab, "azi")
  tab.click("Hint")
  expect draft(tab) == "AI" and missing(tab) == ""
  type_keys(tab, "z")
  tab.press("escape")
  expect draft(tab) == ""
  type_keys(tab, "z")
  tab.click("Undo")
  expect draft(tab) == ""
}
