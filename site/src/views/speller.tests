import test_tabs { css }
import ../player { choose_lake, click_patch, draft, log, message, missing, open_game, play, press_all, press_dam, type_keys }
import ../rules/ontario { far_i }

with test_tabs

test "a word with a letter that isn't on the shore isn't played, and stays to be mended" {
  tab = open_game()
  play(tab, "heard")
  expect log(tab) == []
  expect draft(tab) == "HEARD" and message(tab) == "There's no A on the shore."
  expect missing(tab) == "A" and tab.name_of(css(".missing")) == "A, missing"
  tab.click("Play")
  expect log(tab) == []
  expect draft(tab) == "HEARD" and message(tab) == "There's no A on the shore."
  for _ in 0..3 { tab.press("backspace") }
  play(tab, "rd")
  expect log(tab) == ["HERD +16"] and message(tab).starts_with("Sampled H.")
}

// The first shore has two Os, one each of D, E, H and R, and no A or Ä.
test "whatever letter slips into a word, and wherever, it's played as typed or not at all" {
  set_time_limit(120s)
  (word, slip) = (each("HERD", "ODOR"), each("A", "Ä", "D", "O"))
  tab = open_game()
  tab.set_frame_rate(1)
  for at in 0..=word.size {
    typed = "{word[..at]}{slip}{word[at..]}"
    play(tab, typed)
    expect log(tab) == [] or log(tab) == ["{typed} +20"]
    if log(tab).is_empty() {
      expect draft(tab) == typed
      tab.press("escape")
    } else {
      tab.click("Undo")
    }
  }
}

test "a missing letter takes the patch that a tap frees" {
  tab = open_game()
  play(tab, "shoree")
  expect log(tab) == [] and tab.texts(css(".slots > .missing:nth-child(6)")) == ["E"]
  expect missing(tab) == "E" and message(tab) == "You've used every E on the shore."
  tab.click("E")
  expect draft(tab) == "SHORE" and missing(tab) == ""
  tab.press("enter")
  expect log(tab) == ["SHORE +20"]
}

test "the message is about the first missing letter, and they all count toward the eight" {
  tab = open_game()
  type_keys(tab, "zebrasss")
  expect missing(tab) == "ZBASS" and message(tab) == "There's no Z on the shore."
  type_keys(tab, "ha")
  tab.click("D")
  expect draft(tab) == "ZEBRASSS"
  expect message(tab) == "A word can have at most 8 letters. There's no Z on the shore."
  tab.press("enter")
  expect draft(tab) == "ZEBRASSS" and message(tab) == "There's no Z on the shore."
}

test "a missing letter goes when the word is cleared, or a hint replaces it" {
  tab = open_game()
  play(tab, "shore wing piano")
  type_keys(tab, "azi")
  tab.click("Hint")
  expect draft(tab) == "AI" and missing(tab) == ""
  type_keys(tab, "z")
  tab.press("escape")
  expect draft(tab) == ""
  type_keys(tab, "z")
  tab.click("Undo")
  expect draft(tab) == ""
}

test "the warning stays when a tap is refused" {
  tab = open_game()
  play(tab, "den")
  type_keys(tab, "spoon")
  click_patch(tab, far_i)
  expect tab.is_visible("That I doesn't touch the probe's lake.")
  expect tab.is_visible("SPOON would drown H unsampled!")
}

test "the warning stays when there's no hint to give" {
  tab = open_game()
  choose_lake(tab, "Punga Mare")
  play(tab, "apt fit rote")
  type_keys(tab, "ace")
  tab.click("Hint")
  expect tab.is_visible("The probe can't find a way to finish from here. Try Undo.")
  expect tab.is_visible("ACE would drown X unsampled!")
}

test "the warning stays when a ninth letter is refused" {
  tab = open_game()
  play(tab, "den")
  type_keys(tab, "snoopingz")
  expect tab.is_visible("A word can have at most 8 letters.")
  expect tab.is_visible("SNOOPING would drown H unsampled!")
}

test "a letter that's typed with Option or AltGr is missing, and isn't dropped" {
  set_time_limit(120s)
  (keys, letter) = each(("alt+ø", "ø"), ("ctrl+alt+ł", "ł"))
  tab = open_game()
  press_all(tab, "h o {keys} p enter")
  expect draft(tab) == "HO{letter}P" and missing(tab) == letter and log(tab) == []
  expect message(tab) == "There's no {letter} on the shore."
  press_all(tab, "escape alt+d ctrl+r")
  expect draft(tab) == ""
}

const held_keys = ["alt", "ctrl+alt", "ctrl", "meta", "alt+meta", "ctrl+meta", "ctrl+alt+meta"]

test "with Alt, Ctrl or Command held, only Alt types, and only a letter outside A to Z" {
  set_time_limit(120s)
  tab = open_game()
  tab.set_frame_rate(1)
  for held in held_keys {
    for key in ["ø", "Ł", "ж", "e", "E", "€", "1"] {
      tab.press("{held}+{key}")
      is_typed = held is "alt" | "ctrl+alt" and key is "ø" | "Ł" | "ж"
      expect (held, key, draft(tab)) == (held, key, Text(if is_typed { key } else { "" }))
      if is_typed { tab.press("escape") }
    }
  }
}

test "wherever the focus is, the game's other keys do nothing with Alt, Ctrl or Command held" {
  set_time_limit(120s)
  (is_siting, focused) =
    each((false, "#word"), (false, "#map"), (true, "#map"), (true, ".rack [aria-pressed=true]"))
  tab = open_game()
  tab.set_frame_rate(1)
  if is_siting {
    press_dam(tab)
    press_all(tab, "up left space right up")
  } else {
    type_keys(tab, "hop")
  }

  tab.focus(css(focused))
  before = tab.screen()
  for held in ["alt", "ctrl+alt", "ctrl", "meta"] {
    for key in ["enter", "space", "escape", "backspace", "left", "right", "up", "down"] {
      tab.press("{held}+{key}")
      expect (held, key, tab.screen()) == (held, key, before)
    }
  }
}
