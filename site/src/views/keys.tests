// Which keys spell, and which are left to the browser.
import test_tabs { css }
import ../player { draft, log, message, missing, open_game, press_all, press_dam, type_keys }

with test_tabs

test "keys that aren't letters don't spell" {
  tab = open_game()
  for key in ["h", "1", "space", ".", "home", "e"] { tab.press(key) }
  expect draft(tab) == "HE"
}

test "Enter still plays the word after a click on an empty part of the page" {
  tab = open_game()
  type_keys(tab, "hen")
  tab.click(css("h1"))
  tab.press("enter")
  expect log(tab) == ["HEN +12"]
}

test "the browser's own shortcuts don't spell" {
  tab = open_game()
  tab.press("ctrl+f")
  tab.press("shift+S")
  expect draft(tab) == "S"
}

test "a letter that's typed with Option or AltGr is missing, and isn't dropped" {
  set_time_limit(120s)
  (keys, letter) = each(("alt+ø", "ø"), ("ctrl+alt+ł", "ł"))
  tab = open_game()
  press_all(tab, "h o {keys} p enter")
  expect draft(tab) == "HO{letter}P" and missing(tab) == letter and log(tab) == []
  expect message(tab) == "There's no {letter} on the shore."
  press_all(tab, "escape alt+d ctrl+r")
  expect draft(tab) == ""
}

const held_keys = ["alt", "ctrl+alt", "ctrl", "meta", "alt+meta", "ctrl+meta", "ctrl+alt+meta"]

test "with Alt, Ctrl or Command held, only Alt types, and only a letter outside A to Z" {
  set_time_limit(120s)
  tab = open_game()
  tab.set_frame_rate(1)
  for held in held_keys {
    for key in ["ø", "Ł", "ж", "e", "E", "€", "1"] {
      tab.press("{held}+{key}")
      is_typed = held is "alt" | "ctrl+alt" and key is "ø" | "Ł" | "ж"
      expect (held, key, draft(tab)) == (held, key, Text(if is_typed { key } else { "" }))
      if is_typed { tab.press("escape") }
    }
  }
}

test "wherever the focus is, the game's other keys do nothing with Alt, Ctrl or Command held" {
  set_time_limit(120s)
  (is_choosing, focused) =
    each((false, "#word"), (false, "#map"), (true, "#map"), (true, ".rack [aria-pressed=true]"))
  tab = open_game()
  tab.set_frame_rate(1)
  if is_choosing {
    press_dam(tab)
    press_all(tab, "up left space right up")
  } else {
    type_keys(tab, "hop")
  }

  tab.focus(css(focused))
  before = tab.screen()
  for held in ["alt", "ctrl+alt", "ctrl", "meta"] {
    for key in ["enter", "space", "escape", "backspace", "left", "right", "up", "down"] {
      tab.press("{held}+{key}")
      expect (held, key, tab.screen()) == (held, key, before)
    }
  }
}
