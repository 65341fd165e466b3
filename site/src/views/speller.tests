import test_tabs
import ../player { draft, log, message, open_game, play, type_keys }

with test_tabs

test "a word with a letter that isn't on the shore isn't played, and stays to be mended" {
  tab = open_game()
  play(tab, "heard")
  expect log(tab) == []
  expect draft(tab) == "HEARD" and message(tab) == "There's no A on the shore."
  for _ in 0..3 { tab.press("backspace") }
  play(tab, "rd")
  expect log(tab) == ["HERD +16"] and message(tab).starts_with("Sampled H.")
}

// The first shore has two Os, one each of D, E, H and R, and no A or Ä.
test "whatever letter slips into a word, and wherever, it's played as typed or not at all" {
  set_time_limit(120s)
  (word, slip) = (each("HERD", "ODOR"), each("A", "Ä", "D", "O"))
  tab = open_game()
  for at in 0..=word.size {
    typed = "{word[..at]}{slip}{word[at..]}"
    play(tab, typed)
    expect log(tab) == [] or log(tab) == ["{typed} +20"]
    if log(tab).is_empty() {
      expect draft(tab) == typed
      tab.press("escape")
    } else {
      tab.click("Undo")
    }
  }
}
