import test_tabs
import ../player { draft, log, message, open_game, play, type_keys }

with test_tabs

test "a word with a letter that isn't on the shore isn't played, and stays to be mended" {
  tab = open_game()
  play(tab, "heard")
  expect log(tab) == []
  expect draft(tab) == "HEARD" and message(tab) == "There's no A on the shore."
  for _ in 0..3 { tab.press("backspace") }
  play(tab, "rd")
  expect log(tab) == ["HERD +16"] and message(tab).starts_with("Sampled H.")
}
