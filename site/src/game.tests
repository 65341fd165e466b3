import test_tabs
import ./player { log, open_game, play }

with test_tabs

test "a word in a second tab follows the first tab's words" {
  set_time_limit(120s)
  (tab, other) = (open_game(), open_game())
  play(tab, "shore")
  play(other, "hop")
  tab.reload()
  expect log(tab) == ["SHORE +20", "HOP +12"]
}
