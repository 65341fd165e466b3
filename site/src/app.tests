import test_tabs { css, wait }
import ./player { open_game }

with test_tabs

test "the page opens on a map under an orange sky" {
  tab = open_game()
  wait(500ms)
  sky = tab.color_at(css("canvas"), 5.0, 100.0)
  expect sky.r > sky.g > sky.b
}

test "no clicking, typing or reloading at random breaks the page" {
  set_time_limit(120s)
  open_game().run_random_steps(60)
}
