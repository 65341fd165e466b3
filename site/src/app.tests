import test_tabs { css, open_tab, wait }

with test_tabs

test "the page opens on a map under an orange sky" {
  tab = open_tab("/")
  wait(100ms)
  sky = tab.color_at(css("canvas"), 5.0, 100.0)
  expect sky.r > sky.g > sky.b
}
