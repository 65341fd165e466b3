// Building a dam and taking one down, on Ontario Lacus. choosing.tests has how its patch is chosen.
import test_tabs { css, role }
import ./player {
  build_dam, click_patch, dams_left, log, message, open_game, outlooks, play, press_all, press_dam,
  press_dam_by_keyboard, rack, readout_at, take_down, with_no_dam, with_the_n,
}
import ./rules/ontario { pale_d, pale_p, pale_r, pink_h, the_n }

with test_tabs

test "a dam is previewed before it's built, and Escape builds nothing" {
  tab = open_game()
  press_dam(tab)
  expect outlooks(tab) == with_no_dam and tab.is_disabled("Build")
  click_patch(tab, the_n)
  expect outlooks(tab) == with_the_n and message(tab) == "A dam would raise this N from 8 to 12."
  expect readout_at(tab, the_n)[0].starts_with("N · Height 8, to be 12")
  expect readout_at(tab, pink_h) == ["H · Height 8 · On the shore · under in 6"]
  tab.press("escape")
  expect outlooks(tab) == with_no_dam and dams_left(tab) == "2 left" and log(tab) == []
}

test "a good dam beats par" {
  tab = open_game()
  build_dam(tab, the_n)
  expect outlooks(tab) == with_the_n and message(tab) == "Built a dam on N. Its height is now 12."
  expect readout_at(tab, the_n)[0].starts_with("N · Dam · Height 12 · On the shore")
  expect rack(tab) == "DEFHNNOOPRS" and dams_left(tab) == "1 left"
  play(tab, "shore wing")
  expect rack(tab) == "CDGINNNOOPW"
  play(tab, "pod")
  expect tab.is_visible(role(:img, "3 of 3 stars")) and tab.is_disabled("Dam, 1 left")
  expect tab.is_visible("You took every sample in 3 words with 1 dam. That's 1 under par!")
  expect tab.texts(css(".word-count")) == ["3 · par 4"]
  expect log(tab) == ["Dam on N", "SHORE +20", "WING +16", "POD +12"]
  tab.click("Play again")
  expect outlooks(tab) == with_no_dam and dams_left(tab) == "2 left"
}

test "a sampled letter can take a dam, and moves down the tide chart if it then lasts longest" {
  tab = open_game()
  play(tab, "shore")
  press_dam(tab)
  click_patch(tab, pink_h)
  expect message(tab) == "A dam would raise this H from 8 to 12."
  tab.click("Build")
  expect outlooks(tab)
    == ["Reached in 4 · under in 9", "Reached in 9 · under in 15", "Sampled in SHORE"]
}

test "a dammed letter lasts longer, and a covered dam stays spent" {
  tab = open_game()
  build_dam(tab, pale_r)
  expect readout_at(tab, pale_r)[0].starts_with("R · Dam · Height 9")
  play(tab, "shore")
  expect rack(tab) == "DGHINNOOPRSW"
  play(tab, "wing pain")
  expect readout_at(tab, pale_r)[0].starts_with("R · Dam · Height 9 · Under a depth of")
  expect outlooks(tab)[2] == "On the shore · under in 7" and dams_left(tab) == "1 left"
}

test "a chosen dam is previewed as gone, and Escape leaves it standing" {
  tab = open_game()
  expect readout_at(tab, the_n) == ["N · Height 8 · On the shore · under in 9"]
  build_dam(tab, the_n)
  press_dam(tab)
  click_patch(tab, the_n)
  expect tab.texts(css(".tray .primary")) == ["Take down"] and tab.is_visible("Dam off N")
  expect message(tab) == "This N would go back from 12 to 8." and outlooks(tab) == with_no_dam
  expect readout_at(tab, the_n) == ["N · Dam · Height 12, to be 8 · On the shore · under in 9"]
  expect readout_at(tab, pink_h) == ["H · Height 8 · On the shore · under in 8"]
  tab.press("escape")
  expect outlooks(tab) == with_the_n and dams_left(tab) == "1 left" and log(tab) == ["Dam on N"]
}

test "a dam is taken down by keyboard alone, still counts for Restart, and Undo brings it back" {
  set_time_limit(120s)
  tab = open_game()
  press_dam_by_keyboard(tab)
  press_all(tab, "up left up space enter")
  expect log(tab) == ["Dam on N"]
  for _ in 0..12 { tab.press("tab") }
  press_all(tab, "enter up left up space enter")
  expect message(tab) == "Took the dam off N. Its height is now 8." and dams_left(tab) == "2 left"
  expect readout_at(tab, the_n)[0].starts_with("N · Height 8 · ")
  expect rack(tab) == "DEFHNNOOPRS" and outlooks(tab) == with_no_dam
  expect log(tab) == ["Dam on N", "Dam off N"]
  tab.click("Restart")
  expect tab.is_visible("The 1 dam that you've built here will go.")
  tab.click("Keep playing")
  tab.click("Undo")
  expect readout_at(tab, the_n)[0].starts_with("N · Dam · Height 12 · ")
  expect dams_left(tab) == "1 left" and outlooks(tab) == with_the_n
}

test "a covered dam can't be taken down" {
  tab = open_game()
  build_dam(tab, pale_r)
  play(tab, "shore wing pain")
  press_dam(tab)
  click_patch(tab, pale_r)
  expect message(tab) == "That R has gone under." and dams_left(tab) == "1 left"
  expect tab.is_disabled("Build")
}

// R's own height is 5, and SHORE leaves the lake beside it at 8.
test "a dam that's holding back the lake is refused, and the choice stays" {
  tab = open_game()
  build_dam(tab, pale_r)
  play(tab, "shore")
  press_dam(tab)
  click_patch(tab, pale_p)
  click_patch(tab, pale_r)
  expect message(tab).starts_with("That dam is holding back the lake.")
  expect tab.texts(css(".rack [aria-pressed=true]")) == ["P"]
  expect tab.texts(css(".rack .barred")) == ["R"] and tab.is_visible("Build")
}

test "a complete survey counts every dam that was built, and the stars don't" {
  set_time_limit(120s)
  tab = open_game()
  build_dam(tab, pale_d)
  build_dam(tab, pale_p)
  take_down(tab, pale_d)
  take_down(tab, pale_p)
  build_dam(tab, the_n)
  expect dams_left(tab) == "1 left"
  play(tab, "shore wing pod")
  expect tab.is_visible("You took every sample in 3 words with 3 dams. That's 1 under par!")
  expect tab.is_visible(role(:img, "3 of 3 stars"))
}
