// Taking a dam down, as a player meets it. The first tests are the ticket's cases, on the first
// lake.
import test_tabs { css, role }
import ./player {
  build_dam, choose, dams_left, log, message, open_game, outlooks, pale_d, pale_p, pale_r, pink_h,
  play, press_all, press_dam, press_dam_by_keyboard, rack, readout_at, take_down, the_n,
  with_no_dam, with_the_n,
}

with test_tabs

test "a chosen dam is previewed as gone, and Escape leaves it standing" {
  tab = open_game()
  expect readout_at(tab, the_n) == ["N · Height 8 · On the shore · under in 9"]
  build_dam(tab, the_n)
  press_dam(tab)
  choose(tab, the_n)
  expect tab.texts(css(".tray .primary")) == ["Take down"] and tab.is_visible("Dam off N")
  expect message(tab) == "This N would go back from 12 to 8." and outlooks(tab) == with_no_dam
  expect readout_at(tab, the_n) == ["N · Dam · Height 12, to be 8 · On the shore · under in 9"]
  expect readout_at(tab, pink_h) == ["H · Height 8 · On the shore · under in 8"]
  tab.press("escape")
  expect outlooks(tab) == with_the_n and dams_left(tab) == "1 left" and log(tab) == ["Dam on N"]
}

test "a dam is taken down by keyboard alone, still counts for Restart, and Undo brings it back" {
  set_time_limit(120s)
  tab = open_game()
  press_dam_by_keyboard(tab)
  press_all(tab, "up left up space enter")
  expect log(tab) == ["Dam on N"]
  for _ in 0..12 { tab.press("tab") }
  press_all(tab, "enter up left up space enter")
  expect message(tab) == "Took the dam off N. Its height is now 8." and dams_left(tab) == "2 left"
  expect readout_at(tab, the_n)[0].starts_with("N · Height 8 · ")
  expect rack(tab) == "DEFHNNOOPRS" and outlooks(tab) == with_no_dam
  expect log(tab) == ["Dam on N", "Dam off N"]
  tab.click("Restart")
  expect tab.is_visible("The 1 dam that you've built here will go.")
  tab.click("Keep playing")
  tab.click("Undo")
  expect readout_at(tab, the_n)[0].starts_with("N · Dam · Height 12 · ")
  expect dams_left(tab) == "1 left" and outlooks(tab) == with_the_n
}

test "a dam comes down after a word, and stays down after a reload and in a second tab" {
  set_time_limit(120s)
  (tab, other) = (open_game(), open_game())
  build_dam(tab, pale_d)
  play(tab, "shore")
  expect outlooks(tab).has("Never reached · under in 9")
  take_down(tab, pale_d)
  freed: List<Text> = [
    "Sampled in SHORE",
    "Reached in 4 · under in 10",
    "Reached in 9 · under in 16",
  ]
  expect outlooks(tab) == freed and rack(tab) == "DGHINNOOPSW"
  expect outlooks(other) == freed and message(other) == "Another tab has changed this lake's dams."
  tab.reload()
  expect outlooks(tab) == freed and rack(tab) == "DGHINNOOPSW"
  expect log(tab) == ["Dam on D", "SHORE +20", "Dam off D"] and log(other) == log(tab)
  play(tab, "wing piano aid")
  expect tab.is_visible("You took every sample in 4 words with 1 dam. That's par.")
  expect tab.is_visible(role(:img, "3 of 3 stars"))
}

test "with none left only a dam can be chosen, and its warning names what it would cut off" {
  tab = open_game()
  build_dam(tab, pale_d)
  build_dam(tab, pale_p)
  expect not tab.is_disabled("Dam, 0 left")
  press_dam(tab)
  expect message(tab) == "Choose a dam to take down."
  expect tab.texts(css(".rack .tile:not(.barred)")) == ["D", "P"]
  choose(tab, the_n)
  expect message(tab) == "Take a dam down first."
  choose(tab, pale_p)
  expect outlooks(tab)[1..] == ["Never reached · under in 14", "Reached in 14 · under in 20"]
  expect tab.texts(css(".message span"))
    == ["This P would go back from 13 to 9.", "Taking this dam down would leave P out of reach!"]
  choose(tab, pale_d)
  expect outlooks(tab)[1..] == ["Reached in 9 · under in 15", "Never reached · under in 21"]

  // A refusal hides neither the warning nor the choice.
  choose(tab, pink_h)
  expect message(tab) == "Take a dam down first. Taking this dam down would leave D out of reach!"
  expect tab.texts(css(".rack [aria-pressed=true]")) == ["D"]
}

test "a complete survey counts every dam that was built, and the stars don't" {
  set_time_limit(120s)
  tab = open_game()
  build_dam(tab, pale_d)
  build_dam(tab, pale_p)
  take_down(tab, pale_d)
  take_down(tab, pale_p)
  build_dam(tab, the_n)
  expect dams_left(tab) == "1 left"
  play(tab, "shore wing pod")
  expect tab.is_visible("You took every sample in 3 words with 3 dams. That's 1 under par!")
  expect tab.is_visible(role(:img, "3 of 3 stars"))
}

test "a covered dam can't be taken down" {
  tab = open_game()
  build_dam(tab, pale_r)
  play(tab, "shore wing pain")
  press_dam(tab)
  choose(tab, pale_r)
  expect message(tab) == "That R has gone under." and dams_left(tab) == "1 left"
  expect tab.is_disabled("Build")
}

test "a save from before dams could be taken down opens as it was" {
  tab = open_game()
  save = """
    \{"site":\{"charted":0},"attempts":[\{"site":\{"charted":0},
    "played":[[38,41,40,30,31]],"dams":[\{"step":1,"patch":21}],"stars":0}]}
    """
  tab.store(:local, "shorelines-of-titan", save)
  tab.reload()
  expect log(tab) == ["SHORE +20", "Dam on N"] and dams_left(tab) == "1 left"
  expect outlooks(tab)[1..] == ["Reached in 3 · under in 6", "Reached in 6 · under in 10"]
}
