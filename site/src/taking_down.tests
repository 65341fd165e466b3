// Taking a dam down, as a player meets it. The first tests are the ticket's cases, on the first
// lake.
import json
import test_tabs { BrowserTab, css, role }
import ./player {
  build_dam, click_patch, dams_left, log, message, messages, open_game, outlooks, play, press_all,
  press_dam, press_dam_by_keyboard, rack, readout_at, take_down, with_no_dam, with_the_n,
}
import ./rules/ontario { other_n, pale_d, pale_e, pale_f, pale_p, pale_r, pink_h, the_n }
import ./rules/progress { Attempt, Progress }
import ./rules/survey { Step }

with test_tabs

test "a chosen dam is previewed as gone, and Escape leaves it standing" {
  tab = open_game()
  expect readout_at(tab, the_n) == ["N · Height 8 · On the shore · under in 9"]
  build_dam(tab, the_n)
  press_dam(tab)
  click_patch(tab, the_n)
  expect tab.texts(css(".tray .primary")) == ["Take down"] and tab.is_visible("Dam off N")
  expect message(tab) == "This N would go back from 12 to 8." and outlooks(tab) == with_no_dam
  expect readout_at(tab, the_n) == ["N · Dam · Height 12, to be 8 · On the shore · under in 9"]
  expect readout_at(tab, pink_h) == ["H · Height 8 · On the shore · under in 8"]
  tab.press("escape")
  expect outlooks(tab) == with_the_n and dams_left(tab) == "1 left" and log(tab) == ["Dam on N"]
}

test "a dam is taken down by keyboard alone, still counts for Restart, and Undo brings it back" {
  set_time_limit(120s)
  tab = open_game()
  press_dam_by_keyboard(tab)
  press_all(tab, "up left up space enter")
  expect log(tab) == ["Dam on N"]
  for _ in 0..12 { tab.press("tab") }
  press_all(tab, "enter up left up space enter")
  expect message(tab) == "Took the dam off N. Its height is now 8." and dams_left(tab) == "2 left"
  expect readout_at(tab, the_n)[0].starts_with("N · Height 8 · ")
  expect rack(tab) == "DEFHNNOOPRS" and outlooks(tab) == with_no_dam
  expect log(tab) == ["Dam on N", "Dam off N"]
  tab.click("Restart")
  expect tab.is_visible("The 1 dam that you've built here will go.")
  tab.click("Keep playing")
  tab.click("Undo")
  expect readout_at(tab, the_n)[0].starts_with("N · Dam · Height 12 · ")
  expect dams_left(tab) == "1 left" and outlooks(tab) == with_the_n
}

test "with none left only a dam can be chosen, and its warning names what it would cut off" {
  tab = open_game()
  build_dam(tab, pale_d)
  build_dam(tab, pale_p)
  expect not tab.is_disabled("Dam, 0 left")
  press_dam(tab)
  expect message(tab) == "Choose a dam to take down."
  expect tab.texts(css(".rack .tile:not(.barred)")) == ["D", "P"]
  click_patch(tab, the_n)
  expect message(tab) == "Take a dam down first."
  click_patch(tab, pale_p)
  expect outlooks(tab)[1..] == ["Never reached · under in 14", "Reached in 14 · under in 20"]
  expect messages(tab)
    == ["This P would go back from 13 to 9.", "Taking this dam down would leave P out of reach!"]
  click_patch(tab, pale_d)
  expect outlooks(tab)[1..] == ["Reached in 9 · under in 15", "Never reached · under in 21"]

  // A refusal hides neither the warning nor the choice.
  click_patch(tab, pink_h)
  expect message(tab) == "Take a dam down first. Taking this dam down would leave D out of reach!"
  expect tab.texts(css(".rack [aria-pressed=true]")) == ["D"]
}

test "a complete survey counts every dam that was built, and the stars don't" {
  set_time_limit(120s)
  tab = open_game()
  build_dam(tab, pale_d)
  build_dam(tab, pale_p)
  take_down(tab, pale_d)
  take_down(tab, pale_p)
  build_dam(tab, the_n)
  expect dams_left(tab) == "1 left"
  play(tab, "shore wing pod")
  expect tab.is_visible("You took every sample in 3 words with 3 dams. That's 1 under par!")
  expect tab.is_visible(role(:img, "3 of 3 stars"))
}

test "a covered dam can't be taken down" {
  tab = open_game()
  build_dam(tab, pale_r)
  play(tab, "shore wing pain")
  press_dam(tab)
  click_patch(tab, pale_r)
  expect message(tab) == "That R has gone under." and dams_left(tab) == "1 left"
  expect tab.is_disabled("Build")
}

// R's own height is 5, and SHORE leaves the lake beside it at 8.
test "a dam that's holding back the lake is refused, and the choice stays" {
  tab = open_game()
  build_dam(tab, pale_r)
  play(tab, "shore")
  press_dam(tab)
  click_patch(tab, pale_p)
  click_patch(tab, pale_r)
  expect message(tab).starts_with("That dam is holding back the lake.")
  expect tab.texts(css(".rack [aria-pressed=true]")) == ["P"]
  expect tab.texts(css(".rack .barred")) == ["R"] and tab.is_visible("Build")
}

test "with none left, Dam is enabled until both dams are covered" {
  set_time_limit(120s)
  tab = open_game()
  build_dam(tab, pale_r)
  build_dam(tab, pale_f)
  play(tab, "shore wing pain")
  press_dam(tab)
  click_patch(tab, pale_r)
  expect message(tab) == "That R has gone under."
  tab.click("Cancel")
  play(tab, "chain")
  expect tab.is_visible("Play") and tab.is_disabled("Dam, 0 left")
}

test "in the rack Enter chooses a dam and then takes it down, and it can go back there" {
  tab = open_game()
  build_dam(tab, pale_r)
  press_dam(tab)
  tab.press_in("R", "enter")
  expect tab.is_visible("Dam off R") and log(tab) == ["Dam on R"]
  tab.press("enter")
  build_dam(tab, pale_r)
  expect log(tab) == ["Dam on R", "Dam off R", "Dam on R"] and dams_left(tab) == "1 left"
}

test "a hint counts on a dam's being gone only once it has been taken down" {
  tab = open_game()
  build_dam(tab, pale_d)
  press_dam(tab)
  click_patch(tab, pale_d)
  tab.click("Hint")
  expect message(tab) == "The probe can't find a way to finish from here. Try Undo."
  take_down(tab, pale_d)
  tab.click("Hint")
  expect message(tab).starts_with("Try a word")
}

test "the help tells how to take a dam down" {
  tab = open_game()
  tab.click("How to play")
  expect tab.has_text(css(".help"), "press Dam, choose it and take it down")
}

const none_can_go = "No dam is left, and none can be taken down."

test "with none left and both holding back the lake, nothing asks for a dam to be taken down" {
  set_time_limit(120s)
  tab = open_game()
  build_dam(tab, pale_r)
  build_dam(tab, pale_e)
  play(tab, "shore")
  press_dam(tab)
  expect message(tab) == none_can_go
  for (patch, reason) in [
    (pale_r, "That dam is holding back the lake."),
    (the_n, none_can_go),
    (pale_e, "That dam is holding back the lake."),
    (other_n, none_can_go),
  ] {
    click_patch(tab, Size(patch))
    expect message(tab) == reason
  }

  // Enter doesn't ask for a patch either.
  tab.press("enter")
  expect message(tab) == none_can_go and log(tab).size == 3
}

test "with none left and just one holding back the lake, the other is asked for" {
  set_time_limit(120s)
  tab = open_game()
  build_dam(tab, pale_r)
  build_dam(tab, pale_d)
  play(tab, "shore")
  press_dam(tab)
  expect message(tab) == "Choose a dam to take down."
  click_patch(tab, the_n)
  expect message(tab) == "Take a dam down first."
  click_patch(tab, pale_d)
  expect message(tab) == "This D would go back from 12 to 8."
}
