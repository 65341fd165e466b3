// Choosing a dam's patch: the keys, the refusals, and what ends the choosing.
import test_tabs
import ./player {
  build_dam, click_patch, confirm_restart, dams_left, draft, log, message, open_game, outlooks,
  play, press_all, press_dam, press_dam_by_keyboard, restart, type_keys, visit_lake, with_no_dam,
  with_the_n,
}
import ./rules/ontario { far_i, other_n, pale_d, pale_e, pale_f, pale_r, pink_h, the_n }
import ./stored { save_of, store }

with test_tabs

test "Dam clears the word, letters then spell nothing, and the warning goes by the dam" {
  tab = open_game()
  type_keys(tab, "person")
  expect message(tab) == "PERSON brings 24 units of rain."
  press_dam(tab)
  click_patch(tab, the_n)
  type_keys(tab, "hen")
  tab.press("enter")
  expect draft(tab) == "" and log(tab) == ["Dam on N"]
  type_keys(tab, "person")
  expect message(tab) == "PERSON would drown H unsampled!"
}

test "a dam can be chosen on the map, chosen again and built, by keyboard alone" {
  tab = open_game()
  press_dam_by_keyboard(tab)
  press_all(tab, "enter up left space")
  expect message(tab) == "This dam would leave P out of reach!" and log(tab) == []
  press_all(tab, "left space")
  expect message(tab)
    == "That P doesn't touch the probe's lake. This dam would leave P out of reach!"

  // Letters and Backspace neither spell nor lose the place on the map.
  press_all(tab, "s backspace right up space")
  expect outlooks(tab) == with_the_n
  press_all(tab, "right enter")
  expect log(tab) == ["Dam on N"] and outlooks(tab) == with_the_n
  play(tab, "hen")
  expect log(tab) == ["Dam on N", "HEN +12"]
}

test "in the rack Enter chooses a letter and then builds, and on Cancel it cancels" {
  tab = open_game()
  press_dam_by_keyboard(tab)
  press_all(tab, "tab tab enter")
  expect tab.is_focused("D") and tab.is_visible("Dam on D") and log(tab) == []
  press_all(tab, "tab enter")
  expect tab.is_visible("Dam on E") and log(tab) == []
  tab.press("enter")
  expect log(tab) == ["Dam on E"]
  press_dam(tab)
  click_patch(tab, the_n)
  press_all(tab, "tab enter")
  expect log(tab) == ["Dam on E"] and tab.is_visible("Play")
}

test "in the rack Enter chooses a dam and then takes it down, and it can go back there" {
  tab = open_game()
  build_dam(tab, pale_r)
  press_dam(tab)
  tab.press_in("R", "enter")
  expect tab.is_visible("Dam off R") and log(tab) == ["Dam on R"]
  tab.press("enter")
  build_dam(tab, pale_r)
  expect log(tab) == ["Dam on R", "Dam off R", "Dam on R"] and dams_left(tab) == "1 left"
}

test "patches that can't take a dam are refused, and there's no third dam" {
  tab = open_game()
  build_dam(tab, the_n)
  press_dam(tab)
  for (patch, reason) in [
    (pink_h, "That H has to be sampled first."),
    (far_i, "That I doesn't touch the probe's lake."),
    (36, "That R has gone under."),
  ] {
    click_patch(tab, Size(patch))
    expect message(tab) == reason
    tab.press("enter")
    expect message(tab) == "Choose a patch for the dam first." and log(tab) == ["Dam on N"]
  }

  tab.click("R")
  tab.click("Build")
  expect outlooks(tab)
    == ["On the shore · under in 5", "Reached in 5 · under in 9", "Reached in 8 · under in 13"]
  press_dam(tab)
  click_patch(tab, pale_d)
  expect message(tab) == "Take a dam down first." and tab.is_disabled("Build")
  tab.click("Restart")
  expect tab.is_visible("The 2 dams that you've built here will go.")
  confirm_restart(tab)
  expect outlooks(tab) == with_no_dam and dams_left(tab) == "2 left" and log(tab) == []
}

test "with none left, Dam is enabled until both dams are covered" {
  set_time_limit(120s)
  tab = open_game()
  build_dam(tab, pale_r)
  build_dam(tab, pale_f)
  play(tab, "shore wing pain")
  press_dam(tab)
  click_patch(tab, pale_r)
  expect message(tab) == "That R has gone under."
  tab.click("Cancel")
  play(tab, "chain")
  expect tab.is_visible("Play") and tab.is_disabled("Dam, 0 left")
}

test "with none left and just one holding back the lake, the other is asked for" {
  set_time_limit(120s)
  tab = open_game()
  build_dam(tab, pale_r)
  build_dam(tab, pale_d)
  play(tab, "shore")
  press_dam(tab)
  expect message(tab) == "Choose a dam to take down."
  click_patch(tab, the_n)
  expect message(tab) == "Take a dam down first."
  click_patch(tab, pale_d)
  expect message(tab) == "This D would go back from 12 to 8."
}

const none_can_go = "No dam is left, and none can be taken down."

test "with none left and both holding back the lake, nothing asks for a dam to be taken down" {
  set_time_limit(120s)
  tab = open_game()
  build_dam(tab, pale_r)
  build_dam(tab, pale_e)
  play(tab, "shore")
  press_dam(tab)
  expect message(tab) == none_can_go
  for (patch, reason) in [
    (pale_r, "That dam is holding back the lake."),
    (the_n, none_can_go),
    (pale_e, "That dam is holding back the lake."),
    (other_n, none_can_go),
  ] {
    click_patch(tab, Size(patch))
    expect message(tab) == reason
  }

  // Enter doesn't ask for a patch either.
  tab.press("enter")
  expect message(tab) == none_can_go and log(tab).size == 3
}

test "with one dam covered and the other holding back the lake, each has its own reason" {
  set_time_limit(120s)
  tab = open_game()
  build_dam(tab, pale_r)
  build_dam(tab, pale_f)
  play(tab, "shore wing pain")
  press_dam(tab)
  expect message(tab) == none_can_go
  click_patch(tab, pale_f)
  expect message(tab) == "That dam is holding back the lake."
  click_patch(tab, pale_r)
  expect message(tab) == "That R has gone under."
}

table Ending   | log_after: Str {
  cancel       | "HEN +12"
  hint         | "HEN +12"
  undo         | ""
  restart      | ""
  another_lake | ""
  reload       | "HEN +12"
  another_tab  | "Dam on R"
}

test "whatever else ends the choosing builds nothing" {
  set_time_limit(120s)
  ending = Ending.all[each(0..Ending.all.size)]
  tab = open_game()
  play(tab, "hen")
  press_dam(tab)
  click_patch(tab, pale_d)
  match ending {
    :cancel => tab.click("Cancel")
    :hint => tab.click("Hint")
    :undo => tab.click("Undo")
    :restart => restart(tab)
    :another_lake => visit_lake(tab, "Kivu Lacus")
    :reload => tab.reload()
    :another_tab => store(tab, save_of([:dam(pale_r)]))
  }

  expect tab.is_visible("Play") and log(tab).join(", ") == ending.log_after
  expect not outlooks(tab).any(outlook => outlook.starts_with("Never reached"))

  // With the dam that was chosen, there would be no way to finish.
  if ending == :hint { expect message(tab).starts_with("Try a word") }
  tab.press("enter")
  expect log(tab).join(", ") == ending.log_after
}

test "Restart counts words and dams, and the choice outlasts a no" {
  tab = open_game()
  play(tab, "hen")
  build_dam(tab, the_n)
  press_dam(tab)
  click_patch(tab, pale_d)
  tab.click("Restart")
  expect tab.is_visible(
    "The 1 word that you've played and the 1 dam that you've built here will go."
  )
  tab.press("escape")
  tab.press("enter")
  expect log(tab) == ["HEN +12", "Dam on N", "Dam on D"]
}
