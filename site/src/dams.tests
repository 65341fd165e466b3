// Dams, as a player meets them. The first tests are the ticket's cases, on the first lake.
import test_tabs { BrowserTab, css, role }
import ./player {
  build_dam, choose_lake, click_patch, click_patch_on, confirm_restart, dams_left, draft,
  first_choosable, log, message, open_game, outlooks, play, press_all, press_dam,
  press_dam_by_keyboard, prompt, rack, readout_at, restart, title, type_keys, with_no_dam,
  with_the_n,
}
import ./rules/lakes
import ./rules/ontario { far_i, pale_d, pale_r, pink_h, the_n }
import ./stored { reload_with, save_of, store }

with test_tabs

test "a chosen dam is previewed, and Escape builds nothing" {
  tab = open_game()
  press_dam(tab)
  expect outlooks(tab) == with_no_dam and tab.is_disabled("Build")
  click_patch(tab, the_n)
  expect outlooks(tab) == with_the_n and message(tab) == "A dam would raise this N from 8 to 12."
  expect readout_at(tab, the_n)[0].starts_with("N · Height 8, to be 12")
  expect readout_at(tab, pink_h) == ["H · Height 8 · On the shore · under in 6"]
  tab.press("escape")
  expect outlooks(tab) == with_no_dam and dams_left(tab) == "2 left" and log(tab) == []
}

test "a good dam beats par" {
  tab = open_game()
  build_dam(tab, the_n)
  expect outlooks(tab) == with_the_n and message(tab) == "Built a dam on N. Its height is now 12."
  expect readout_at(tab, the_n)[0].starts_with("N · Dam · Height 12 · On the shore")
  expect rack(tab) == "DEFHNNOOPRS" and dams_left(tab) == "1 left"
  play(tab, "shore wing")
  expect rack(tab) == "CDGINNNOOPW"
  play(tab, "pod")
  expect tab.is_visible(role(:img, "3 of 3 stars")) and tab.is_disabled("Dam, 1 left")
  expect tab.is_visible("You took every sample in 3 words with 1 dam. That's 1 under par!")
  expect tab.texts(css(".word-count")) == ["3 · par 4"]
  expect log(tab) == ["Dam on N", "SHORE +20", "WING +16", "POD +12"]
  tab.click("Play again")
  expect outlooks(tab) == with_no_dam and dams_left(tab) == "2 left"
}

test "Dam clears the word, letters then spell nothing, and the warning goes by the dam" {
  tab = open_game()
  type_keys(tab, "person")
  expect message(tab) == "PERSON brings 24 units of rain."
  press_dam(tab)
  click_patch(tab, the_n)
  type_keys(tab, "hen")
  tab.press("enter")
  expect draft(tab) == "" and log(tab) == ["Dam on N"]
  type_keys(tab, "person")
  expect message(tab) == "PERSON would drown H unsampled!"
}

test "a dam that cuts a letter off gets a warning, which a refusal doesn't hide" {
  tab = open_game()
  press_dam(tab)
  click_patch(tab, pale_d)
  expect outlooks(tab).has("Never reached · under in 14")
  expect message(tab) == "This dam would leave P out of reach!"
  click_patch(tab, pink_h)
  expect message(tab) == "That H has to be sampled first. This dam would leave P out of reach!"
  expect tab.texts(css(".rack [aria-pressed=true]")) == ["D"]
  tab.click("Build")
  tab.click("Hint")
  expect message(tab) == "The probe can't find a way to finish from here. Try Undo."
}

test "patches that can't take a dam are refused, and there's no third dam" {
  tab = open_game()
  build_dam(tab, the_n)
  press_dam(tab)
  for (patch, reason) in [
    (pink_h, "That H has to be sampled first."),
    (far_i, "That I doesn't touch the probe's lake."),
    (36, "That R has gone under."),
  ] {
    click_patch(tab, Size(patch))
    expect message(tab) == reason
    tab.press("enter")
    expect message(tab) == "Choose a patch for the dam first." and log(tab) == ["Dam on N"]
  }

  tab.click("R")
  tab.click("Build")
  expect outlooks(tab)
    == ["On the shore · under in 5", "Reached in 5 · under in 9", "Reached in 8 · under in 13"]
  press_dam(tab)
  click_patch(tab, pale_d)
  expect message(tab) == "Take a dam down first." and tab.is_disabled("Build")
  tab.click("Restart")
  expect tab.is_visible("The 2 dams that you've built here will go.")
  confirm_restart(tab)
  expect outlooks(tab) == with_no_dam and dams_left(tab) == "2 left" and log(tab) == []
}

test "a dammed letter lasts longer, and a covered dam stays spent" {
  tab = open_game()
  build_dam(tab, pale_r)
  expect readout_at(tab, pale_r)[0].starts_with("R · Dam · Height 9")
  play(tab, "shore")
  expect rack(tab) == "DGHINNOOPRSW"
  play(tab, "wing pain")
  expect readout_at(tab, pale_r)[0].starts_with("R · Dam · Height 9 · Under a depth of")
  expect outlooks(tab)[2] == "On the shore · under in 7" and dams_left(tab) == "1 left"
}

test "a dam can be chosen on the map, chosen again and built, by keyboard alone" {
  tab = open_game()
  press_dam_by_keyboard(tab)
  press_all(tab, "enter up left space")
  expect message(tab) == "This dam would leave P out of reach!" and log(tab) == []
  press_all(tab, "left space")
  expect message(tab)
    == "That P doesn't touch the probe's lake. This dam would leave P out of reach!"

  // Letters and Backspace neither spell nor lose the place on the map.
  press_all(tab, "s backspace right up space")
  expect outlooks(tab) == with_the_n
  press_all(tab, "right enter")
  expect log(tab) == ["Dam on N"] and outlooks(tab) == with_the_n
  play(tab, "hen")
  expect log(tab) == ["Dam on N", "HEN +12"]
}

test "in the rack Enter chooses a letter and then builds, and on Cancel it cancels" {
  tab = open_game()
  press_dam_by_keyboard(tab)
  press_all(tab, "tab tab enter")
  expect tab.is_focused("D") and tab.is_visible("Dam on D") and log(tab) == []
  press_all(tab, "tab enter")
  expect tab.is_visible("Dam on E") and log(tab) == []
  tab.press("enter")
  expect log(tab) == ["Dam on E"]
  press_dam(tab)
  click_patch(tab, the_n)
  press_all(tab, "tab enter")
  expect log(tab) == ["Dam on E"] and tab.is_visible("Play")
}

table Ending   | log_after: Str {
  cancel       | "HEN +12"
  hint         | "HEN +12"
  undo         | ""
  restart      | ""
  another_lake | ""
  reload       | "HEN +12"
  another_tab  | "Dam on R"
}

test "whatever else ends the choosing builds nothing" {
  set_time_limit(120s)
  ending = Ending.all[each(0..Ending.all.size)]
  tab = open_game()
  play(tab, "hen")
  press_dam(tab)
  click_patch(tab, pale_d)
  match ending {
    :cancel => tab.click("Cancel")
    :hint => tab.click("Hint")
    :undo => tab.click("Undo")
    :restart => restart(tab)
    :another_lake => choose_lake(tab, "Kivu Lacus")
    :reload => tab.reload()
    :another_tab => store(tab, save_of([:dam(pale_r)]))
  }

  expect tab.is_visible("Play") and log(tab).join(", ") == ending.log_after
  expect not outlooks(tab).any(outlook => outlook.starts_with("Never reached"))

  // With the dam that was chosen, there would be no way to finish.
  if ending == :hint { expect message(tab).starts_with("Try a word") }
  tab.press("enter")
  expect log(tab).join(", ") == ending.log_after
}

test "Restart counts words and dams, and the choice outlasts a no" {
  tab = open_game()
  play(tab, "hen")
  build_dam(tab, the_n)
  press_dam(tab)
  click_patch(tab, pale_d)
  tab.click("Restart")
  expect tab.is_visible(
    "The 1 word that you've played and the 1 dam that you've built here will go."
  )
  tab.press("escape")
  tab.press("enter")
  expect log(tab) == ["HEN +12", "Dam on N", "Dam on D"]
}

test "a daily or uncharted lake with only a dam is listed under Lakes" {
  set_time_limit(120s)
  tab = open_game()
  reload_with(tab, `{"site":` + each(`{"uncharted":7}`, `{"daily":"2027-01-09"}`) + "}")
  name = title(tab)
  press_dam(tab)
  tab.click(first_choosable())
  tab.click("Build")
  choose_lake(tab, "Kivu Lacus")
  choose_lake(tab, name)
  expect log(tab).size == 1 and dams_left(tab) == "1 left"
}

test "the help explains dams" {
  tab = open_game()
  tab.click("How to play")
  expect tab.is_visible("Steer the flood with dams.")
}

// After PART and FORCE, Punga Mare's shore has this A and this C, both of height 9.
const punga_a = 52
const punga_c = 67

fn choose_on_punga(patch: Size) -> BrowserTab {
  tab = open_game()
  choose_lake(tab, "Punga Mare")
  play(tab, "part force")
  press_dam(tab)
  click_patch_on(tab, lakes.all[6].chart().land, patch)
  tab
}

test "a dam gets a warning if a letter would come and go during the shortest word" {
  set_time_limit(120s)
  tab = choose_on_punga(punga_a)
  expect message(tab) == "This dam would leave X out of reach!"
  expect outlooks(tab)[1] == "Reached in 2 · under in 3"
  tab.click("Build")
  expect log(tab).last() == "Dam on A"
  expect prompt(tab)
    == "Spell a word with the pale letters. As things stand, no word can reach the pink X."
}

test "a dam gets no warning if the letter outlasts the shortest word" {
  set_time_limit(120s)
  tab = choose_on_punga(punga_c)
  expect message(tab) == "A dam would raise this C from 9 to 13."
  expect outlooks(tab)[1] == "Reached in 2 · under in 4"
  tab.click("Build")
  expect prompt(tab)
    == "Spell a word with the pale letters. Rain will bring the shore to the pink X."
}
