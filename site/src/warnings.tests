// The warnings of a word or a dam that would cost a pink letter, and the prompt once one is out of
// reach.
import test_tabs { BrowserTab, css }
import ./player {
  build_dam, click_patch, click_patch_on, log, message, messages, open_game, outlooks, play,
  press_dam, prompt, type_keys, visit_lake,
}
import ./rules/lakes
import ./rules/ontario { far_i, pale_d, pale_p, pink_h, the_n }

with test_tabs

test "the warning stays when a tap is refused" {
  tab = open_game()
  play(tab, "den")
  type_keys(tab, "spoon")
  click_patch(tab, far_i)
  expect tab.is_visible("That I doesn't touch the probe's lake.")
  expect tab.is_visible("SPOON would drown H unsampled!")
}

test "the warning stays when there's no hint to give" {
  tab = open_game()
  visit_lake(tab, "Punga Mare")
  play(tab, "apt fit rote")
  type_keys(tab, "ace")
  tab.click("Hint")
  expect tab.is_visible("The probe can't find a way to finish from here. Try Undo.")
  expect tab.is_visible("ACE would drown X unsampled!")
}

test "the warning stays when a ninth letter is refused" {
  tab = open_game()
  play(tab, "den")
  type_keys(tab, "snoopingz")
  expect tab.is_visible("A word can have at most 8 letters.")
  expect tab.is_visible("SNOOPING would drown H unsampled!")
}

test "a dam that leaves a letter out of reach gets a warning, which a refusal doesn't hide" {
  tab = open_game()
  press_dam(tab)
  click_patch(tab, pale_d)
  expect outlooks(tab).has("Never reached · under in 14")
  expect message(tab) == "This dam would leave P out of reach!"
  click_patch(tab, pink_h)
  expect message(tab) == "That H has to be sampled first. This dam would leave P out of reach!"
  expect tab.texts(css(".rack [aria-pressed=true]")) == ["D"]
  tab.click("Build")
  tab.click("Hint")
  expect message(tab) == "The probe can't find a way to finish from here. Try Undo."
}

// After PART and FORCE, Punga Mare's shore has this A and this C, both of height 9.
const punga_a = 52
const punga_c = 67

fn choose_on_punga(patch: Size) -> BrowserTab {
  tab = open_game()
  visit_lake(tab, "Punga Mare")
  play(tab, "part force")
  press_dam(tab)
  click_patch_on(tab, lakes.all[6].chart().land, patch)
  tab
}

test "a dam gets a warning if a letter would come and go during the shortest word" {
  set_time_limit(120s)
  tab = choose_on_punga(punga_a)
  expect message(tab) == "This dam would leave X out of reach!"
  expect outlooks(tab)[1] == "Reached in 2 · under in 3"
  tab.click("Build")
  expect log(tab).last() == "Dam on A"
  expect prompt(tab)
    == "Spell a word with the pale letters. As things stand, no word can reach the pink X."
}

test "a dam gets no warning if the letter outlasts the shortest word" {
  set_time_limit(120s)
  tab = choose_on_punga(punga_c)
  expect message(tab) == "A dam would raise this C from 9 to 13."
  expect outlooks(tab)[1] == "Reached in 2 · under in 4"
  tab.click("Build")
  expect prompt(tab)
    == "Spell a word with the pale letters. Rain will bring the shore to the pink X."
}

test "with none left only a dam can be chosen, and its warning names what it leaves out of reach" {
  tab = open_game()
  build_dam(tab, pale_d)
  build_dam(tab, pale_p)
  expect not tab.is_disabled("Dam, 0 left")
  press_dam(tab)
  expect message(tab) == "Choose a dam to take down."
  expect tab.texts(css(".rack .tile:not(.barred)")) == ["D", "P"]
  click_patch(tab, the_n)
  expect message(tab) == "Take a dam down first."
  click_patch(tab, pale_p)
  expect outlooks(tab)[1..] == ["Never reached · under in 14", "Reached in 14 · under in 20"]
  expect messages(tab)
    == ["This P would go back from 13 to 9.", "Taking this dam down would leave P out of reach!"]
  click_patch(tab, pale_d)
  expect outlooks(tab)[1..] == ["Reached in 9 · under in 15", "Never reached · under in 21"]

  // A refusal hides neither the warning nor the choice.
  click_patch(tab, pink_h)
  expect message(tab) == "Take a dam down first. Taking this dam down would leave D out of reach!"
  expect tab.texts(css(".rack [aria-pressed=true]")) == ["D"]
}

test "with no dams too, the prompt doesn't promise a letter that no word can reach" {
  set_time_limit(120s)
  tab = open_game()
  visit_lake(tab, "Punga Mare")
  play(tab, "apt fit rote")
  expect outlooks(tab)[1] == "Reached in 1 · under in 3"
  expect prompt(tab)
    == "Spell a word with the pale letters. As things stand, no word can reach the pink X."
}
