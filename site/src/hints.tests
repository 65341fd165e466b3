// What Hint gives away, and what it counts on.
import test_tabs
import ./player {
  build_dam, click_patch, draft, message, open_game, outlooks, play, press_dam, take_down,
  type_keys, visit_lake,
}
import ./rules/ontario { pale_d }

with test_tabs

test "a hint gives away one more letter each time" {
  tab = open_game()
  play(tab, "shore wing piano")
  type_keys(tab, "w")
  tab.click("Hint")
  expect draft(tab) == "A" and message(tab) == "Try a word of 3 letters that starts with A."
  for _ in 0..3 { tab.click("Hint") }
  expect draft(tab) == "AID" and message(tab) == "Try AID."
  tab.press("enter")
  expect tab.is_visible("Survey complete") and tab.is_disabled("Hint")
}

test "a hint admits it when the survey can't be finished" {
  tab = open_game()
  visit_lake(tab, "Punga Mare")
  expect message(tab)
    == "Spell a word with the pale letters. Rain will bring the shore to the pink F."

  // X is on the shore for two letters, and no word is short enough to land on them.
  play(tab, "apt fit rote")
  expect outlooks(tab)[1] == "Reached in 1 · under in 3"
  tab.click("Hint")
  expect message(tab) == "The probe can't find a way to finish from here. Try Undo."
}

test "a hint counts on a dam's being gone only once it has been taken down" {
  tab = open_game()
  build_dam(tab, pale_d)
  press_dam(tab)
  click_patch(tab, pale_d)
  tab.click("Hint")
  expect message(tab) == "The probe can't find a way to finish from here. Try Undo."
  take_down(tab, pale_d)
  tab.click("Hint")
  expect message(tab).starts_with("Try a word")
}
