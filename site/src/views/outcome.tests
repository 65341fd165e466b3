import test_tabs { css, role }
import ../player { draft, log, message, open_game, outlooks, play, title, type_keys, visit_lake }
import ../stored { reload_with }

with test_tabs

test "sampling every letter in par earns three stars, and ends the spelling" {
  tab = open_game()
  play(tab, "shore wing piano aid")
  expect tab.is_visible("You took every sample in 4 words. That's par.")
  expect tab.is_visible(role(:img, "3 of 3 stars"))
  play(tab, "cat")
  expect log(tab).size == 4 and tab.is_visible("Survey complete")
  tab.click("Play again")
  play(tab, "hen")
  expect log(tab) == ["HEN +12"]
}

test "one word over par earns two stars" {
  tab = open_game()
  play(tab, "hen sop wig piano dig")
  expect tab.is_visible("You took every sample in 5 words. Finish in 4 for three stars.")
  expect tab.is_visible(role(:img, "2 of 3 stars"))
}

test "Play again starts afresh with no question, and keeps the stars" {
  tab = open_game()
  play(tab, "shore wing piano aid")
  tab.click("Play again")
  expect tab.count(css("dialog")) == 0 and log(tab) == []
  tab.click("Lakes")
  expect tab.count(css(".place[aria-current=true] .earned")) == 3
}

test "a worse finish earns one star, and the lake keeps the three that it had" {
  set_time_limit(120s)
  tab = open_game()
  play(tab, "shore wing piano aid")
  tab.click("Play again")
  play(tab, "hen sop dig ago cap ace aid")
  expect tab.is_visible(role(:img, "1 of 3 stars"))
  expect tab.is_visible("You took every sample in 7 words. Finish in 4 for three stars.")
  tab.click("Lakes")
  expect tab.texts(css(".place:has(.earned) strong")) == ["Ontario Lacus"]
  expect tab.count(css(".place .earned")) == 3
}

test "a finished uncharted lake leads to another, and is listed with its stars" {
  set_time_limit(120s)
  tab = open_game()
  reload_with(tab, `{"site":{"uncharted":7}}`)
  play(tab, "felt blender enzyme entirely few")
  tab.click("Find an uncharted lake")
  expect title(tab).starts_with("Uncharted lake ") and title(tab) != "Uncharted lake 7"
  expect log(tab) == []
  tab.click("Lakes")
  expect tab.is_visible("Played before")
  expect tab.texts(css(".places.wide strong")) == ["Uncharted lake 7"]
  expect tab.count(css(".places.wide .earned")) == 3
}

test "a marked letter that goes under ends the survey, until the word is taken back" {
  tab = open_game()
  play(tab, "rose")
  type_keys(tab, "pond")
  expect message(tab) == "POND would drown H unsampled!"
  tab.press("enter")
  expect tab.is_visible("H went under") and tab.is_visible("Lost under the lake")
  tab.click("Take back the last word")
  type_keys(tab, "hop")
  expect draft(tab) == "HOP" and not tab.is_visible("H went under")
}

test "a loss names every letter that went under, and leaves only the ways back" {
  set_time_limit(120s)
  tab = open_game()
  visit_lake(tab, "Punga Mare")
  play(tab, "apt fit rote abdicate")
  expect tab.is_visible("X and V went under")
  expect tab.texts(css(".tides .tile"))[1..3] == ["X", "V"]
  expect outlooks(tab)[1..3] == ["Lost under the lake", "Lost under the lake"]
  expect tab.is_disabled("Dam, 2 left") and tab.is_disabled("Hint")
  expect tab.is_enabled("Undo") and tab.is_enabled("Restart")
}

expect compared_with_par(3, 4) == "That's 1 under par!"
expect compared_with_par(6, 4) == "Finish in 4 for three stars."

test "a double click on Play doesn't skip past the outcome" {
  tab = open_game()
  play(tab, "shore wing piano")
  type_keys(tab, "aid")
  tab.double_click("Play")
  expect tab.is_visible("Survey complete") and log(tab).size == 4
}
