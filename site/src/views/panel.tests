import test_tabs { css, wait }
import ../player { draft, log, open_game, outlooks, play, rack, restart, type_keys, with_no_dam }

with test_tabs

// On the first lake, H is on the shore from 0 letters to 8, P from 9 to 15, and D from 14 to 21.
test "the tide chart counts down as letters are spelled" {
  tab = open_game()
  expect tab.texts(css(".tides .tile")) == ["H", "P", "D"]
  expect outlooks(tab) == with_no_dam
  expect tab.texts(css(".sample-count")) == ["0 of 3"]
    and tab.texts(css(".word-count")) == ["0 · par 4"]
  play(tab, "shore wing")
  expect outlooks(tab)
    == ["Sampled in SHORE", "On the shore · under in 6", "Reached in 5 · under in 12"]
  expect tab.texts(css(".sample-count")) == ["1 of 3"]
    and tab.texts(css(".word-count")) == ["2 · par 4"]
  expect log(tab) == ["SHORE +20", "WING +16"]
}

test "a bar spans its letter's tide, and the word being spelled reaches into it" {
  tab = open_game()
  play(tab, "shore")
  type_keys(tab, "wing")
  wait(1s)
  track = tab.bounding_boxes(css(".track"))[1]
  (bar, coming) = (tab.bounding_boxes(css(".bar"))[1], tab.bounding_boxes(css(".coming"))[1])
  edges = [bar.x, bar.x + bar.width, coming.x, coming.x + coming.width]
  expect edges.map(x => ((x - track.x) / track.width * 22.0).to_fixed(1))
    == ["9.0", "15.0", "5.5", "9.5"]
}

test "a word with a missing letter doesn't reach into the bars" {
  tab = open_game()
  type_keys(tab, "hea")
  expect tab.count(css(".coming")) == 0
  tab.press("backspace")
  expect tab.count(css(".coming")) == 3
}

test "Undo takes back one word and its rain, and Restart takes back all" {
  tab = open_game()
  expect tab.is_disabled("Undo") and tab.is_disabled("Restart")
  play(tab, "shore wing")
  type_keys(tab, "p")
  tab.click("Undo")
  expect rack(tab) == "DGHINNOOPSW" and draft(tab) == ""

  // The button doesn't keep the focus, so Enter doesn't take back another.
  tab.press("enter")
  expect log(tab) == ["SHORE +20"]
  restart(tab)
  expect rack(tab) == "DEFHNNOOPRS" and tab.texts(css(".sample-count")) == ["0 of 3"]
}

test "Restart asks first, and Escape keeps the words and the word being spelled" {
  tab = open_game()
  play(tab, "shore wing")
  type_keys(tab, "pi")
  tab.click("Restart")
  expect tab.is_visible("The 2 words that you've played here will go.")
  tab.press("escape")
  expect log(tab) == ["SHORE +20", "WING +16"] and draft(tab) == "PI"
  restart(tab)
  expect log(tab) == [] and draft(tab) == ""
  tab.reload()
  expect log(tab) == []
}

test "while Restart asks, Keep playing has the focus and keys spell nothing" {
  tab = open_game()
  play(tab, "shore")
  type_keys(tab, "wing")
  tab.click("Restart")
  expect tab.is_visible("The 1 word that you've played here will go.")
  expect tab.texts(css("dialog button")) == ["Keep playing", "Restart"]
  expect tab.is_focused("Keep playing")
  expect not tab.bounding_box(css("dialog h2")).overlaps(tab.bounding_box(css("dialog p")))
  type_keys(tab, "s")
  tab.press("backspace")
  tab.press("backspace")
  tab.press("enter")
  expect log(tab) == ["SHORE +20"] and draft(tab) == "WING" and tab.count(css("dialog")) == 0

  // A click beside the question doesn't let keys through.
  tab.click("Restart")
  tab.point_at(css("dialog"), -100.0, -100.0)
  tab.pointer_down()
  tab.pointer_up()
  type_keys(tab, "s")
  tab.press("escape")
  expect draft(tab) == "WING" and tab.count(css("dialog")) == 0

  // The word has the focus again, so Enter plays it.
  tab.press("enter")
  expect log(tab) == ["SHORE +20", "WING +16"]
}
