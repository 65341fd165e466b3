// A damaged save, as a player meets it. rules/save_text.tests tries every small damage to a text.
import json
import test_tabs { BrowserTab, role }
import ./player {
  build_dam, first_choosable, log, open_game, play, press_dam, restart, take_down, title,
  visit_lake,
}
import ./rules/ontario {
  aid_word, pale_d, pale_p, pale_r, piano_word, shore_word, the_n, wing_word,
}
import ./stored { reload_with, save_of, saved, store, unread_copy }

with test_tabs

const apology = "Some saved progress couldn't be read."

const ontario_words = json.encode([shore_word, wing_word, piano_word, aid_word])

// Ontario Lacus is finished and open, and Punga Mare's entry has lost a brace.
const one_broken = """
  \{"site":\{"charted":0},"attempts":[\{"site":\{"charted":6,"played":[[26,47,53,34]]},
  \{"site":\{"charted":0},"stars":3,"played":{ontario_words}}]}
  """

test "a damaged save is played only as far as the rules allow" {
  tab = open_game()
  play(tab, "shore wing")
  whole = saved(tab)
  expect whole.contains("[23,")
  store(tab, whole.replace("[23,", "[999,"))
  tab.reload()
  expect log(tab) == ["SHORE +20"]
  store(tab, "nonsense")
  tab.reload()
  expect title(tab) == "Ontario Lacus" and log(tab) == []
}

test "a damaged save is played up to its first dam that's refused" {
  tab = open_game()
  build_dam(tab, the_n)
  play(tab, "shore")
  build_dam(tab, pale_d)
  play(tab, "nod")
  whole = saved(tab)
  expect log(tab).size == 4 and whole.contains(`"patch":28`)
  for patch in [21, 27, 36, 999] {
    store(tab, whole.replace(`"patch":28`, `"patch":` + "{patch}"))
    expect log(tab) == ["Dam on N", "SHORE +20"]
    store(tab, whole)
  }
}

test "a damaged save stops at a taking down that's refused" {
  tab = open_game()
  for patch in [pale_r, the_n, 999] {
    store(tab, save_of([:dam(pale_r), :word(shore_word), :dam_off(Size(patch)), :dam(pale_p)]))
    expect log(tab) == ["Dam on R", "SHORE +20"]
    store(tab, save_of([]))
  }
}

test "an entry that can't be read costs only its own lake, and the page says so until a step" {
  set_time_limit(120s)
  tab = open_game()
  play(tab, "shore wing piano aid")
  visit_lake(tab, "Punga Mare")
  play(tab, "part")
  damaged = saved(tab).replace(`"stars":0`, `"stars":4`)
  reload_with(tab, damaged)
  expect title(tab) == "Punga Mare" and log(tab) == [] and tab.is_visible(apology)
  play(tab, "part")
  expect not tab.is_visible(apology)
  tab.reload()
  expect log(tab) == ["PART +28"] and not tab.is_visible(apology)
  visit_lake(tab, "Ontario Lacus")
  expect log(tab).size == 4 and tab.is_visible(role(:img, "3 of 3 stars"))
  expect unread_copy(tab) == damaged
}

test "if none of the save can be read the page says so, which a first visit doesn't" {
  set_time_limit(120s)
  tab = open_game()
  expect not tab.is_visible(apology)
  play(tab, "shore wing piano aid")
  damaged: Text = saved(tab).first_bytes(14)
  reload_with(tab, damaged)
  expect title(tab) == "Ontario Lacus" and log(tab) == [] and tab.is_visible(apology)
  play(tab, "hen")
  expect not tab.is_visible(apology) and unread_copy(tab) == damaged
}

test "the news outlasts all but a step: an outcome, typing, Undo, another lake and a reload" {
  set_time_limit(120s)
  tab = open_game()
  reload_with(tab, one_broken)
  expect tab.is_visible("Survey complete") and tab.is_visible(apology)
  tab.click("Undo")
  expect log(tab).size == 3 and tab.is_visible(apology)
  visit_lake(tab, "Kivu Lacus")
  tab.reload()
  play(tab, "be")
  expect title(tab) == "Kivu Lacus" and tab.is_visible(apology)
  press_dam(tab)
  tab.click(first_choosable())
  tab.click("Build")
  expect log(tab).size == 1 and not tab.is_visible(apology)
  expect unread_copy(tab) == one_broken
}

// Ontario Lacus is open, with a dam on the N and then SHORE, and Punga Mare's entry has four stars.
fn open_with_punga_damaged() -> BrowserTab {
  tab = open_game()
  build_dam(tab, the_n)
  play(tab, "shore")
  visit_lake(tab, "Punga Mare")
  play(tab, "part")
  visit_lake(tab, "Ontario Lacus")
  reload_with(tab, saved(tab).replace(`"dams":[],"stars":0`, `"dams":[],"stars":4`))
  expect log(tab) == ["Dam on N", "SHORE +20"] and tab.is_visible(apology)
  tab
}

test "taking a dam down ends the news, though the Undo before it didn't" {
  set_time_limit(120s)
  tab = open_with_punga_damaged()
  tab.click("Undo")
  expect log(tab) == ["Dam on N"] and tab.is_visible(apology)
  take_down(tab, the_n)
  expect not tab.is_visible(apology)
}

test "the news outlasts Restart, and a reload after it" {
  set_time_limit(120s)
  tab = open_with_punga_damaged()
  restart(tab)
  expect log(tab) == [] and tab.is_visible(apology)
  tab.reload()
  expect log(tab) == [] and tab.is_visible(apology)
}

test "the news stays until the browser has room for the step" {
  set_time_limit(120s)
  tab = open_game()
  reload_with(tab, "nonsense")
  tab.set_storage_full(true)
  play(tab, "shore")
  expect log(tab) == ["SHORE +20"] and tab.is_visible(apology)
  tab.set_storage_full(false)
  play(tab, "wing")
  expect not tab.is_visible(apology) and unread_copy(tab) == "nonsense"
}

// A browser has room for about five million characters.
test "a damaged text isn't saved over while there's no room to keep it" {
  set_time_limit(120s)
  tab = open_game()
  damaged = one_broken + "x".repeat(3_000_000)
  reload_with(tab, damaged)
  visit_lake(tab, "Kivu Lacus")
  play(tab, "bet")
  expect log(tab) == ["BET +15"] and tab.is_visible(apology)
  expect saved(tab).size == damaged.size
  visit_lake(tab, "Ontario Lacus")
  expect log(tab).size == 4
}

test "a step in one tab ends the news in another" {
  set_time_limit(120s)
  tab = open_game()
  reload_with(tab, "nonsense")
  other = open_game()
  expect tab.is_visible(apology) and other.is_visible(apology)
  play(other, "hen")
  expect not tab.is_visible(apology) and log(tab) == ["HEN +12"]
}

test "a tab that was open before the damage goes on, and saves what it had" {
  set_time_limit(120s)
  tab = open_game()
  play(tab, "hen")
  store(tab, "nonsense", is_heard: each(true, false))
  play(tab, "hop")
  tab.reload()
  expect log(tab) == ["HEN +12", "HOP +12"] and unread_copy(tab) == "nonsense"
}

test "a tab that missed the damage keeps the other lakes and the old text when it saves" {
  set_time_limit(120s)
  tab = open_game()
  visit_lake(tab, "Kivu Lacus")
  store(tab, one_broken, is_heard: false)
  play(tab, "bet")
  visit_lake(tab, "Ontario Lacus")
  expect log(tab).size == 4 and unread_copy(tab) == one_broken
}
