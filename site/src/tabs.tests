// Several tabs on one save, whether or not each hears what the others store.
import test_tabs { BrowserTab, css, role }
import ./player {
  build_dam, click_patch, confirm_restart, dams_left, draft, log, message, open_game, outlooks,
  play, press_dam, rack, readout_at, restart, take_down, title, type_keys, visit_lake,
}
import ./rules/ontario { pale_d, pale_r, shore_word, the_n, wing_word }
import ./stored { save_of, store }

with test_tabs

const shore_and_wing = save_of([:word(shore_word), :word(wing_word)])

test "a word in a second tab follows the first tab's words" {
  set_time_limit(120s)
  (tab, other) = (open_game(), open_game())
  play(tab, "shore")
  play(other, "hop")
  tab.reload()
  expect log(tab) == ["SHORE +20", "HOP +12"]
}

test "stars outlast a restart, and another tab's saving" {
  set_time_limit(120s)
  (tab, other) = (open_game(), open_game())
  play(tab, "shore wing piano aid")
  tab.click("Next lake")
  expect title(tab) == "Kivu Lacus"
  restart(other)
  play(other, "hen")
  tab.click("Lakes")
  expect tab.texts(css(".place:has(.earned) strong")) == ["Ontario Lacus"]
  expect tab.count(css(".place .earned")) == 3
}

test "a tab follows another's Undo out of a finished survey, but not to another lake" {
  set_time_limit(120s)
  (tab, other) = (open_game(), open_game())
  play(tab, "shore wing piano aid")
  other.click("Undo")
  expect tab.is_visible("Play") and log(tab).size == 3
  expect message(tab) == "Another tab has changed this lake's words."
  visit_lake(other, "Kivu Lacus")
  expect title(tab) == "Ontario Lacus"
  play(tab, "aid")
  expect tab.is_visible("Survey complete") and title(other) == "Kivu Lacus"
}

test "a dam outlasts a reload, shows in a second tab, and can be undone and built again" {
  set_time_limit(120s)
  (tab, other) = (open_game(), open_game())
  play(tab, "shore")
  build_dam(tab, the_n)
  dammed: List<Text> = [
    "Sampled in SHORE",
    "Reached in 3 · under in 6",
    "Reached in 6 · under in 10",
  ]
  expect outlooks(tab) == dammed and outlooks(other) == dammed
  tab.reload()
  expect outlooks(tab) == dammed and log(tab) == ["SHORE +20", "Dam on N"]
  tab.click("Undo")
  expect log(tab) == ["SHORE +20"] and dams_left(tab) == "2 left"
  expect readout_at(tab, the_n)[0].starts_with("N · Height 8 · ")
  expect outlooks(tab)[1..] == ["Reached in 4 · under in 10", "Reached in 9 · under in 16"]
  build_dam(tab, the_n)
  expect outlooks(tab) == dammed
}

test "a dam comes down after a word, and stays down after a reload and in a second tab" {
  set_time_limit(120s)
  (tab, other) = (open_game(), open_game())
  build_dam(tab, pale_d)
  play(tab, "shore")
  expect outlooks(tab).has("Never reached · under in 9")
  take_down(tab, pale_d)
  freed: List<Text> = [
    "Sampled in SHORE",
    "Reached in 4 · under in 10",
    "Reached in 9 · under in 16",
  ]
  expect outlooks(tab) == freed and rack(tab) == "DGHINNOOPSW"
  expect outlooks(other) == freed and message(other) == "Another tab has changed this lake's dams."
  tab.reload()
  expect outlooks(tab) == freed and rack(tab) == "DGHINNOOPSW"
  expect log(tab) == ["Dam on D", "SHORE +20", "Dam off D"] and log(other) == log(tab)
  play(tab, "wing piano aid")
  expect tab.is_visible("You took every sample in 4 words with 1 dam. That's par.")
  expect tab.is_visible(role(:img, "3 of 3 stars"))
}

test "another tab's save clears the word being spelled only if it's at the same lake" {
  tab = open_game()
  type_keys(tab, "he")
  store(tab, shore_and_wing.replace(`"charted":0`, `"charted":1`))
  expect draft(tab) == "HE"
  store(tab, shore_and_wing)
  expect draft(tab) == "" and message(tab) == "Another tab has changed this lake's words."
}

// These are all the steps that save. The column is what each makes of the words SHORE and WING.
table Move | words_after: Str {
  play_hop | "SHORE +20, WING +16, HOP +12"
  undo     | "SHORE +20"
  restart  | ""
  revisit  | "SHORE +20, WING +16"
}

fn take_step(tab: BrowserTab, step: Move) {
  match step {
    :play_hop => play(tab, "hop")
    :undo => tab.click("Undo")
    :restart => restart(tab)
    :revisit => visit_lake(tab, "Ontario Lacus")
  }
}

test "no step erases words that its tab wasn't showing" {
  set_time_limit(120s)
  (step, is_heard) = (Move.all[each(0..Move.all.size)], each(true, false))
  tab = open_game()
  play(tab, "shore")
  store(tab, shore_and_wing, is_heard: is_heard)
  take_step(tab, step)

  expected = if is_heard { step.words_after } else { "SHORE +20, WING +16" }
  expect log(tab).join(", ") == expected
  tab.reload()
  expect log(tab).join(", ") == expected
}

test "a tab that missed another's dam can't build over it" {
  tab = open_game()
  press_dam(tab)
  click_patch(tab, the_n)
  store(tab, save_of([:dam(pale_r)]), is_heard: false)
  tab.click("Build")
  expect log(tab) == ["Dam on R"] and message(tab) == "Another tab has changed this lake's dams."
}

test "a tab that missed another's taking down catches up, and takes no step of its own" {
  tab = open_game()
  build_dam(tab, the_n)
  press_dam(tab)
  click_patch(tab, the_n)
  is_heard = each(true, false)
  store(tab, save_of([:dam(the_n), :dam_off(the_n), :dam(pale_r)]), is_heard: is_heard)
  if not is_heard { tab.click("Take down") }
  expect message(tab) == "Another tab has changed this lake's dams."
  expect log(tab) == ["Dam on N", "Dam off N", "Dam on R"] and dams_left(tab) == "1 left"
}

test "a tab that missed a save at another lake still shows the word that it plays" {
  tab = open_game()
  elsewhere = shore_and_wing.replace(`"charted":0`, `"charted":1`)
  store(tab, elsewhere, is_heard: false)
  play(tab, "hen")
  expect log(tab) == ["HEN +12"] and message(tab).starts_with("Sampled H.")
}

test "no step is changed by a missed save that leaves its lake alone" {
  set_time_limit(120s)
  step = Move.all[each(0..Move.all.size)]
  other_entry = each(`{"site":{"charted":1},"stars":2}`, `{"site":{"charted":1},"stars":4}`)
  tab = open_game()
  play(tab, "shore wing")
  missed = shore_and_wing.replace(`"attempts":[`, `"attempts":[` + "{other_entry},")
  store(tab, missed, is_heard: false)
  take_step(tab, step)
  expect log(tab).join(", ") == step.words_after and not message(tab).contains("Another tab")
}

test "Restart doesn't erase words that another tab played while it asked" {
  tab = open_game()
  play(tab, "shore")
  tab.click("Restart")
  store(tab, shore_and_wing, is_heard: each(true, false))
  confirm_restart(tab)
  expect log(tab) == ["SHORE +20", "WING +16"]
  expect message(tab) == "Another tab has changed this lake's words."
}

test "Restart doesn't erase a dam that another tab built while it asked" {
  tab = open_game()
  build_dam(tab, the_n)
  tab.click("Restart")
  store(tab, save_of([:dam(pale_r)]), is_heard: each(true, false))
  confirm_restart(tab)
  expect log(tab) == ["Dam on R"]
}
