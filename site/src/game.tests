import test_tabs { BrowserTab }
import ./player { choose_lake, confirm_restart, draft, log, message, open_game, play, type_keys }
import ./rules/ontario { shore_word, wing_word }
import ./stored { save_of, store }

with test_tabs

test "a word in a second tab follows the first tab's words" {
  set_time_limit(120s)
  (tab, other) = (open_game(), open_game())
  play(tab, "shore")
  play(other, "hop")
  tab.reload()
  expect log(tab) == ["SHORE +20", "HOP +12"]
}

// These are all the steps that save. The column is what each makes of the words SHORE and WING.
table Move | words_after: Str {
  play_hop | "SHORE +20, WING +16, HOP +12"
  undo     | "SHORE +20"
  restart  | ""
  revisit  | "SHORE +20, WING +16"
}

fn take_step(tab: BrowserTab, step: Move) {
  match step {
    :play_hop => play(tab, "hop")
    :undo => tab.click("Undo")
    :restart => player.restart(tab)
    :revisit => choose_lake(tab, "Ontario Lacus")
  }
}

const shore_and_wing = save_of([:word(shore_word), :word(wing_word)])

test "no step erases words that its tab wasn't showing" {
  set_time_limit(120s)
  (step, is_heard) = (Move.all[each(0..Move.all.size)], each(true, false))
  tab = open_game()
  play(tab, "shore")
  store(tab, shore_and_wing, is_heard: is_heard)
  take_step(tab, step)

  expected = if is_heard { step.words_after } else { "SHORE +20, WING +16" }
  expect log(tab).join(", ") == expected
  tab.reload()
  expect log(tab).join(", ") == expected
}

test "Restart doesn't erase words that another tab played while it asked" {
  tab = open_game()
  play(tab, "shore")
  tab.click("Restart")
  store(tab, shore_and_wing, is_heard: each(true, false))
  confirm_restart(tab)
  expect log(tab) == ["SHORE +20", "WING +16"]
  expect message(tab) == "Another tab has changed this lake's words."
}

test "another tab's save clears the word being spelled only if it's at the same lake" {
  tab = open_game()
  type_keys(tab, "he")
  store(tab, shore_and_wing.replace(`"charted":0`, `"charted":1`))
  expect draft(tab) == "HE"
  store(tab, shore_and_wing)
  expect draft(tab) == "" and message(tab) == "Another tab has changed this lake's words."
}

test "the game goes on while nothing can be saved, and is saved once it can be" {
  tab = open_game()
  tab.set_storage_full(true)
  play(tab, "shore wing")
  tab.click("Undo")
  expect log(tab) == ["SHORE +20"]
  tab.set_storage_full(false)
  play(tab, "hop")
  tab.reload()
  expect log(tab) == ["SHORE +20", "HOP +12"]
}

test "a tab that missed a save at another lake still shows the word that it plays" {
  tab = open_game()
  elsewhere = shore_and_wing.replace(`"charted":0`, `"charted":1`)
  store(tab, elsewhere, is_heard: false)
  play(tab, "hen")
  expect log(tab) == ["HEN +12"] and message(tab).starts_with("Sampled H.")
}

test "no step is changed by a missed save that leaves its lake alone" {
  set_time_limit(120s)
  step = Move.all[each(0..Move.all.size)]
  other_entry = each(`{"site":{"charted":1},"stars":2}`, `{"site":{"charted":1},"stars":4}`)
  tab = open_game()
  play(tab, "shore wing")
  missed = shore_and_wing.replace(`"attempts":[`, `"attempts":[` + "{other_entry},")
  store(tab, missed, is_heard: false)
  take_step(tab, step)
  expect log(tab).join(", ") == step.words_after and not message(tab).contains("Another tab")
}
