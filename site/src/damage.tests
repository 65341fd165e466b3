// A damaged save, as a player meets it. The first tests are the ticket's cases.
import test_tabs { BrowserTab, css, role }
import ./player { choose_lake, log, open_game, play }

with test_tabs

const key = "shorelines-of-titan"
const apology = "Some saved progress couldn't be read."

fn title(tab: BrowserTab) -> Text { tab.texts(css(".panel h2")).join("") }
fn saved(tab: BrowserTab) -> Text { tab.stored(:local, key) else panic("nothing was saved") }

fn reload_with(tab: BrowserTab, text: Str) {
  tab.store(:local, key, text, is_heard: false)
  tab.reload()
}

test "an entry that can't be read costs only its own lake, and the page says so until a step" {
  set_time_limit(120s)
  tab = open_game()
  play(tab, "shore wing piano aid")
  choose_lake(tab, "Punga Mare")
  play(tab, "part")
  damaged = saved(tab).replace(`"stars":0`, `"stars":4`)
  reload_with(tab, damaged)
  expect title(tab) == "Punga Mare" and log(tab) == [] and tab.is_visible(apology)
  play(tab, "part")
  expect not tab.is_visible(apology)
  tab.reload()
  expect log(tab) == ["PART +28"] and not tab.is_visible(apology)
  choose_lake(tab, "Ontario Lacus")
  expect log(tab).size == 4 and tab.is_visible(role(:img, "3 of 3 stars"))
  expect tab.stored(:local, "{key}.unread") == damaged
}

test "if none of the save can be read the page says so, which a first visit doesn't" {
  set_time_limit(120s)
  tab = open_game()
  expect not tab.is_visible(apology)
  play(tab, "shore wing piano aid")
  damaged: Text = saved(tab).first_bytes(14)
  reload_with(tab, damaged)
  expect title(tab) == "Ontario Lacus" and log(tab) == [] and tab.is_visible(apology)
  play(tab, "hen")
  expect not tab.is_visible(apology) and tab.stored(:local, "{key}.unread") == damaged
}
