// How the page tests read and write the save that the browser keeps.
import json
import test_tabs { BrowserTab }
import ./rules/progress { Attempt, Progress }
import ./rules/survey { Step }

// This isn't taken from the page's code, since players' saves are under it and it can't change.
const save_key = "shorelines-of-titan"

pub fn saved(tab: BrowserTab) -> Text {
  tab.stored(:local, save_key) else panic("nothing was saved")
}

// The copy that's kept of a damaged text.
pub fn unread_copy(tab: BrowserTab) -> Text? { tab.stored(:local, "{save_key}.unread") }

// Saves a text as another tab would. A tab that's frozen in the background doesn't hear of it.
pub fn store(tab: BrowserTab, text: Str, is_heard: Bool = true) {
  tab.store(:local, save_key, text, is_heard: is_heard)
}

pub fn reload_with(tab: BrowserTab, text: Str) {
  store(tab, text, is_heard: false)
  tab.reload()
}

// A save that has only these steps, at Ontario Lacus.
pub fn save_of(steps: [Step]) -> Text {
  json.encode(Progress { attempts: [Attempt(:charted(0), steps, 0)] })
}
