// Steps and questions that the page tests share.
import test_tabs { BrowserTab, css, open_tab }
import ./draw/camera { Camera, Point }
import ./rules/land { Land }
import ./rules/ontario { ontario_chart }

pub fn open_game(browser: Str = "tab") -> BrowserTab {
  tab = open_tab("/", browser: browser)
  tab.set_frame_rate(4)
  tab
}

pub fn type_keys(tab: BrowserTab, text: Str) {
  for letter in text.chars { tab.press("{letter}") }
}

pub fn press_all(tab: BrowserTab, keys: Str) {
  for key in keys.words() { tab.press(key) }
}

pub fn play(tab: BrowserTab, words: Str) {
  for word in words.words() {
    type_keys(tab, word)
    tab.press("enter")
  }
}

pub fn visit_lake(tab: BrowserTab, name: Str) {
  tab.click("Lakes")
  tab.click(css(".place strong", text: name))
}

pub fn confirm_restart(tab: BrowserTab) { tab.click(css("dialog button", text: "Restart")) }

pub fn restart(tab: BrowserTab) {
  tab.click("Restart")
  confirm_restart(tab)
}

pub fn press_dam(tab: BrowserTab) { tab.click(css("footer .dam")) }

// The first letter of the rack that can be chosen for a dam.
pub fn first_choosable() -> Text { css(".rack .tile:nth-child(1 of :not(.barred))") }

pub fn title(tab: BrowserTab) -> Text { tab.texts(css(".panel h2")).join("") }
pub fn draft(tab: BrowserTab) -> Text { tab.texts(css(".slots .tile")).join("") }
pub fn missing(tab: BrowserTab) -> Text { tab.texts(css(".slots .missing")).join("") }
pub fn rack(tab: BrowserTab) -> Text { tab.texts(css(".rack .tile")).join("") }
pub fn log(tab: BrowserTab) -> List<Text> { tab.texts(css(".log li")) }
pub fn dams_left(tab: BrowserTab) -> Text { tab.texts(css("footer .dam small")).join("") }
pub fn outlooks(tab: BrowserTab) -> List<Text> { tab.texts(css(".outlook")) }

// All that's said above the word, as one text or a message at a time.
pub fn message(tab: BrowserTab) -> Text { tab.texts(css(".message")).join("") }
pub fn messages(tab: BrowserTab) -> List<Text> { tab.texts(css(".message span")) }

// A step's report gives way to the prompt once a letter has been typed and deleted.
pub fn prompt(tab: BrowserTab) -> Text {
  press_all(tab, "e backspace")
  message(tab)
}

// Where a point of a patch's top is on the canvas. The offset is in the picture's units.
pub fn place_of(tab: BrowserTab, land: Land, patch: Size, offset: Point = Point {}) -> Point {
  box = tab.bounding_box(css("canvas"))
  Camera(land, box.width, box.height).to_canvas(camera.top_of(land, patch) + offset)
}

pub fn click_patch_on(tab: BrowserTab, land: Land, patch: Size) {
  place = place_of(tab, land, patch)
  tab.point_at(css("canvas"), place.x, place.y)
  tab.pointer_down()
  tab.pointer_up()
}

// The rest are for Ontario Lacus. These two are its tide chart before any word.
pub const with_no_dam: List<Text> = [
  "On the shore · under in 8",
  "Reached in 9 · under in 15",
  "Reached in 14 · under in 21",
]

pub const with_the_n: List<Text> = [
  "On the shore · under in 6",
  "Reached in 6 · under in 10",
  "Reached in 9 · under in 14",
]

pub fn click_patch(tab: BrowserTab, patch: Size) {
  click_patch_on(tab, ontario_chart().land, patch)
}

pub fn build_dam(tab: BrowserTab, patch: Size) {
  press_dam(tab)
  click_patch(tab, patch)
  tab.click("Build")
}

pub fn take_down(tab: BrowserTab, patch: Size) {
  press_dam(tab)
  click_patch(tab, patch)
  tab.click("Take down")
}

// Tab passes the header's three buttons, the map and the rack's eleven letters.
pub fn press_dam_by_keyboard(tab: BrowserTab) {
  for _ in 0..16 { tab.press("tab") }
  expect tab.is_focused("Dam, 2 left")
  tab.press("enter")
}

pub fn readout_at(tab: BrowserTab, patch: Size) -> List<Text> {
  place = place_of(tab, ontario_chart().land, patch)
  tab.point_at(css("canvas"), place.x, place.y)
  tab.texts(css(".readout"))
}
