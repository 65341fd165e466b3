import test_tabs { BrowserTab, css, open_blank_tab, wait }
import ./player {
  choose_lake, click_patch, draft, first_choosable, log, message, missing, open_game, play, rack,
  type_keys,
}
import ./rules/ontario { pale_e, pink_h, the_n }
import ./stored { reload_with }

with test_tabs

test "the page opens on a map under an orange sky" {
  tab = open_game()
  wait(500ms)
  sky = tab.color_at(css("canvas"), 5.0, 100.0)
  expect sky.r > sky.g > sky.b
}

test "the rack has exactly the letters that touch the probe's lake" {
  tab = open_game()
  expect rack(tab) == "DEFHNNOOPRS"
  expect tab.texts(css(".rack .marked")) == ["H"]
}

test "a typed word is previewed, played and reported" {
  tab = open_game()
  type_keys(tab, "shore")
  expect draft(tab) == "SHORE" and message(tab) == "SHORE samples H, and brings 20 units of rain."
  tab.press("enter")
  expect draft(tab) == ""

  // Fifteen units drown R, E and F and fill the lake to a height of 8, where it spills over N and
  // T.
  expect message(tab) == "Sampled H. The lake spilled over. The shore lost 3 letters and gained 3."
  expect rack(tab) == "DGHINNOOPSW"
}

test "a letter that isn't on the shore, or has been used up, is missing, and a ninth is refused" {
  tab = open_game()
  type_keys(tab, "a")
  expect draft(tab) == "A" and missing(tab) == "A" and message(tab) == "There's no A on the shore."
  tab.press("backspace")
  type_keys(tab, "ooo")
  expect draft(tab) == "OOO" and missing(tab) == "O"
  expect message(tab) == "You've used every O on the shore."
  tab.press("backspace")
  type_keys(tab, "defhnnp")
  expect draft(tab) == "OODEFHNN" and message(tab) == "A word can have at most 8 letters."
}

test "a refused word brings no rain, and stays to be mended" {
  tab = open_game()
  play(tab, "he")
  expect message(tab) == "A word needs at least 3 letters."
  play(tab, "f")
  expect draft(tab) == "HEF" and message(tab) == "HEF isn't in the word list."
  tab.press("backspace")
  expect draft(tab) == "HE" and rack(tab) == "DEFHNNOOPRS"
  tab.press("escape")
  expect draft(tab) == "" and tab.is_disabled("Play")
}

test "a word can't be played twice" {
  tab = open_game()
  play(tab, "hop hop")
  expect draft(tab) == "HOP" and message(tab) == "You've already played HOP."
}

test "patches can be clicked on the map or in the rack, and clicked again to take them out" {
  tab = open_game()
  for patch in [pink_h, 38, pale_e] { click_patch(tab, patch) }
  tab.click("R")
  expect draft(tab) == "HSER"
  click_patch(tab, 38)
  expect draft(tab) == "HER"
  tab.click("R")
  tab.click("R")

  // Enter plays the word, and doesn't press the last button again.
  tab.press("enter")
  expect draft(tab) == "" and message(tab).starts_with("Sampled H.")
}

test "of two patches with one letter, typing takes the marked one, and a click takes its own" {
  tab = open_game()
  play(tab, "shore wing")
  type_keys(tab, "p")
  expect tab.texts(css(".slots .marked")) == ["P"]
  tab.press("escape")
  tab.click("P")
  expect draft(tab) == "P" and tab.count(css(".slots .marked")) == 0
}

test "a click on a patch that's out of reach says why" {
  tab = open_game()
  click_patch(tab, 13)
  expect message(tab) == "That T doesn't touch the probe's lake."
  click_patch(tab, 37)
  expect message(tab) == "That T has gone under." and draft(tab) == ""
}

test "the browser's own shortcuts don't spell" {
  tab = open_game()
  tab.press("ctrl+f")
  tab.press("shift+S")
  expect draft(tab) == "S"
}

test "keys that aren't letters don't spell" {
  tab = open_game()
  for key in ["h", "1", "space", ".", "home", "e"] { tab.press(key) }
  expect draft(tab) == "HE"
}

test "the help opens and closes without disturbing the word" {
  tab = open_game()
  type_keys(tab, "he")
  tab.click("How to play")
  expect tab.is_visible("Spell from the shore.")
  tab.click("Close")
  play(tab, "n")
  expect not tab.is_visible("Spell from the shore.") and log(tab) == ["HEN +12"]
}

fn open_on_phone(width: Int, height: Int) -> BrowserTab {
  tab = open_blank_tab()
  tab.add_touch_screen()
  tab.resize(width, height)
  tab.set_frame_rate(4)
  tab.visit("/")
  tab
}

test "a phone shows the map and the rack together, and a word can be tapped out" {
  tab = open_on_phone(360, 640)
  expect not tab.overflows_horizontally(css("html"))
  rack_box = tab.bounding_box(css(".rack"))
  expect rack_box.y + rack_box.height < 640.0
  for letter in ["H, marked", "E", "R", "S"] { tab.tap(letter) }
  tab.tap("Delete a letter")
  tab.tap("Play")
  expect log(tab) == ["HER +12"]
}

// Those of the things that a word is spelled with that aren't wholly on the screen.
fn out_of_view(tab: BrowserTab, width: Int, height: Int) -> List<Str> {
  parts: List<Str> = ["canvas", ".message", ".slots", ".tray .primary", ".rack .tile"]
  off_screen(tab, parts, width, height)
}

fn off_screen(tab: BrowserTab, parts: [Str], width: Int, height: Int) -> List<Str> {
  parts.filter(part => tab.bounding_boxes(css(part)).any(box => {
    box.x < 0.0 or box.y < 0.0 or box.x + box.width > F64(width) or box.y + box.height > F64(height)
  }))
}

test "a phone that's held sideways shows the map, the message, the word, Play and the rack" {
  set_time_limit(120s)
  (width, height) = each((844, 390), (667, 375))
  tab = open_on_phone(width, height)
  choose_lake(tab, "Punga Mare")
  play(tab, "apt fit rote")
  expect rack(tab).size == 18 and out_of_view(tab, width, height) == []
}

// Its 31 letters are the longest shore that was found on a thousand generated lakes.
const long_shore_save = """
  \{"site":\{"uncharted":233},"attempts":[\{"site":\{"uncharted":233},"played":
  [[25,55,54],[24,29,18,55,48],[61,29,52,63,17,48,43]]}]}
  """

// The sizes are on both sides of each one at which the layout changes.
test "from 667 by 375 up, a word can be spelled with no scrolling, even on a long shore" {
  set_time_limit(120s)
  tab = open_on_phone(667, 375)
  reload_with(tab, long_shore_save)
  expect rack(tab).size == 31
  for width in [667, 832, 833, 1152, 1153] {
    for height in [375, 544, 545, 1024] {
      tab.resize(width, height)
      expect (width, height, out_of_view(tab, width, height)) == (width, height, [])

      // Nothing is squeezed to fit. A wide screen has narrow tiles, and a sideways phone mustn't.
      map = tab.bounding_box(css("canvas"))
      expect map.width >= 320.0 and map.height >= 240.0
      tiles = tab.bounding_boxes(css(".rack .tile"))
      expect tiles.all(
        tile => tile.width >= 20.0 and tile.height >= 32.0 and not tile.overlaps(map)
      )
      if height == 375 { expect tiles.all(tile => tile.width >= 36.0) }
    }
  }
}

// Some of these sizes have room for the map and Play, but not for all of a word's rack.
test "wherever the map and Play are in view, so is all that a dam is chosen with" {
  set_time_limit(120s)
  (width, heights): (Int, List<Int>) = each(
    (320, [480, 544, 545, 568]),
    (390, [400, 640, 844]),
    (559, [375, 545]),
    (568, [260, 320, 321, 545]),
    (667, [375, 544, 545, 1024]),
    (832, [375, 545, 1024]),
    (833, [544, 545, 1024]),
    (1153, [375, 545, 1024]),
  )
  tab = open_on_phone(width, heights[0])
  reload_with(tab, long_shore_save)
  takes_down = each(false, true)
  if takes_down {
    tab.tap("Dam, 2 left")
    tab.tap(first_choosable())
    tab.tap("Build")
  }

  for height in heights {
    tab.resize(width, height)
    tab.tap(if takes_down { "Dam, 1 left" } else { "Dam, 2 left" })
    tab.tap(first_choosable())
    expect tab.is_visible(if takes_down { "Take down" } else { "Build" })
    parts: List<Str> = ["canvas", ".message p", ".tray button", ".rack .tile"]
    expect (width, height, off_screen(tab, parts, width, height)) == (width, height, [])
    map = tab.bounding_box(css("canvas"))
    expect (width, height, map.height >= 120.0) == (width, height, true)
    expect not tab.overflows_horizontally(css("html"))
    expect not tab.overflows_horizontally(css(".panel"))
    tab.tap("Cancel")
  }
}

test "on a sideways phone, the warning stays in view when the rest is scrolled" {
  tab = open_on_phone(667, 375)
  play(tab, "den")
  type_keys(tab, "spoon")
  tab.hover(css(".log li"))
  expect tab.is_visible("SPOON would drown H unsampled!")
    and out_of_view(tab, 667, 375) == ["canvas"]
}

test "on an upright phone, the warning is in view whenever Play is, however the page is scrolled" {
  tab = open_on_phone(360, 640)
  play(tab, "den")
  type_keys(tab, "spoon")
  for _ in 0..12 {
    tab.scroll_by(css("main"), 0.0, 40.0)
    (text, play_button) = (tab.bounding_box(css(".message p")), tab.bounding_box("Play"))
    if play_button.y + play_button.height > 0.0 { expect text.y >= 0.0 }
  }

  map = tab.bounding_box(css("canvas"))
  expect map.y + map.height < 0.0 and message(tab) == "SPOON would drown H unsampled!"

  // Typing brings the word out from under the message.
  tab.press("backspace")
  expect not tab.bounding_box(css(".message")).overlaps(tab.bounding_box(css(".slots")))
}

test "the map stays where it is when a letter is tapped on a phone that's held sideways" {
  tab = open_on_phone(844, 390)
  before = tab.bounding_box(css("canvas"))
  click_patch(tab, the_n)
  expect draft(tab) == "N" and tab.bounding_box(css("canvas")).y == before.y
}

test "on a short screen, nothing that's tapped again and again moves away from the finger" {
  set_time_limit(120s)
  (width, height) = each((844, 390), (568, 260))
  tab = open_on_phone(width, height)
  for target in [
    css("header .icon"), css("canvas"), css(".rack .marked"), "Hint", "Delete a letter",
  ] {
    // Pointing at it first scrolls it into view.
    tab.hover(target)
    top = tab.bounding_box(css("main")).y
    tab.tap(target)
    expect (target, tab.bounding_box(css("main")).y) == (target, top)
  }
}

test "no clicking, typing or reloading at random breaks the page" {
  set_time_limit(120s)
  open_game().run_random_steps(60)
}

test "Enter still plays the word after a click on an empty part of the page" {
  tab = open_game()
  type_keys(tab, "hen")
  tab.click(css("h1"))
  tab.press("enter")
  expect log(tab) == ["HEN +12"]
}
