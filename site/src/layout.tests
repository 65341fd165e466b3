// What's in view on screens of each size, and what mustn't move.
import test_tabs { BrowserTab, css, open_blank_tab }
import ./player {
  build_dam, click_patch, draft, first_choosable, log, message, messages, open_game, play,
  press_dam, rack, type_keys, visit_lake,
}
import ./rules/ontario { far_i, pale_d, pale_p, the_n }
import ./stored { reload_with }

with test_tabs

fn open_on_phone(width: Int, height: Int) -> BrowserTab {
  tab = open_blank_tab()
  tab.add_touch_screen()
  tab.resize(width, height)
  tab.set_frame_rate(4)
  tab.visit("/")
  tab
}

// Those of the things that a word is spelled with that aren't wholly on the screen.
fn out_of_view(tab: BrowserTab, width: Int, height: Int) -> List<Str> {
  parts: List<Str> = ["canvas", ".message", ".slots", ".tray .primary", ".rack .tile"]
  off_screen(tab, parts, width, height)
}

fn off_screen(tab: BrowserTab, parts: [Str], width: Int, height: Int) -> List<Str> {
  parts.filter(part => tab.bounding_boxes(css(part)).any(box => {
    box.x < 0.0 or box.y < 0.0 or box.x + box.width > F64(width) or box.y + box.height > F64(height)
  }))
}

test "a phone shows the map and the rack together, and a word can be tapped out" {
  tab = open_on_phone(360, 640)
  expect not tab.overflows_horizontally(css("html"))
  rack_box = tab.bounding_box(css(".rack"))
  expect rack_box.y + rack_box.height < 640.0
  for letter in ["H, marked", "E", "R", "S"] { tab.tap(letter) }
  tab.tap("Delete a letter")
  tab.tap("Play")
  expect log(tab) == ["HER +12"]
}

test "a phone that's held sideways shows the map, the message, the word, Play and the rack" {
  set_time_limit(120s)
  (width, height) = each((844, 390), (667, 375))
  tab = open_on_phone(width, height)
  visit_lake(tab, "Punga Mare")
  play(tab, "apt fit rote")
  expect rack(tab).size == 18 and out_of_view(tab, width, height) == []
}

test "the longest shore that has been found, of 32 letters, is all in view at 667 by 375" {
  set_time_limit(120s)
  tab = open_on_phone(667, 375)
  reload_with(tab, `{"site":{"uncharted":901187}}`)
  play(tab, "welfare coach")
  expect rack(tab).size == 32 and out_of_view(tab, 667, 375) == []
}

// Its shore has 31 letters.
const long_shore_save = """
  \{"site":\{"uncharted":233},"attempts":[\{"site":\{"uncharted":233},"played":
  [[25,55,54],[24,29,18,55,48],[61,29,52,63,17,48,43]]}]}
  """

// The sizes are on both sides of each one at which the layout changes.
test "from 667 by 375 up, a word can be spelled with no scrolling, even on a long shore" {
  set_time_limit(120s)
  tab = open_on_phone(667, 375)
  reload_with(tab, long_shore_save)
  expect rack(tab).size == 31
  for width in [667, 832, 833, 1152, 1153] {
    for height in [375, 544, 545, 1024] {
      tab.resize(width, height)
      expect (width, height, out_of_view(tab, width, height)) == (width, height, [])

      // Nothing is squeezed to fit. A wide screen has narrow tiles, and a sideways phone mustn't.
      map = tab.bounding_box(css("canvas"))
      expect map.width >= 320.0 and map.height >= 240.0
      tiles = tab.bounding_boxes(css(".rack .tile"))
      expect tiles.all(
        tile => tile.width >= 20.0 and tile.height >= 32.0 and not tile.overlaps(map)
      )
      if height == 375 { expect tiles.all(tile => tile.width >= 36.0) }
    }
  }
}

// Some of these sizes have room for the map and Play, but not for all of a word's rack.
test "wherever the map and Play are in view, so is all that a dam is chosen with" {
  set_time_limit(120s)
  (width, heights): (Int, List<Int>) = each(
    (320, [480, 544, 545, 568]),
    (390, [400, 640, 844]),
    (559, [375, 545]),
    (568, [260, 320, 321, 545]),
    (667, [375, 544, 545, 1024]),
    (832, [375, 545, 1024]),
    (833, [544, 545, 1024]),
    (1153, [375, 545, 1024]),
  )
  tab = open_on_phone(width, heights[0])
  reload_with(tab, long_shore_save)
  takes_down = each(false, true)
  if takes_down {
    tab.tap("Dam, 2 left")
    tab.tap(first_choosable())
    tab.tap("Build")
  }

  for height in heights {
    tab.resize(width, height)
    tab.tap(if takes_down { "Dam, 1 left" } else { "Dam, 2 left" })
    tab.tap(first_choosable())
    expect tab.is_visible(if takes_down { "Take down" } else { "Build" })
    parts: List<Str> = ["canvas", ".message p", ".tray button", ".rack .tile"]
    expect (width, height, off_screen(tab, parts, width, height)) == (width, height, [])
    map = tab.bounding_box(css("canvas"))
    expect (width, height, map.height >= 120.0) == (width, height, true)
    expect not tab.overflows_horizontally(css("html"))
    expect not tab.overflows_horizontally(css(".panel"))
    tab.tap("Cancel")
  }
}

test "on a sideways phone, the warning stays in view when the rest is scrolled" {
  tab = open_on_phone(667, 375)
  play(tab, "den")
  type_keys(tab, "spoon")
  tab.hover(css(".log li"))
  expect tab.is_visible("SPOON would drown H unsampled!")
    and out_of_view(tab, 667, 375) == ["canvas"]
}

test "on an upright phone, the warning is in view whenever Play is, however the page is scrolled" {
  tab = open_on_phone(360, 640)
  play(tab, "den")
  type_keys(tab, "spoon")
  for _ in 0..12 {
    tab.scroll_by(css("main"), 0.0, 40.0)
    (text, play_button) = (tab.bounding_box(css(".message p")), tab.bounding_box("Play"))
    if play_button.y + play_button.height > 0.0 { expect text.y >= 0.0 }
  }

  map = tab.bounding_box(css("canvas"))
  expect map.y + map.height < 0.0 and message(tab) == "SPOON would drown H unsampled!"

  // Typing brings the word out from under the message.
  tab.press("backspace")
  expect not tab.bounding_box(css(".message")).overlaps(tab.bounding_box(css(".slots")))
}

test "the map stays where it is when a letter is tapped on a phone that's held sideways" {
  tab = open_on_phone(844, 390)
  before = tab.bounding_box(css("canvas"))
  click_patch(tab, the_n)
  expect draft(tab) == "N" and tab.bounding_box(css("canvas")).y == before.y
}

test "on a short screen, nothing that's tapped again and again moves away from the finger" {
  set_time_limit(120s)
  (width, height) = each((844, 390), (568, 260))
  tab = open_on_phone(width, height)
  for target in [
    css("header .icon"), css("canvas"), css(".rack .marked"), "Hint", "Delete a letter",
  ] {
    // Pointing at it first scrolls it into view.
    tab.hover(target)
    top = tab.bounding_box(css("main")).y
    tab.tap(target)
    expect (target, tab.bounding_box(css("main")).y) == (target, top)
  }
}

test "the longest refusal and a warning fit together, and nothing moves" {
  set_time_limit(120s)
  tab = open_game()
  visit_lake(tab, "Punga Mare")
  play(tab, "apt fit rote")
  type_keys(tab, "abdicate")
  for (width, height) in [
    (320, 568), (360, 640), (390, 844), (667, 375), (844, 390), (900, 560), (900, 600), (1280, 720),
  ] {
    tab.resize(width, height)
    tab.press("backspace")
    type_keys(tab, "e")
    before = [css("canvas"), css(".slots"), css(".rack")].map(target => tab.bounding_box(target))

    // The click would scroll to a button that's below the edge.
    tab.fire_event("Hint", "click")
    expect messages(tab) == [
      "The probe can't find a way to finish from here. Try Undo.",
      "ABDICATE would drown X and V unsampled!",
    ]
    expect [css("canvas"), css(".slots"), css(".rack")].map(it => tab.bounding_box(it)) == before
    text = tab.bounding_box(css(".message p"))
    expect before.all(box => not box.overlaps(text))
    expect not tab.overflows_horizontally(css("html"))
  }
}

test "a dam's warning fits with its heights or a refusal, and choosing moves nothing" {
  set_time_limit(120s)

  // After the pale D is chosen, and then a patch that's refused, these are said above the warning.
  (dams, said, warning): (List<Size>, List<List<Text>>, Text) = each(
    (
      [pale_p],
      [[], ["That I doesn't touch the probe's lake."]],
      "This dam would leave D and P out of reach!",
    ),
    (
      [pale_p, pale_d],
      [["This D would go back from 12 to 8."], ["Take a dam down first."]],
      "Taking this dam down would leave D out of reach!",
    ),
  )
  tab = open_game()
  for patch in dams { build_dam(tab, patch) }
  parts = [css("canvas"), css(".tray"), css(".rack")]
  for (width, height) in [(320, 568), (360, 640), (667, 375), (900, 560), (1280, 720)] {
    tab.resize(width, height)
    before = parts.map(it => tab.bounding_box(it).height)
    press_dam(tab)
    for at, patch in [pale_d, far_i] {
      click_patch(tab, Size(patch))
      expect messages(tab) == said[at] + [warning]
      boxes = parts.map(it => tab.bounding_box(it))
      expect boxes.map(box => box.height) == before
      expect boxes.all(box => not box.overlaps(tab.bounding_box(css(".message p"))))
    }

    tab.click("Cancel")
  }
}

test "the news of a damaged save is in view, covers none of the map, and moves nothing else" {
  set_time_limit(120s)
  tab = open_game()
  for (width, height) in [(320, 568), (568, 260), (667, 375), (1280, 720)] {
    tab.resize(width, height)
    reload_with(tab, "\{}")
    rack = tab.bounding_box(css(".rack"))
    reload_with(tab, "nonsense")
    news = tab.bounding_box(css(".damage"))
    expect news.y >= 0.0 and news.y + news.height < F64(height)
    expect not news.overlaps(tab.bounding_box(css("canvas")))
    expect tab.bounding_box(css(".rack")) == rack
  }
}
