import test_tabs { BrowserTab, css, wait }
import ../player {
  build_dam, click_patch, log, open_game, place_of, play, press_dam, readout_at, type_keys,
  visit_lake,
}
import ../rules/fixtures { after_words }
import ../rules/lakes
import ../rules/ontario {
  ontario_chart, other_n, pale_f, pale_r, pink_h, pink_p, shore_word, the_n,
}
import ../rules/survey { Survey }

with test_tabs

// Reads the color of each patch beside its letter: ~ for liquid, o for the pale shore, * for a
// marked letter on the shore, + for one that's not, and . for other ground.
fn read_map(tab: BrowserTab, survey: Survey) -> Text {
  var seen = ""
  for patch, spot in survey.land.grid.spots {
    if patch > 0 and spot.row != survey.land.grid.spots[patch - 1].row { seen.add(" ") }
    place = place_of(tab, survey.land, patch, offset: Point { x: -18.0, y: -11.0 })
    color = tab.color_at(css("canvas"), place.x, place.y)
    seen.add(
      if color.b > color.r + 20 {
        "~"
      } else if color.b > color.g + 10 {
        if color.r > 200 { "*" } else { "+" }
      } else if color.g > 200 {
        "o"
      } else {
        "."
      }
    )
  }

  seen
}

test "the map shows the lakes, the shore and the marks, before and after a word's rain" {
  tab = open_game()
  start = Survey(ontario_chart())
  wait(1s)
  expect read_map(tab, start) == "..... .~~... ....+.. ...oo... .+o~oo. .o~~~o .o*oo"
  play(tab, "shore")
  wait(4s)
  after = after_words(start.chart, [shore_word])
  expect read_map(tab, after) == "~.... .~~... .~..+.. ...oooo. .+o~~~o .o~~~o .oo~o"
}

test "with reduced motion, the lake has risen by the next frame" {
  tab = open_game()
  tab.set_reduced_motion(true)
  play(tab, "shore")
  wait(600ms)
  after = after_words(ontario_chart(), [shore_word])
  expect read_map(tab, after) == "~.... .~~... .~..+.. ...oooo. .+o~~~o .o~~~o .oo~o"
}

test "liquid laps at a patch only if the word is long enough to drown it, with nothing missing" {
  tab = open_game()
  foot_of_f = place_of(tab, ontario_chart().land, pale_f, offset: Point { x: -14.0, y: 18.0 })
  type_keys(tab, "s")
  wait(600ms)
  expect tab.color_at(css("canvas"), foot_of_f.x, foot_of_f.y).r > 200
  type_keys(tab, "h")
  wait(600ms)
  expect tab.color_at(css("canvas"), foot_of_f.x, foot_of_f.y).r < 120
  type_keys(tab, "a")
  wait(600ms)
  expect tab.color_at(css("canvas"), foot_of_f.x, foot_of_f.y).r > 200
}

test "pointing at a patch tells its height and its tide" {
  tab = open_game()
  expect readout_at(tab, pale_f) == ["F · Height 6 · On the shore · under in 2"]

  // It takes 108 units, or 27 letters, to raise the 25 lower patches above W.
  expect readout_at(tab, 23) == ["W · Height 11 · Reached in 1 · under in 28"]

  // The sixteenth unit is the first to spill, and it lands on C.
  expect readout_at(tab, 12) == ["C · Height 6 · Never reached · under in 4"]
  expect readout_at(tab, 36) == ["R · Height 0 · Under a depth of 6"]
  tab.hover("Lakes")
  expect tab.count(css(".readout")) == 0
}

test "of two equally low patches, the one that's nearer the probe goes under first" {
  tab = open_game()
  expect readout_at(tab, 40) == ["O · Height 9 · On the shore · under in 14"]
  expect readout_at(tab, other_n) == ["N · Height 9 · On the shore · under in 15"]
}

// The map comes after the header's three buttons.
fn tab_to_map(tab: BrowserTab) {
  for _ in 0..4 { tab.press("tab") }
}

test "the arrow keys tell a patch's height and its tide" {
  tab = open_game()
  tab_to_map(tab)
  tab.press("right")
  tab.press("right")
  expect tab.texts(css(".readout")) == ["S · Height 8 · On the shore · under in 9"]
  tab.press("up")
  expect tab.texts(css(".readout"))[0].starts_with("E · Height 6")
  tab.press("down")
  expect tab.texts(css(".readout"))[0].starts_with("S · Height 8")

  // Spelling takes the focus back to the word, but Enter plays it from the map too.
  type_keys(tab, "hen")
  expect tab.count(css(".readout")) == 0
  tab.press_in(css(".map"), "enter")
  expect log(tab) == ["HEN +12"]
}

test "whatever the pointer can read of any patch, the keyboard can too" {
  set_time_limit(120s)
  tab = open_game()
  chart = ontario_chart()
  tab.set_frame_rate(1)
  tab_to_map(tab)
  for _ in 0..chart.probe { tab.press("left") }
  var by_keyboard = List<List<Text>>()
  for _ in 0..chart.land.size() {
    by_keyboard.push(tab.texts(css(".readout")))
    tab.press("right")
  }

  for patch, readout in by_keyboard { expect readout == readout_at(tab, Size(patch)) }
}

test "the map follows a change of lake, even in the middle of the rain" {
  tab = open_game()
  play(tab, "shore")
  visit_lake(tab, "Kivu Lacus")
  wait(1s)
  expect read_map(tab, Survey(lakes.all[1].chart()))
    == ".+... .oo... .o~o..~ +o~*..~. o~~o... ooo.+. ....."
}

test "a marked letter's badge shows whether it's waiting, lost or sampled" {
  tab = open_game()
  badge = place_of(tab, ontario_chart().land, pink_h, offset: Point { x: 23.0, y: -30.0 })
  wait(500ms)
  expect tab.color_at(css("canvas"), badge.x, badge.y).r < 60
  play(tab, "rose pond")
  wait(4s)
  expect tab.color_at(css("canvas"), badge.x, badge.y).r > 240
  tab.click("Undo")
  play(tab, "hop")
  wait(3s)
  expect tab.color_at(css("canvas"), badge.x, badge.y).g > 210
}

// Counts the strokes that a line crosses, going down through a point from `reach` above it to
// `reach` below. For the letters and digits that are read here, that hardly depends on the font.
fn strokes_down(tab: BrowserTab, patch: Size, offset: Point, reach: F64) -> Int {
  land = ontario_chart().land
  top = place_of(tab, land, patch, offset: offset - Point { y: reach })
  bottom = place_of(tab, land, patch, offset: offset + Point { y: reach })
  background = tab.color_at(css("canvas"), top.x, top.y)
  is_inked = List.filled_by((bottom.y - top.y).to_int_clamped(0, 100), step => {
    (tab.color_at(css("canvas"), top.x, top.y + F64(step)).g - background.g).abs() > 40
  })

  var strokes = 0
  for step in 1..is_inked.size {
    if is_inked[step] and not is_inked[step - 1] { strokes += 1 }
  }

  strokes
}

table strokes_of(letter: Char) -> Int? {
  'h' or 'i' or 'n' or 't' or 'u' or 'y' => 1
  'a' or 'c' or 'd' or 'f' or 'o' or 'p' => 2
  'e' or 's'                             => 3
  else                                   => none
}

test "the canvas has the shape of each dry patch's own letter" {
  tab = open_game()
  chart = ontario_chart()
  wait(500ms)
  for patch, letter in chart.letters {
    strokes = strokes_of(Char(letter)) else continue
    if chart.land.is_wet(patch) { continue }
    expect (patch, strokes_down(tab, patch, Point {}, 15.0)) == (patch, strokes)
  }
}

// A line down the middle crosses an 8 three times, a 7 twice and a 1 once.
test "the canvas has the shape of each badge's number, as it counts down" {
  tab = open_game()
  badge = Point { x: 23.0, y: -21.0 }
  wait(500ms)
  expect strokes_down(tab, pink_h, badge, 9.0) == 3
  play(tab, "respond")
  wait(5s)
  expect strokes_down(tab, pink_h, badge, 9.0) == 1 and strokes_down(tab, pink_p, badge, 9.0) == 3
  tab.click("Undo")
  play(tab, "shore pin")
  wait(5s)
  expect strokes_down(tab, pink_p, badge, 9.0) == 2
}

// The patches that have a height's white square.
fn patches_with_heights(tab: BrowserTab) -> List<Patch> {
  land = ontario_chart().land
  wait(600ms)
  land.patches_where(patch => {
    place = place_of(tab, land, patch, offset: Point { x: 15.0, y: -8.8 })
    color = tab.color_at(css("canvas"), place.x, place.y)
    color.r > 250 and color.b > 250
  })
}

test "while a dam is chosen, the map shows heights, and the pink numbers with that dam" {
  set_time_limit(120s)
  tab = open_game()
  badge = Point { x: 23.0, y: -21.0 }
  expect patches_with_heights(tab) == []
  press_dam(tab)
  expect patches_with_heights(tab) == [21, 22, 28, 30, 31, 34, 38, 40, 42, 43]

  // The N's height is 8, and H's number goes from 8 to 7 with a dam on the R.
  expect strokes_down(tab, the_n, Point { x: 15.0 }, 9.5) == 3
  expect strokes_down(tab, pink_h, badge, 9.0) == 3
  click_patch(tab, pale_r)
  wait(600ms)
  expect readout_at(tab, pink_h) == ["H · Height 8 · On the shore · under in 7"]
  expect strokes_down(tab, pink_h, badge, 9.0) == 2
  tab.click("Cancel")
  expect patches_with_heights(tab) == []
}

// Reads the left edge of the N's top, which is where a dam has a block of its parapet.
fn look_of_the_n(tab: BrowserTab) -> Str {
  wait(600ms)
  place = place_of(tab, ontario_chart().land, the_n, offset: Point { x: -28.5, y: -2.0 })
  color = tab.color_at(css("canvas"), place.x, place.y)
  if color.b > color.r { "concrete" } else if color.b < 100 { "amber" } else { "pale" }
}

test "a chosen dam and a built one each have their own look" {
  tab = open_game()
  expect look_of_the_n(tab) == "pale"
  press_dam(tab)
  click_patch(tab, the_n)
  tab.hover("Lakes")
  expect look_of_the_n(tab) == "amber"
  tab.click("Build")
  expect look_of_the_n(tab) == "concrete"
  tab.click("Undo")
  expect look_of_the_n(tab) == "pale"
}

// Reads the white of the arrow's disc, above the dammed N's letter.
fn has_arrow(tab: BrowserTab) -> Bool {
  dammed = Survey.replay(ontario_chart(), [:dam(the_n)]).land
  box = tab.bounding_box(css("canvas"))
  place = Camera(ontario_chart().land, box.width, box.height)
    .to_canvas(camera.top_of(dammed, the_n) + Point { x: 6.5, y: -34.0 })
  color = tab.color_at(css("canvas"), place.x, place.y)
  color.r > 250 and color.b > 250
}

test "a dam that's about to go has its own look, and leaves no trace when it has gone" {
  set_time_limit(120s)
  tab = open_game()
  build_dam(tab, the_n)
  press_dam(tab)
  tab.hover("Lakes")
  expect look_of_the_n(tab) == "concrete" and not has_arrow(tab)
  click_patch(tab, the_n)
  tab.hover("Lakes")
  expect look_of_the_n(tab) != "concrete" and has_arrow(tab)
  tab.click("Take down")
  expect look_of_the_n(tab) == "pale" and not has_arrow(tab)
  tab.click("Undo")
  expect look_of_the_n(tab) == "concrete" and not has_arrow(tab)
}
