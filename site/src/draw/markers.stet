// What's drawn over the landscape for the player: the marked letters, and the word being spelled
// or the dam being chosen.
import browser
import ../rules/forecast { Tide }
import ../rules/grid { Patch }
import ./camera { Point }
import ./paint { Label, Pen, amber, cream, foam, ink, mint, pink, rgb }
import ./scene { Scene }

// A patch that's chosen, and the height that it would have with its dam built or gone.
pub data ChosenDam { patch: Patch, new_height: Int }

pub data Markers {
  tides: [Tide],
  letters_spelled: Int,
  wanted: [Patch],
  draft: [Patch],
  letters_of_rain: Size,
  pointed_at: Patch?,
  choosable: [Patch],
  chosen: ChosenDam?,
}

// Colors a dry patch's top. It's called as each column is drawn, so that nearer ones can hide it.
pub fn Markers.tint(self, pen: Pen, scene: Scene, patch: Patch) {
  top = scene.top(patch)
  if @wanted.has(patch) {
    paint.trace_hexagon(pen, top, size: 0.86)
    paint.fill(pen, (pink * 0.5).mix(pink.mix(cream, 0.2), scene.light[patch]).css())
    paint.stroke(pen, pink.css(), 3.0)
  }

  if @draft.has(patch) {
    paint.trace_hexagon(pen, top, size: if @wanted.has(patch) { 0.72 } else { 0.9 })
    paint.fill(pen, foam.css())
  }

  if @chosen?.patch == patch {
    paint.trace_hexagon(pen, top, size: 0.9)
    paint.fill(pen, amber.css())
  }

  // Liquid laps at the patches that the word's rain would drown.
  if @letters_of_rain > 0 and @tides[patch].letters_left(@letters_spelled) <= @letters_of_rain {
    draw_lapping(pen, top, scene.seconds)
  }
}

// Outlines the patch that's pointed at, whether it's dry or not.
pub fn Markers.outline(self, pen: Pen, scene: Scene, patch: Patch) {
  if @pointed_at != patch { return }
  paint.trace_hexagon(pen, scene.top(patch), size: 0.94)
  paint.stroke(pen, "#ffffff", 3.0)
}

// A chosen patch has a dashed outline at its new height. A dam that's about to go has an arrow too.
pub fn Markers.draw_chosen_dam(self, pen: Pen, scene: Scene) {
  ChosenDam { patch, new_height } = @chosen else return
  top = camera.center(scene.land.grid.spots[patch], F64(new_height))
  pen.save()
  paint.trace_hexagon(pen, top)
  pen.set_line_dash([6.0, 9.0])
  paint.stroke(pen, ink.css(), 7.0)
  paint.stroke(pen, "#ffffff", 3.5)
  pen.restore()
  if scene.dams.has(patch) { draw_down_arrow(pen, scene.top(patch) + Point { y: -29.0 }) }
}

fn draw_down_arrow(pen: Pen, center: Point) {
  paint.trace_oval(pen, center, 13.0, 13.0)
  paint.fill(pen, "#ffffff")
  paint.stroke(pen, ink.css(), 2.0)
  draw_glyph(pen, center, [(0.0, -6.5), (0.0, 6.5), (-5.5, 1.0), (0.0, 6.5), (5.5, 1.0)])
}

fn draw_lapping(pen: Pen, top: Point, seconds: F64) {
  var wave: List<Point> = [top + Point { x: 40.0, y: 40.0 }, top + Point { x: -40.0, y: 40.0 }]
  for step in -10..=10 {
    x = F64(step) * 4.0
    wave.push(top + Point { x, y: 8.0 + 2.2 * (x / 6.0 + seconds * 3.0).sin() })
  }

  pen.save()
  paint.trace_hexagon(pen, top)
  pen.clip()
  paint.fill_polygon(pen, wave, rgb(26.0, 132.0, 150.0).css(opacity: 0.75))
  pen.restore()
}

// A marked letter's badge has a check once it's sampled, a cross if it's lost, and until then the
// number of letters that can be spelled before it's under.
type Badge = check | cross | countdown(Text)

fn Markers.badge(self, patch: Patch) -> Badge {
  letters_left = @tides[patch].letters_left(@letters_spelled)
  if not @wanted.has(patch) { return :check }
  if letters_left <= 0 { :cross } else { :countdown("{letters_left}") }
}

// A height is beside its letter and inside its patch, so that a tap on it chooses that patch.
const height_offset = Point { x: 15.0 }

fn Markers.height_labels(self, scene: Scene) -> List<Label> {
  @choosable.map(patch => Label {
    text: "{scene.land.ground[patch]}",
    center: scene.top(patch) + height_offset,
    size: 18,
    color: ink.css(),
  })
}

// Heights are on light squares, so that they aren't taken for countdowns.
pub fn Markers.draw_heights(self, pen: Pen, scene: Scene) {
  for label in @height_labels(scene) {
    pen.begin_path()
    pen.rect(label.center.x - 14.0, label.center.y - 11.0, 28.0, 22.0)
    paint.fill(pen, "#ffffff")
    paint.stroke(pen, ink.css(), 1.5)
    paint.write(pen, label)
  }
}

pub fn Markers.draw_badges(self, pen: Pen, scene: Scene) {
  for patch in scene.chart.marked {
    center = scene.top(patch) + Point { x: 23.0, y: -21.0 }
    paint.trace_oval(pen, center, 13.0, 13.0)
    match @badge(patch) {
      :check => {
        paint.fill(pen, mint.css())
        draw_glyph(pen, center, [(-5.5, 0.5), (-1.5, 4.5), (5.5, -4.0)])
      }
      :cross => {
        paint.fill(pen, pink.css())
        draw_glyph(pen, center, [(-4.5, -4.5), (4.5, 4.5), (0.0, 0.0), (4.5, -4.5), (-4.5, 4.5)])
        paint.trace_hexagon(pen, scene.top(patch), size: 0.7)
        paint.stroke(pen, pink.css(opacity: 0.7), 2.0)
      }
      :countdown(text) => {
        paint.fill(pen, ink.css())
        paint.stroke(pen, pink.css(), 2.0)
        paint.write(pen, Label { text, center, size: 14, color: "#ffffff" })
      }
    }
  }
}

fn draw_glyph(pen: Pen, center: Point, offsets: [(F64, F64)]) {
  paint.trace_line(pen, offsets.map(((x, y)) => center + Point { x, y }))
  paint.stroke(pen, ink.css(), 3.0)
}
