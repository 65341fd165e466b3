// The columns of ground, the lakes on them, and their letters.
import browser
import ../rules/grid { Patch }
import ../rules/survey { dam_height }
import ./camera { Point, corner }
import ./markers { Markers }
import ./paint { Color, Label, Pen, concrete, cream, foam, ink, rgb }
import ./scene { Scene }

const lowland = rgb(84.0, 44.0, 30.0)
const highland = rgb(208.0, 132.0, 66.0)
const shallows = rgb(30.0, 122.0, 134.0)
const deeps = rgb(9.0, 36.0, 66.0)

// Patches are in rows from the back to the front, so each one covers those that it hides.
pub fn draw(pen: Pen, scene: Scene, markers: Markers) {
  draw_shadow(pen, scene)
  for patch in 0..scene.land.size() {
    draw_ground(pen, scene, patch)
    if scene.dams.has(patch) { draw_dam(pen, scene, patch) }
    if not scene.land.is_wet(patch) { markers.tint(pen, scene, patch) }
    if scene.depth(patch) > 0.01 { draw_liquid(pen, scene, patch) }
    markers.outline(pen, scene, patch)
  }
}

fn draw_shadow(pen: Pen, scene: Scene) {
  middle = camera.center(scene.land.grid.spots[scene.land.size() / 2], camera.bedrock)
  paint.glow(pen, middle * 1.08, middle.x * 1.6, middle.y * 1.7, rgb(12.0, 4.0, 4.0), 0.85)
}

fn draw_ground(pen: Pen, scene: Scene, patch: Patch) {
  spot = scene.land.grid.spots[patch]
  height = F64(scene.land.ground[patch])
  top = camera.center(spot, height)
  soil = lowland.mix(highland, (height - 2.0) / 17.0)
  draw_walls(pen, top, camera.center(spot, camera.bedrock), soil)
  draw_strata(pen, scene, patch)
  paint.trace_hexagon(pen, top)
  paint.fill(pen, soil.css())
  paint.stroke(pen, soil.mix(cream, 0.18).css(), 1.0)
  draw_pebbles(pen, top, patch, soil)
  if scene.light[patch] > 0.01 {
    paint.trace_hexagon(pen, top, size: 0.9)
    paint.fill(pen, soil.mix(cream, 0.88).css(opacity: scene.light[patch]))
  }
}

// A dam is a concrete cap on its column, with a parapet of blocks around its top.
fn draw_dam(pen: Pen, scene: Scene, patch: Patch) {
  (spot, height) = (scene.land.grid.spots[patch], F64(scene.land.ground[patch]))
  top = camera.center(spot, height)
  draw_walls(pen, top, camera.center(spot, height - F64(dam_height)), concrete)
  draw_parapet(pen, top, 1.0)
}

fn draw_parapet(pen: Pen, top: Point, opacity: F64) {
  paint.trace_hexagon(pen, top, size: 0.86)
  paint.stroke(pen, (concrete * 0.3).css(opacity: opacity), 10.5)
  for edge in 0..6 {
    (from, to) = (top + corner(edge) * 0.86, top + corner(edge + 1) * 0.86)
    for (start, end) in [(0.1, 0.38), (0.62, 0.9)] {
      paint.trace_line(pen, [from + (to - from) * start, from + (to - from) * end])
      paint.stroke(pen, concrete.css(opacity: opacity), 6.0)
    }
  }
}

fn draw_pebbles(pen: Pen, top: Point, patch: Patch, soil: Color) {
  for pebble in 0..3 {
    turn = paint.scatter(patch, pebble + 10) * 6.3
    size = 1.0 + paint.scatter(patch, pebble + 20) * 1.8
    paint.trace_oval(
      pen,
      top + Point { x: turn.cos() * 26.0, y: turn.sin() * 21.0 },
      size,
      size * 0.7,
    )
    paint.fill(pen, (if pebble == 0 { soil * 0.72 } else { soil.mix(cream, 0.22) }).css())
  }
}

// Only two of a column's six walls face the viewer. The sun is on the left.
fn draw_walls(pen: Pen, top: Point, bottom: Point, color: Color) {
  for (edge, shade) in [(2, 0.48), (3, 0.7)] {
    (from, to) = (corner(edge), corner(edge + 1))
    paint.fill_polygon(
      pen,
      [top + from, top + to, bottom + to, bottom + from],
      (color * shade).css(),
    )
  }
}

fn draw_strata(pen: Pen, scene: Scene, patch: Patch) {
  pen.begin_path()
  for height in 0..Int(scene.land.ground[patch]) by 3 {
    center = camera.center(scene.land.grid.spots[patch], F64(height))
    pen.move_to(center.x + corner(2).x, center.y + corner(2).y)
    for number in [3, 4] {
      pen.line_to(center.x + corner(number).x, center.y + corner(number).y)
    }
  }

  paint.stroke(pen, ink.css(opacity: 0.22), 1.0)
}

fn draw_liquid(pen: Pen, scene: Scene, patch: Patch) {
  top = scene.top(patch)
  color = shallows.mix(deeps, (scene.depth(patch) / 11.0).sqrt())
  floor = camera.center(scene.land.grid.spots[patch], F64(scene.land.ground[patch]))

  // A patch fades under as the first of its liquid arrives.
  pen.global_alpha = min(scene.depth(patch) / 0.4, 1.0)
  draw_walls(pen, top, floor, color * 1.3)
  paint.trace_hexagon(pen, top)
  paint.fill(pen, color.css())
  paint.stroke(pen, color.css(), 1.2)
  if scene.dams.has(patch) { draw_parapet(pen, top, 0.25) }
  draw_glints(pen, scene, patch)
  draw_shoreline(pen, scene, patch)
  pen.global_alpha = 1.0
}

// Small waves catch the orange sky.
fn draw_glints(pen: Pen, scene: Scene, patch: Patch) {
  for glint in 0..2 {
    swell = (scene.seconds * 0.9 + paint.scatter(patch, glint) * 20.0).sin()
    x = (paint.scatter(patch, glint + 2) - 0.5) * 24.0 + swell * 3.0
    middle = scene.top(patch) + Point { x, y: F64(glint) * 30.0 - 16.0 }
    paint.trace_line(pen, [middle - Point { x: 7.0 }, middle + Point { x: 7.0 }])
    paint.stroke(pen, rgb(255.0, 196.0, 120.0).css(opacity: 0.3 * max(swell, 0.0)), 1.5)
  }
}

fn draw_shoreline(pen: Pen, scene: Scene, patch: Patch) {
  spots = scene.land.grid.spots
  for other in scene.land.grid.neighbors[patch] {
    if scene.land.is_wet(other) { continue }
    edge = camera.shared_edge(spots[patch], spots[other])
    paint.trace_line(pen, [edge, edge + 1].map(number => scene.top(patch) + corner(number)))
    paint.stroke(pen, foam.css(opacity: 0.6 + 0.2 * (scene.seconds * 1.6).sin()), 2.5)
  }
}

// Letters are drawn after all the ground, so that no cliff can hide one.
pub fn draw_letters(pen: Pen, scene: Scene, markers: Markers) {
  for patch in 0..scene.land.size() {
    var label = label_of(scene, patch)
    if markers.choosable.has(patch) {
      // The letter makes room for its height.
      label.center.x -= 14.0
      label.size = 26
    }

    paint.write(pen, label)
  }
}

fn label_of(scene: Scene, patch: Patch) -> Label {
  text = scene.chart.spell([patch]).upper_ascii()
  (center, light) = (scene.top(patch), scene.light[patch])
  if scene.land.is_wet(patch) {
    sway = Point { x: (scene.seconds + F64(patch)).sin() * 1.2 }
    opacity = 0.3 / (1.0 + scene.depth(patch) * 0.35)
    Label { text, center: center + sway, size: 22, color: foam.css(opacity: opacity) }
  } else if light > 0.5 {
    Label { text, center, size: 31, color: ink.css(opacity: light) }
  } else {
    Label { text, center, size: 23, color: cream.css(opacity: 0.72 - light) }
  }
}
