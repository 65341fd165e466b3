// The rain, the streams that spill from a lake, and the bursts where something has happened.
import browser
import math { pi, tau }
import ./camera { Point }
import ./paint { Pen, foam, pink, rgb }
import ./scene { Scene }

// The clouds are in the canvas's own pixels, and the rest is in the picture's units.
pub fn draw_clouds(pen: Pen, size: Point, scene: Scene) {
  if scene.storm < 0.01 { return }
  slate = rgb(24.0, 20.0, 34.0)
  pen.fill_style = slate.css(opacity: scene.storm * 0.4)
  pen.fill_rect(0, 0, size.x, size.y)
  for cloud in 0..7 {
    x = (F64(cloud) / 6.0 + (scene.seconds * 0.3 + F64(cloud)).sin() * 0.03) * size.x
    center = Point { x, y: paint.scatter(cloud, 4) * size.y * 0.14 }
    paint.glow(pen, center, size.x * 0.22, size.y * 0.17, slate, scene.storm * 0.85)
  }
}

// All the rain falls on the probe's lake.
pub fn draw_rain(pen: Pen, scene: Scene) {
  if scene.storm < 0.01 { return }
  lake = scene.land.lake(scene.chart.probe)
  slant = Point { x: 0.16, y: -1.0 }
  for drop in 0..110 {
    offset = Point { x: paint.scatter(drop, 5) - 0.5, y: paint.scatter(drop, 6) - 0.5 } * 48.0
    landing = scene.top(lake[drop % lake.size]) + offset
    phase = (scene.seconds * 1.5 + paint.scatter(drop, 7)) % 1.0
    if phase < 0.7 {
      tip = landing + slant * ((0.7 - phase) * 620.0)
      paint.trace_line(pen, [tip, tip + slant * 22.0])
      paint.stroke(pen, foam.css(opacity: scene.storm * phase), 1.6)
    } else {
      spread = (phase - 0.7) / 0.3
      paint.trace_oval(pen, landing, 2.0 + spread * 10.0, 1.0 + spread * 6.0)
      paint.stroke(pen, foam.css(opacity: scene.storm * (1.0 - spread) * 0.7), 1.2)
    }
  }
}

pub fn draw_streams(pen: Pen, scene: Scene) {
  for effect in scene.effects {
    :stream(route) = effect.kind else continue
    opacity = min(effect.life * 2.0, 1.0)
    course = meander(route.map(patch => scene.top(patch)))
    paint.trace_line(pen, course)
    paint.stroke(pen, foam.css(opacity: opacity * 0.25), 8.0 + 14.0 * opacity)
    paint.stroke(pen, rgb(28.0, 126.0, 142.0).css(opacity: opacity), 4.0 + 11.0 * opacity)
    for bubble in 0..route.size * 9 {
      along = (paint.scatter(bubble, 8) + scene.seconds * 2.2 / F64(route.size)) % 1.0
      drift = Point { x: paint.scatter(bubble, 9) - 0.5, y: paint.scatter(bubble, 10) - 0.5 } * 10.0
      at = (along * F64(course.size)).to_int_clamped(0, course.size - 2)
      paint.trace_line(pen, [course[at] + drift, course[at + 1] + drift])
      paint.stroke(pen, foam.css(opacity: opacity * 0.8), 1.8)
    }
  }
}

// Returns a winding line from the middle of the first step to the middle of the last.
fn meander(points: [Point]) -> List<Point> {
  steps = 16
  List.filled_by((points.size - 2) * steps + 5, index => {
    along = (F64(index) - 2.0) / F64(steps) + 0.5
    at = along.floor().to_int_clamped(0, points.size - 2)
    step = points[at + 1] - points[at]
    points[at]
      + step * (along - F64(at))
      + Point { x: -step.y, y: step.x } * ((along * 6.5).sin() * 0.1)
  })
}

pub fn draw_bursts(pen: Pen, scene: Scene) {
  for effect in scene.effects {
    match effect.kind {
      :splash(patch) => draw_splash(pen, scene.top(patch), effect.life)
      :sample(patch) =>
        draw_sample(pen, scene.top(patch), scene.top(scene.chart.probe), effect.life)
      :stream(_) => continue
    }
  }
}

fn draw_splash(pen: Pen, center: Point, life: F64) {
  reach = 44.0 * (1.0 - life * life)
  paint.trace_oval(pen, center, reach, reach * camera.tilt)
  paint.stroke(pen, foam.css(opacity: life * 0.8), 3.0)
}

// Sparks fly from the patch, and one carries the sample over to the probe.
fn draw_sample(pen: Pen, from: Point, to: Point, life: F64) {
  for spark in 0..12 {
    angle = F64(spark) * tau / 12.0
    reach = 20.0 + 46.0 * (1.0 - life * life)
    paint.trace_oval(
      pen,
      from + Point { x: angle.cos(), y: angle.sin() * camera.tilt } * reach,
      3.5 * life,
      3.5 * life,
    )
    paint.fill(pen, pink.mix(paint.cream, 0.4).css())
  }

  carried = to + (from - to) * life - Point { y: (life * pi).sin() * 70.0 }
  paint.glow(pen, carried, 26.0, 26.0, pink, 0.9)
  paint.trace_oval(pen, carried, 5.0, 5.0)
  paint.fill(pen, "#ffffff")
}
