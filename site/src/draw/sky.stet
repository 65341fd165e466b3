// The orange haze, Saturn and the far hills. These are in the canvas's own pixels.
import browser
import math { pi, tau }
import ./camera { Point }
import ./paint { Color, Pen, rgb }

const zenith = rgb(58.0, 28.0, 22.0)
const haze = rgb(226.0, 142.0, 58.0)
const plain = rgb(34.0, 18.0, 15.0)

pub fn draw(pen: Pen, size: Point) {
  horizon = size.y * 0.36
  air = pen.create_linear_gradient(0, 0, 0, horizon)
  air.add_color_stop(0, zenith.css())
  air.add_color_stop(1, haze.css())
  pen.fill_style = air
  pen.fill_rect(0, 0, size.x, size.y)

  paint.glow(
    pen,
    Point { x: size.x * 0.12, y: horizon * 0.8 },
    size.x * 0.3,
    horizon * 0.8,
    paint.cream,
    0.4,
  )
  draw_saturn(
    pen,
    Point { x: size.x * 0.87, y: horizon * 0.42 },
    min(size.x * 0.05, horizon * 0.25),
  )
  for range in 0..6 {
    nearness = F64(range) / 5.0
    color = (haze * 0.84).mix(plain, nearness.pow(0.6))
    draw_hills(pen, size, range, horizon + (size.y - horizon) * nearness * nearness * 0.8, color)
  }
}

fn draw_saturn(pen: Pen, center: Point, radius: F64) {
  pen.save()
  pen.translate(center.x, center.y)
  pen.rotate(-0.35)
  pen.line_cap = :butt
  draw_rings(pen, radius, pi, tau)
  globe = pen.create_linear_gradient(-radius, -radius * 0.3, radius, radius * 0.5)
  globe.add_color_stop(0, "#f3c58a")
  globe.add_color_stop(0.55, "#c4813f")
  globe.add_color_stop(1, "#8a4c26")
  paint.trace_oval(pen, Point {}, radius, radius * 0.93)
  pen.fill_style = globe
  pen.fill()
  draw_rings(pen, radius, 0.0, pi)
  pen.restore()
}

fn draw_rings(pen: Pen, radius: F64, from: F64, to: F64) {
  for (reach, width) in [(1.55, 0.14), (1.95, 0.08)] {
    pen.begin_path()
    pen.ellipse(0, 0, radius * reach, radius * reach * 0.2, 0, from, to)
    paint.stroke(pen, paint.cream.css(opacity: 0.4), radius * width)
  }
}

fn draw_hills(pen: Pen, size: Point, range: Int, base: F64, color: Color) {
  phase = paint.scatter(range, 1) * 40.0
  var outline: List<Point> = [Point { x: size.x, y: size.y }, Point { x: 0.0, y: size.y }]
  for step in 0..=80 {
    x = size.x * F64(step) / 80.0
    along = x / size.y * 7.0 / (1.0 + F64(range) * 0.45) + phase
    rise = along.sin() + 0.5 * (along * 2.3).sin() + 0.2 * (along * 5.1).sin()
    outline.push(Point { x, y: base - rise * size.y * 0.018 })
  }

  paint.fill_polygon(pen, outline, color.css())
}
