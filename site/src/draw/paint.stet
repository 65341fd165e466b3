// Colors and shapes that the rest of the drawing shares.
import browser
import math { tau }
import ./camera { Point }

pub type Pen = CanvasRenderingContext2D

pub data Color { red: F64, green: F64, blue: F64 }
pub Color is vector

pub fn rgb(red: F64, green: F64, blue: F64) -> Color { Color { red, green, blue } }

pub fn Color.mix(self, other: Color, amount: F64) -> Color {
  self + (other - self) * amount.clamp(0.0, 1.0)
}

pub fn Color.css(self, opacity: F64 = 1.0) -> Text {
  "rgb({@red.round()} {@green.round()} {@blue.round()} / {opacity.to_fixed(3)})"
}

// style.css uses the same colors for the same things.
pub const ink = rgb(43.0, 22.0, 12.0)
pub const cream = rgb(255.0, 240.0, 208.0)
pub const pink = rgb(255.0, 92.0, 150.0)
pub const mint = rgb(132.0, 226.0, 150.0)
pub const amber = rgb(245.0, 166.0, 60.0)
pub const concrete = rgb(180.0, 190.0, 200.0)
pub const foam = rgb(150.0, 236.0, 232.0)

// A number from 0 to 1 that looks random, and is always the same for the same arguments.
pub fn scatter(index: Int, salt: Int) -> F64 {
  wave = (F64(index) * 12.9898 + F64(salt) * 78.233).sin() * 43_758.5453
  wave - wave.floor()
}

pub fn trace_line(pen: Pen, points: [Point]) {
  pen.begin_path()
  for point in points { pen.line_to(point.x, point.y) }
}

pub fn fill_polygon(pen: Pen, points: [Point], color: Str) {
  trace_line(pen, points)
  pen.fill_style = color
  pen.fill()
}

pub fn trace_hexagon(pen: Pen, center: Point, size: F64 = 1.0) {
  trace_line(pen, List.filled_by(6, number => center + camera.corner(number) * size))
  pen.close_path()
}

pub fn trace_oval(pen: Pen, center: Point, width: F64, height: F64) {
  pen.begin_path()
  pen.ellipse(center.x, center.y, width, height, 0, 0, tau)
}

pub fn fill(pen: Pen, color: Str) {
  pen.fill_style = color
  pen.fill()
}

pub fn stroke(pen: Pen, color: Str, width: F64) {
  pen.stroke_style = color
  pen.line_width = width
  pen.stroke()
}

// Fills an oval with a light that fades toward its edge.
pub fn glow(pen: Pen, center: Point, width: F64, height: F64, color: Color, opacity: F64) {
  pen.save()
  pen.translate(center.x, center.y)
  pen.scale(width, height)
  light = pen.create_radial_gradient(0, 0, 0, 0, 0, 1)
  light.add_color_stop(0, color.css(opacity: opacity))
  light.add_color_stop(0.5, color.css(opacity: opacity * 0.45))
  light.add_color_stop(1, color.css(opacity: 0.0))
  pen.fill_style = light
  pen.fill_rect(-1, -1, 2, 2)
  pen.restore()
}

pub data Label { text: Text, center: Point, size: Int, color: Text }

pub fn write(pen: Pen, label: Label) {
  pen.font = "700 {label.size}px system-ui, sans-serif"
  pen.text_align = :center
  pen.text_baseline = :alphabetic
  pen.fill_style = label.color
  pen.fill_text(label.text, label.center.x, label.center.y + F64(label.size) * 0.36)
}
