// The probe, afloat on its patch.
import browser
import math { pi, tau }
import ./camera { Point }
import ./paint { Pen, cream, foam }
import ./scene { Scene }

pub fn draw(pen: Pen, scene: Scene) {
  center = scene.top(scene.chart.probe) + Point { y: 4.0 }
  paint.glow(pen, center, 70.0, 50.0, foam, 0.28)
  for ring in 0..2 {
    age = (scene.seconds * 0.3 + F64(ring) / 2.0) % 1.0
    paint.trace_oval(pen, center, 22.0 + age * 18.0, 11.0 + age * 12.0)
    paint.stroke(pen, foam.css(opacity: 0.5 * (1.0 - age)), 1.5)
  }

  pen.save()
  pen.translate(center.x, center.y + (scene.seconds * 1.7).sin() * 1.3)
  pen.rotate((scene.seconds * 1.1).sin() * 0.05)
  draw_hull(pen)
  draw_mast(pen, scene.seconds)
  pen.restore()
}

fn draw_hull(pen: Pen) {
  paint.trace_oval(pen, Point { y: 2.0 }, 23.0, 11.0)
  paint.fill(pen, "#9c5a14")
  paint.trace_oval(pen, Point { y: -2.0 }, 23.0, 10.0)
  paint.fill(pen, "#f7b94d")

  dome = pen.create_linear_gradient(-14, 0, 14, 0)
  dome.add_color_stop(0, "#ffffff")
  dome.add_color_stop(1, "#a9b2bd")
  pen.begin_path()
  pen.ellipse(0, -4, 14, 16, 0, pi, tau)
  pen.ellipse(0, -4, 14, 6, 0, 0, pi)
  pen.fill_style = dome
  pen.fill()

  paint.trace_oval(pen, Point { x: -2.0, y: -8.0 }, 4.5, 4.5)
  paint.fill(pen, "#12324a")
  paint.trace_oval(pen, Point { x: -3.2, y: -9.4 }, 1.4, 1.4)
  paint.fill(pen, foam.css())
}

fn draw_mast(pen: Pen, seconds: F64) {
  lamp = Point { x: 7.0, y: -32.0 }
  paint.trace_line(pen, [Point { x: 5.0, y: -17.0 }, lamp])
  paint.stroke(pen, "#dfe4ea", 2.0)
  paint.glow(pen, lamp, 13.0, 13.0, cream, 0.6 + 0.3 * (seconds * 3.0).sin())
  paint.trace_oval(pen, lamp, 2.8, 2.8)
  paint.fill(pen, "#ffffff")
}
