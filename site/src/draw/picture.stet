// Puts the layers of the picture together.
import browser
import ./camera { Camera, Point }
import ./markers { Markers }
import ./paint { Pen }
import ./probe
import ./scene { Scene }
import ./sky
import ./terrain
import ./weather

// The size is in CSS pixels, and the pen is already scaled to them.
pub fn draw(pen: Pen, size: Point, scene: Scene, markers: Markers) {
  pen.line_join = :round
  pen.line_cap = :round
  sky.draw(pen, size)
  weather.draw_clouds(pen, size, scene)

  camera = Camera(scene.chart.land, size.x, size.y)
  pen.save()
  pen.translate(camera.origin.x, camera.origin.y)
  pen.scale(camera.scale, camera.scale)
  terrain.draw(pen, scene, markers)
  weather.draw_streams(pen, scene)
  markers.draw_chosen_dam(pen, scene)
  terrain.draw_letters(pen, scene, markers)
  probe.draw(pen, scene)
  markers.draw_heights(pen, scene)
  markers.draw_badges(pen, scene)
  weather.draw_bursts(pen, scene)
  weather.draw_rain(pen, scene)
  pen.restore()
}
