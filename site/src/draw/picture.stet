// Puts the layers of the picture together.
import browser
import ./camera { Camera, Point }
import ./markers { Markers }
import ./paint { Pen }
import ./probe
import ./scene { Scene }
import ./sky
import ./terrain

// The size is in CSS pixels, and the pen is already scaled to them.
pub fn draw(pen: Pen, size: Point, scene: Scene, markers: Markers) {
  pen.line_join = :round
  pen.line_cap = :round
  sky.draw(pen, size)

  camera = Camera(scene.land, size.x, size.y)
  pen.save()
  pen.translate(camera.origin.x, camera.origin.y)
  pen.scale(camera.scale, camera.scale)
  terrain.draw(pen, scene, markers)
  terrain.draw_letters(pen, scene)
  probe.draw(pen, scene)
  markers.draw_badges(pen, scene)
  pen.restore()
}
