// The canvas.
import browser
import ../draw/camera { Camera, Point }
import ../draw/markers { Markers }
import ../draw/picture
import ../draw/scene { Scene }
import ../game
import ./speller

pub view Landscape() {
  <canvas
    role="img"
    aria-label="Map"
    on.mount={await animate(element)}
    on.click={pick(event)}
  ></canvas>
}

fn pick(event: PointerEvent) {
  camera = Camera(game.survey.land, event.width, event.height)
  if camera.patch_at(game.survey.land, Point { x: event.x, y: event.y }) is some(patch) {
    game.toggle(patch)
  }

  speller.focus_word()
}

fn animate(canvas: HTMLCanvasElement) {
  pen = canvas.get_context("2d") else return
  loop {
    now = await Window.next_frame()
    scene = Scene { ..Scene(game.survey.chart, game.survey.land), seconds: now / 1000.0 }
    size = Point { x: F64(canvas.client_width), y: F64(canvas.client_height) }
    if size.x < 1.0 or size.y < 1.0 { continue }
    match_screen(canvas, pen, size)
    picture.draw(pen, size, scene, Markers {
      tides: game.mission.tides,
      letters_spelled: game.survey.letters_spelled(),
      wanted: game.wanted,
      draft: game.draft,
    })
  }
}

// Gives the canvas a pixel for each of the screen's, and scales its pen to CSS pixels.
fn match_screen(canvas: HTMLCanvasElement, pen: CanvasRenderingContext2D, size: Point) {
  ratio = min(window.device_pixel_ratio, 2.0)
  (width, height) = ((size.x * ratio).round(), (size.y * ratio).round())
  if F64(canvas.width) != width or F64(canvas.height) != height {
    canvas.width = width
    canvas.height = height
  }

  pen.set_transform(width / size.x, 0, 0, height / size.y, 0, 0)
}
