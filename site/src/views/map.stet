// The canvas.
import browser
import ../draw/camera { Camera, Point }
import ../draw/markers { Markers }
import ../draw/picture
import ../draw/scene { Scene }
import ../game
import ../rules/grid { Patch }
import ../rules/narration
import ./speller

var pointed_at: Patch? = none

pub view Landscape() {
  <div class="stage">
    <div role="img" aria-label="A map of the lakes and their letters">
      // Clicking the map is a shortcut. The rack has a button for each patch that can be used.
      <canvas
        role="presentation"
        class.pointing={@pointed_at is some(patch) and game.shore.has(patch)}
        on.mount={await animate(element)}
        on.click={pick(event)}
        on.pointermove={if not event.touch { @pointed_at = patch_under(event) }}
        on.pointerleave={if not event.touch { @pointed_at = none }}
      ></canvas>
    </div>
    if @pointed_at is some(patch) and game.mission.tides.get(patch) is some(tide) {
      <p class="readout">{narration.describe(game.survey, patch, tide)}</p>
    }
  </div>
}

fn patch_under(event: PointerEvent) -> Patch? {
  camera = Camera(game.survey.land, event.width, event.height)
  camera.patch_at(game.survey.land, Point { x: event.x, y: event.y })
}

fn pick(event: PointerEvent) {
  @pointed_at = patch_under(event)
  if @pointed_at is some(patch) { game.toggle(patch) }
  speller.focus_word_after(event)
}

// The view is keyed by its site, so this starts again for each lake.
fn animate(canvas: HTMLCanvasElement) {
  @pointed_at = none
  pen = canvas.get_context("2d") else return
  var scene = Scene(game.survey), last_frame = await Window.next_frame()
  loop {
    draw(canvas, pen, scene)
    now = await Window.next_frame()
    if Window.matches_media("(prefers-reduced-motion: reduce)") {
      scene = Scene(game.survey)
    } else {
      scene.advance((now - last_frame) / 1000.0, game.survey, not game.draft.is_empty())
    }

    last_frame = now
  }
}

fn draw(canvas: HTMLCanvasElement, pen: CanvasRenderingContext2D, scene: Scene) {
  size = Point { x: F64(canvas.client_width), y: F64(canvas.client_height) }
  if size.x < 1.0 or size.y < 1.0 { return }
  match_screen(canvas, pen, size)
  picture.draw(pen, size, scene, Markers {
    tides: game.mission.tides,
    letters_spelled: game.survey.letters_spelled(),
    wanted: game.wanted,
    draft: game.draft,
    pointed_at: @pointed_at,
  })
}

// Gives the canvas a pixel for each of the screen's, and scales its pen to CSS pixels.
fn match_screen(canvas: HTMLCanvasElement, pen: CanvasRenderingContext2D, size: Point) {
  ratio = min(window.device_pixel_ratio, 2.0)
  (width, height) = ((size.x * ratio).round(), (size.y * ratio).round())
  if F64(canvas.width) != width or F64(canvas.height) != height {
    canvas.width = width
    canvas.height = height
  }

  pen.set_transform(width / size.x, 0, 0, height / size.y, 0, 0)
}
