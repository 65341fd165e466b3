// The canvas.
import browser
import ../draw/camera { Camera, Point }
import ../draw/markers { ChosenDam, Markers }
import ../draw/picture
import ../draw/scene { Scene }
import ../game
import ../rules/grid { Direction, Patch }
import ../rules/narration/about_patches
import ./keys
import ./speller

var pointed_at: Patch? = none

// The patch that the arrow keys have reached, while the map has the focus.
var stepped_to: Patch? = none

live inspected = if @stepped_to is none { @pointed_at } else { @stepped_to }

pub view Landscape() {
  <div class="stage">
    if game.save.progress.was_damaged {
      <p class="damage" role="alert">"Some saved progress couldn't be read."</p>
    }
    <div
      id="map"
      class="map"
      role="application"
      aria-label={
        "A map of the lakes and their letters. The arrow keys tell of each patch."
          + if game.is_choosing {
            " Space chooses it, and Enter builds a dam there or takes its dam down."
          } else {
            ""
          }
      }
      tabindex="0"
      on.keydown.left={if keys.intercept(event) { step(:left) }}
      on.keydown.right={if keys.intercept(event) { step(:right) }}
      on.keydown.up={if keys.intercept(event) { step(:up) }}
      on.keydown.down={if keys.intercept(event) { step(:down) }}
      on.keydown.space={choose_inspected(event)}
      on.keydown.enter={if keys.intercept(event) { submit() }}
      on.blur={@stepped_to = none}
    >
      // Clicking the map is a shortcut. The rack has a button for each patch that can be used.
      <canvas
        role="presentation"
        class.pointing={@pointed_at is some(patch) and game.shore.has(patch)}
        on.mount={await animate(element)}
        on.click={pick(event)}
        on.pointermove={if not event.touch { point(event) }}
        on.pointerleave={if not event.touch { @pointed_at = none }}
      ></canvas>
    </div>
    <div aria-live={if @stepped_to is none { "off" } else { "polite" }}>
      if @inspected is some(patch) and game.tides.get(patch) is some(tide) {
        <p class="readout">
          {about_patches.describe(game.survey, patch, tide, game.chosen == patch)}
        </p>
      }
    </div>
  </div>
}

fn patch_under(event: PointerEvent) -> Patch? {
  camera = Camera(game.survey.chart.land, event.width, event.height)
  camera.patch_at(game.survey.land, Point { x: event.x, y: event.y })
}

fn point(event: PointerEvent) {
  @pointed_at = patch_under(event)
  @stepped_to = none
}

fn step(direction: Direction) {
  @stepped_to = game.survey.land.grid.step(@inspected else game.survey.chart.probe, direction)
}

fn choose_inspected(event: KeyEvent) {
  if game.is_choosing and keys.intercept(event) { game.pick(@inspected else return) }
}

// A word leaves the focus on the map, and a dam hands it back to the word.
fn submit() {
  if game.is_choosing { speller.submit() } else { game.submit() }
}

fn pick(event: PointerEvent) {
  point(event)
  if @pointed_at is some(patch) { game.pick(patch) }
  speller.focus_word_after(event)
}

// The view is keyed by its site, so this starts again for each lake.
fn animate(canvas: HTMLCanvasElement) {
  @pointed_at = none
  pen = canvas.get_context("2d") else return
  var scene = Scene(game.survey), last_frame = await Window.next_frame()
  loop {
    draw(canvas, pen, scene)
    now = await Window.next_frame()
    if Window.matches_media("(prefers-reduced-motion: reduce)") {
      scene = Scene(game.survey)
    } else {
      scene.advance((now - last_frame) / 1000.0, game.survey, not game.draft.is_empty())
    }

    last_frame = now
  }
}

fn draw(canvas: HTMLCanvasElement, pen: CanvasRenderingContext2D, scene: Scene) {
  size = Point { x: F64(canvas.client_width), y: F64(canvas.client_height) }
  if size.x < 1.0 or size.y < 1.0 { return }
  match_screen(canvas, pen, size)
  picture.draw(pen, size, scene, Markers {
    tides: game.tides,
    letters_spelled: game.survey.letters_spelled(),
    wanted: game.wanted,
    draft: game.draft.patches(),
    letters_of_rain: game.draft.letters_of_rain(),
    pointed_at: @inspected,
    choosable: game.choosable,
    chosen: game.chosen.map(patch => ChosenDam {
      patch,
      new_height: game.survey.height_after_choosing(patch),
    }),
  })
}

// Gives the canvas a pixel for each of the screen's, and scales its pen to CSS pixels.
fn match_screen(canvas: HTMLCanvasElement, pen: CanvasRenderingContext2D, size: Point) {
  ratio = min(window.device_pixel_ratio, 2.0)
  (width, height) = ((size.x * ratio).round(), (size.y * ratio).round())
  if F64(canvas.width) != width or F64(canvas.height) != height {
    canvas.width = width
    canvas.height = height
  }

  pen.set_transform(width / size.x, 0, 0, height / size.y, 0, 0)
}
