// The landscape as it's shown.
import ../rules/chart { Chart }
import ../rules/grid { Patch }
import ../rules/land { Land }
import ./camera { Point }

pub data Scene {
  chart: Chart,
  land: Land,
  // The height at which each patch's liquid is drawn. It's the ground's height if there's none.
  liquid: List<F64>,
  // How brightly each patch is lit as a part of the shore, from 0 to 1.
  light: List<F64>,
  seconds: F64 = 0.0,
}

pub fn Scene.new(chart: Chart, land: Land) -> Scene {
  Scene { chart, land, liquid: liquid_heights(land), light: shore_light(land, chart.probe) }
}

pub fn Scene.depth(self, patch: Patch) -> F64 { @liquid[patch] - F64(@land.ground[patch]) }

pub fn Scene.top(self, patch: Patch) -> Point {
  camera.center(@land.grid.spots[patch], @liquid[patch])
}

// A lake's top layer may be partly filled, but it's drawn flat, at its average. That's lowered a
// little so that it doesn't stand above the dry patches which it's about to cover.
fn liquid_heights(land: Land) -> List<F64> {
  var heights = land.ground.map(height => F64(height)), is_done = List.filled(land.size(), false)
  for patch in 0..land.size() {
    if is_done[patch] or not land.is_wet(patch) { continue }
    lake = land.lake(patch)
    average = F64(lake.sum(inner => land.surface(inner))) / F64(lake.size)
    for inner in lake {
      heights[inner] = max(average - 0.5, heights[inner] + 0.5)
      is_done[inner] = true
    }
  }

  heights
}

fn shore_light(land: Land, probe: Patch) -> List<F64> {
  shore = land.shore(probe)
  List.filled_by(land.size(), patch => if shore.has(patch) { 1.0 } else { 0.0 })
}
