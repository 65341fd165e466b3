// The landscape as it's shown. A word's rain falls all at once in the rules, and the scene catches
// up with it a drop at a time, by the same rules.
import ../rules/chart { Chart }
import ../rules/grid { Patch }
import ../rules/land { Land }
import ../rules/survey { Survey }
import ./camera { Point }

pub const letters_a_second = 4.0

// Each of these lasts until its `life` has fallen from 1 to 0.
pub type EffectKind = splash(Patch) | sample(Patch) | stream(route: List<Patch>)
pub data Effect { kind: EffectKind, life: F64 = 1.0 }

pub data Scene {
  chart: Chart,
  land: Land,
  wanted: List<Patch>,
  dams: List<Patch>,
  // The height at which each patch's liquid is drawn. It's the ground's height if there's none.
  liquid: List<F64>,
  // How brightly each patch is lit as a part of the shore, from 0 to 1.
  light: List<F64>,
  // How hard it's raining, from 0 to 1.
  storm: F64 = 0.0,
  drops_due: F64 = 0.0,
  effects: List<Effect> = [],
  seconds: F64 = 0.0,
}

// Shows the survey as it stands, with nothing moving.
pub fn Scene.new(survey: Survey) -> Scene {
  Scene {
    chart: survey.chart,
    land: survey.land,
    wanted: survey.wanted(),
    dams: survey.dams,
    liquid: liquid_heights(survey.land),
    light: shore_light(survey.land, survey.chart.probe),
  }
}

pub fn Scene.depth(self, patch: Patch) -> F64 { @liquid[patch] - F64(@land.ground[patch]) }

pub fn Scene.top(self, patch: Patch) -> Point {
  camera.center(@land.grid.spots[patch], @liquid[patch])
}

// Moves the scene on toward a survey of the same chart. If the player is already spelling the next
// word, `is_hurried` gets the rain out of the way.
pub fn Scene.advance(edit self, seconds: F64, survey: Survey, is_hurried: Bool) {
  @seconds += seconds
  for edit effect in @effects { effect.life -= seconds / 1.1 }
  @effects.retain(effect => effect.life > 0.0)
  for patch in @wanted {
    if survey.is_sampled(patch) { @effects.push(Effect { kind: :sample(patch) }) }
  }

  @wanted = survey.wanted()

  // A dam goes up or comes down at once. Any rain that's still to be shown fell on other ground.
  if @land.ground != survey.land.ground {
    @land = survey.land
    @dams = survey.dams
    @liquid = liquid_heights(@land)
  }

  drops_behind = Int(survey.land.depth.sum()) - Int(@land.depth.sum())
  if drops_behind > 0 {
    @let_rain_fall(seconds * (if is_hurried { 5.0 } else { 1.0 }), drops_behind)
  } else if @land.depth != survey.land.depth {
    // A word was taken back, or another tab built the same dams at other times.
    @land = survey.land
  }

  @storm = ease(@storm, if drops_behind > 0 { 1.0 } else { 0.0 }, seconds * 5.0)
  for patch, height in liquid_heights(@land) {
    @liquid[patch] = ease(@liquid[patch], height, seconds * 7.0)
  }

  for patch, light in shore_light(@land, @chart.probe) {
    @light[patch] = ease(@light[patch], light, seconds * 9.0)
  }
}

fn ease(value: F64, goal: F64, amount: F64) -> F64 { goal + (value - goal) * (-amount).exp() }

fn Scene.let_rain_fall(edit self, seconds: F64, most_drops: Int) {
  @drops_due += seconds * letters_a_second * F64(@chart.rainfall)
  for _ in 0..@drops_due.floor().to_int_clamped(0, most_drops) {
    route = @land.add_drop(@chart.probe)
    end = route[route.size - 1]
    if @land.depth[end] == 1 { @effects.push(Effect { kind: :splash(end) }) }
    if overland_part(@land, route) is some(part) {
      stream = Effect { kind: :stream(copy part) }
      @effects.retain(effect => effect.kind != stream.kind)
      @effects.push(stream)
    }
  }

  @drops_due %= 1.0
}

// The part of a route that crosses dry ground, with the wet patch at each end of it.
fn overland_part(land: Land, route: [Patch]) -> List<Patch>? {
  first = try route.find_where(patch => not land.is_wet(patch))
  last = try route.find_last_where(patch => not land.is_wet(patch))
  route[first - 1..last + 2]
}

// A lake's top layer may be partly filled, but it's drawn flat, at its average. That's lowered a
// little so that it doesn't stand above the dry patches which it's about to cover.
fn liquid_heights(land: Land) -> List<F64> {
  var heights = land.ground.map(height => F64(height)), is_done = List.filled(land.size(), false)
  for patch in 0..land.size() {
    if is_done[patch] or not land.is_wet(patch) { continue }
    lake = land.lake(patch)
    average = F64(lake.sum(inner => land.surface(inner))) / F64(lake.size)
    for inner in lake {
      heights[inner] = max(average - 0.5, heights[inner] + 0.5)
      is_done[inner] = true
    }
  }

  heights
}

fn shore_light(land: Land, probe: Patch) -> List<F64> {
  shore = land.shore(probe)
  List.filled_by(land.size(), patch => if shore.has(patch) { 1.0 } else { 0.0 })
}
