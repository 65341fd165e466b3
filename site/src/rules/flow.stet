// Where a drop of rain runs.
//
// Each patch has a *level*. A dry patch's is the height of its ground. All the patches of a lake
// share one, which is the lowest surface in the lake or on its shore. A drop runs down through the
// levels, and across flats of equal level, until it reaches a flat with no way down.
import ./grid { Patch }
import ./land { Land }

// No part of the shore is lower than the rim, and the whole lake has filled to the rim's height.
spec fn is_lowest_rim(land: Land, wet: Patch, rim: Patch) -> Bool {
  (every other in land.shore(wet) { land.ground[rim] <= land.ground[other] })
    and (every inner in land.lake(wet) { land.ground[rim] <= land.surface(inner) })
}

// Wherever the route steps out of a lake onto dry ground, it's at that lake's lowest rim.
pub spec fn spills_at_lowest_rims(land: Land, route: [Patch]) -> Bool {
  every step in 1..route.size {
    if land.is_wet(route[step - 1]) and not land.is_wet(route[step]) {
      is_lowest_rim(land, route[step - 1], route[step])
    }
  }
}

// Returns the patches that a drop crosses, from where it falls to where it settles.
pub fn route(land: Land, start: Patch) -> List<Patch> {
  require start < land.size()
  claim result.size > 0 and result[0] == start and land.grid.is_path(result)
  claim every patch in result { patch < land.size() }
  claim spills_at_lowest_rims(land, result)

  // A drop never settles beside a lower surface.
  claim every other in land.grid.neighbors[result[result.size - 1]] {
    land.surface(result[result.size - 1]) <= land.surface(other)
  }

  levels = find_levels(land)
  path = run_downhill(land, levels, start)
  prove every step in 1..path.size {
    if land.is_wet(path[step - 1]) and not land.is_wet(path[step]) {
      is_lowest_rim(land, path[step - 1], path[step])
    }
  } by {
    no_rim_is_lower(land, levels, path[step - 1], path[step])
  }

  path
}

spec fn never_climbs(levels: [Int], path: [Patch]) -> Bool {
  every step in 1..path.size { levels[path[step]] <= levels[path[step - 1]] }
}

fn run_downhill(land: Land, levels: [Int], start: Patch) -> List<Patch> {
  require start < land.size() and levels.size == land.size()
  claim result.size > 0 and result[0] == start and land.grid.is_path(result)
  claim every patch in result { patch < land.size() }
  claim never_climbs(levels, result)
  claim every other in land.grid.neighbors[result[result.size - 1]] {
    land.surface(result[result.size - 1]) <= levels[other]
  }

  var path: List<Patch> = [start]
  loop {
    // This is why a drop can leave a lake only where the rim is no higher than the lake's level.
    invariant never_climbs(levels, path)

    (leg, has_settled) = cross_flat(land, levels, path[path.size - 1])
    path.extend(leg[1..])
    if has_settled { return path }
  }
}

// Returns the way across the flat that `start` is on, and whether the drop settles at its end. That
// end is the flat's lowest outlet if it has one.
fn cross_flat(land: Land, levels: [Int], start: Patch) -> (List<Patch>, Bool) {
  require start < land.size() and levels.size == land.size()
  claim result.0.size > 0 and result.0[0] == start and land.grid.is_path(result.0)
  claim every patch in result.0 { patch < land.size() }
  claim never_climbs(levels, result.0)
  claim if result.1 {
    every other in land.grid.neighbors[result.0[result.0.size - 1]] {
      land.surface(result.0[result.0.size - 1]) <= levels[other]
    }
  }

  level = levels[start]
  flat = land.grid.spread(start, levels.map(other => other == level))
  outlet = land.grid.border(flat).min_by(patch => levels[patch])
  if outlet is some(lowest) and levels[lowest] < level {
    return (land.grid.path_through(flat, lowest), false)
  }

  place = resting_place(land, flat, level)
  prove every other in land.grid.neighbors[place] {
    flat.has(other) or land.grid.border(flat).has(other)
  }

  (land.grid.path_through(flat, place), true)
}

// Lakes fill their top layer before they spread over dry ground, so that letters last as long as
// they can. Of equal patches, the nearest is taken.
fn resting_place(land: Land, flat: [Patch], level: Int) -> Patch {
  claim flat.has(result) and land.surface(result) == level

  flat.first_where(patch => land.surface(patch) == level and land.is_wet(patch))
    else flat.first_where(patch => land.surface(patch) == level)
    else panic("a flat has no patch at its own level")
}

spec fn are_within_surfaces(land: Land, levels: [Int]) -> Bool {
  levels.size == land.size() and every patch in 0..land.size() {
    if land.is_wet(patch) {
      levels[patch] <= land.surface(patch)
    } else {
      levels[patch] == land.ground[patch]
    }
  }
}

spec fn is_settled(land: Land, levels: [Int], patch: Patch) -> Bool {
  not land.is_wet(patch)
    or every other in land.grid.neighbors[patch] { levels[patch] <= levels[other] }
}

spec fn are_levels(land: Land, levels: [Int]) -> Bool {
  are_within_surfaces(land, levels)
    and every patch in 0..land.size() { is_settled(land, levels, patch) }
}

// Starts from the surfaces, and lowers each wet patch to its neighbors until none changes.
fn find_levels(land: Land) -> List<Int> {
  claim are_levels(land, result)

  var levels = List.filled_by(land.size(), patch => land.surface(patch))
  loop {
    invariant are_within_surfaces(land, levels)

    var has_changed = false
    for patch in 0..land.size() {
      invariant has_changed or every done in 0..patch { is_settled(land, levels, done) }

      if not land.is_wet(patch) { continue }
      lowest = land.grid.neighbors[patch].min_by(other => levels[other]) else continue
      if levels[lowest] < levels[patch] {
        levels[patch] = levels[lowest]
        has_changed = true
      }
    }

    if not has_changed { return levels }
  }
}

// Dry ground that's no higher than a lake's level is as low as any of its rim.
proof fn no_rim_is_lower(land: Land, levels: [Int], wet: Patch, rim: Patch) {
  require are_levels(land, levels) and wet < land.size() and rim < land.size()
  require land.is_wet(wet) and land.ground[rim] <= levels[wet]
  claim is_lowest_rim(land, wet, rim)

  lake = land.lake(wet)
  prove every at in 0..lake.size { levels[wet] <= levels[lake[at]] }
}
