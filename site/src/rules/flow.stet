// Where a drop of rain runs.
//
// Each patch has a *level*. A dry patch's is the height of its ground. All the patches of a lake
// share one, which is the lowest surface in the lake or on its shore. A drop runs down through the
// levels, and across flats of equal level, until it reaches a flat with no way down.
import ./grid { Patch }
import ./land { Land }

part proofs/flow

// No part of the shore is lower than the rim, and the whole lake has filled to the rim's height.
spec fn is_lowest_rim(land: Land, wet: Patch, rim: Patch) -> Bool {
  (every other in land.shore(wet) { land.ground[rim] <= land.ground[other] })
    and (every inner in land.lake(wet) { land.ground[rim] <= land.surface(inner) })
}

// Wherever the route steps out of a lake onto dry ground, it's at that lake's lowest rim.
spec fn spills_at_lowest_rims(land: Land, route: [Patch]) -> Bool {
  every step in 1..route.size {
    if land.is_wet(route[step - 1]) and not land.is_wet(route[step]) {
      is_lowest_rim(land, route[step - 1], route[step])
    }
  }
}

// Whichever rims a lake has filled to, nothing just beyond them is below the given height.
spec fn has_no_outlet_below(land: Land, wet: Patch, height: Int) -> Bool {
  every rim in land.shore(wet) {
    if is_lowest_rim(land, wet, rim) {
      every beyond in land.grid.neighbors[rim] { height <= land.surface(beyond) }
    }
  }
}

// A drop that reaches a full lake comes to rest no higher than the surface beyond any of its lowest
// rims. So the lake does overflow, and not into the higher of two hollows beside it.
spec fn passes_no_lower_outlet(land: Land, route: [Patch]) -> Bool {
  every wet in route {
    if land.is_wet(wet) {
      has_no_outlet_below(land, wet, land.surface(route[route.size - 1]))
    }
  }
}

// A drop never crosses dry ground, or comes to rest, above a surface that it has already crossed.
spec fn never_runs_uphill(land: Land, route: [Patch]) -> Bool {
  every later in 0..route.size {
    if not land.is_wet(route[later]) or later == route.size - 1 {
      every earlier in 0..later { land.surface(route[later]) <= land.surface(route[earlier]) }
    }
  }
}

// Dry ground is covered only once all of each lake beside it stands higher.
spec fn fills_lakes_first(land: Land, place: Patch) -> Bool {
  land.is_wet(place) or every wet in land.grid.neighbors[place] {
    if land.is_wet(wet) {
      every inner in land.lake(wet) { land.ground[place] < land.surface(inner) }
    }
  }
}

pub spec fn obeys_the_rules(land: Land, route: [Patch]) -> Bool {
  opaque

  route.size > 0
    and (every patch in route { patch < land.size() })
    and land.grid.is_path(route)
    and spills_at_lowest_rims(land, route)
    and passes_no_lower_outlet(land, route)
    and never_runs_uphill(land, route)
    and fills_lakes_first(land, route[route.size - 1])
}

// Returns the patches that a drop crosses, from where it falls to where it settles.
pub fn route(land: Land, start: Patch) -> List<Patch> {
  require start < land.size()
  claim result.size > 0 and result[0] == start and land.grid.is_path(result)
  claim every patch in result { patch < land.size() }
  claim obeys_the_rules(land, result)

  // A drop never settles beside a lower surface.
  claim every other in land.grid.neighbors[result[result.size - 1]] {
    land.surface(result[result.size - 1]) <= land.surface(other)
  }

  levels = find_levels(land)
  path = run_downhill(land, levels, start)
  prove every step in 1..path.size {
    if land.is_wet(path[step - 1]) and not land.is_wet(path[step]) {
      is_lowest_rim(land, path[step - 1], path[step])
    }
  } by {
    no_rim_is_lower(land, levels, path[step - 1], path[step])
  }

  proof only_descends(levels, path)
  path
}

spec fn never_climbs(levels: [Int], path: [Patch]) -> Bool {
  every step in 1..path.size { levels[path[step]] <= levels[path[step - 1]] }
}

fn run_downhill(land: Land, levels: [Int], start: Patch) -> List<Patch> {
  require start < land.size() and levels.size == land.size()
  proved require are_levels(land, levels) and reach_their_rims(land, levels)
  claim land.surface(result[result.size - 1]) == levels[result[result.size - 1]]
  claim passes_no_lower_outlet(land, result) and fills_lakes_first(land, result[result.size - 1])
  claim result.size > 0 and result[0] == start and land.grid.is_path(result)
  claim every patch in result { patch < land.size() }
  claim never_climbs(levels, result)
  claim every other in land.grid.neighbors[result[result.size - 1]] {
    land.surface(result[result.size - 1]) <= levels[other]
  }

  var path: List<Patch> = [start]
  loop {
    // This is why a drop can leave a lake only where the rim is no higher than the lake's level.
    invariant never_climbs(levels, path)
    invariant every step in 0..path.size - 1 {
      if land.is_wet(path[step]) {
        has_no_outlet_below(land, path[step], levels[path[path.size - 1]])
      }
    }

    (leg, has_settled) = cross_flat(land, levels, path[path.size - 1])
    path.extend(leg[1..])
    if has_settled { return path }
  }
}

// Returns the way across the flat that `start` is on, and whether the drop settles at its end. That
// end is the flat's lowest outlet if it has one.
fn cross_flat(land: Land, levels: [Int], start: Patch) -> (List<Patch>, Bool) {
  require start < land.size() and levels.size == land.size()
  proved require are_levels(land, levels) and reach_their_rims(land, levels)
  claim result.0.size > 0 and result.0[0] == start and land.grid.is_path(result.0)
  claim every patch in result.0 { patch < land.size() }
  claim never_climbs(levels, result.0)
  spec end = result.0[result.0.size - 1]
  claim levels[end] <= levels[start]
  claim every step in 0..result.0.size {
    if land.is_wet(result.0[step]) and (result.1 or step < result.0.size - 1) {
      has_no_outlet_below(land, result.0[step], levels[end])
    }
  }

  claim if result.1 {
    land.surface(end) == levels[end] and fills_lakes_first(land, end)
  }

  claim if result.1 {
    every other in land.grid.neighbors[result.0[result.0.size - 1]] {
      land.surface(result.0[result.0.size - 1]) <= levels[other]
    }
  }

  level = levels[start]
  flat = land.grid.spread(start, levels.map(other => other == level))
  outlet = land.grid.border(flat).min_by(patch => levels[patch])
  prove every patch in flat {
    every other in land.grid.neighbors[patch] {
      flat.has(other) or land.grid.border(flat).has(other)
    }
  }

  if outlet is some(lowest) and levels[lowest] < level {
    proof no_outlet_is_lower(land, levels, flat, level, levels[lowest])
    return (land.grid.path_through(flat, lowest), false)
  }

  place = resting_place(land, flat, level)
  proof no_outlet_is_lower(land, levels, flat, level, level)
  proof lakes_are_full(land, levels, flat, level, place)
  (land.grid.path_through(flat, place), true)
}

// Lakes fill their top layer before they spread over dry ground, so that letters last as long as
// they can. Of equal patches, the nearest is taken.
fn resting_place(land: Land, flat: [Patch], level: Int) -> Patch {
  claim flat.has(result) and land.surface(result) == level
  claim land.is_wet(result)
    or every patch in flat { not land.is_wet(patch) or land.surface(patch) != level }

  flat.first_where(patch => land.surface(patch) == level and land.is_wet(patch))
    else flat.first_where(patch => land.surface(patch) == level)
    else panic("a flat has no patch at its own level")
}

spec fn are_within_surfaces(land: Land, levels: [Int]) -> Bool {
  levels.size == land.size() and every patch in 0..land.size() {
    if land.is_wet(patch) {
      levels[patch] <= land.surface(patch)
    } else {
      levels[patch] == land.ground[patch]
    }
  }
}

spec fn is_settled(land: Land, levels: [Int], patch: Patch) -> Bool {
  not land.is_wet(patch)
    or every other in land.grid.neighbors[patch] { levels[patch] <= levels[other] }
}

spec fn are_levels(land: Land, levels: [Int]) -> Bool {
  are_within_surfaces(land, levels)
    and every patch in 0..land.size() { is_settled(land, levels, patch) }
}

// A lake that has filled to its lowest rim has no lower level than that.
spec fn reach_their_rims(land: Land, levels: [Int]) -> Bool {
  every wet in 0..land.size() {
    if land.is_wet(wet) {
      every rim in land.shore(wet) {
        if is_lowest_rim(land, wet, rim) {
          every inner in land.lake(wet) { land.ground[rim] <= levels[inner] }
        }
      }
    }
  }
}

// Starts from the surfaces, and lowers each wet patch to its neighbors until none changes.
fn find_levels(land: Land) -> List<Int> {
  claim are_levels(land, result) and reach_their_rims(land, result)

  var levels = List.filled_by(land.size(), patch => land.surface(patch))
  loop {
    invariant are_within_surfaces(land, levels) and reach_their_rims(land, levels)

    var has_changed = false
    for patch in 0..land.size() {
      invariant are_within_surfaces(land, levels) and reach_their_rims(land, levels)
      invariant has_changed or every done in 0..patch { is_settled(land, levels, done) }

      if not land.is_wet(patch) { continue }
      lowest = land.grid.neighbors[patch].min_by(other => levels[other]) else continue
      if levels[lowest] < levels[patch] {
        levels[patch] = levels[lowest]
        has_changed = true
      }
    }

    if not has_changed { return levels }
  }
}
