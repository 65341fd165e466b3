// The lemmas that take what's known of levels to what's claimed of lakes.
part of flow

// Dry ground that's no higher than a lake's level is as low as any of its rim.
proof fn no_rim_is_lower(land: Land, levels: [Int], wet: Patch, rim: Patch) {
  require are_levels(land, levels) and wet < land.size() and rim < land.size()
  require land.is_wet(wet) and land.ground[rim] <= levels[wet]
  claim is_lowest_rim(land, wet, rim)

  lake = land.lake(wet)
  prove every at in 0..lake.size { levels[wet] <= levels[lake[at]] }
}

// The patches all have this level, and include every patch of that level which touches them.
spec fn is_flat(land: Land, levels: [Int], flat: [Patch], level: Int) -> Bool {
  every patch in flat {
    patch < land.size() and levels[patch] == level and every other in land.grid.neighbors[patch] {
      if levels[other] == level { flat.has(other) }
    }
  }
}

proof fn lake_is_in_flat(land: Land, levels: [Int], flat: [Patch], level: Int, wet: Patch) {
  require are_levels(land, levels) and is_flat(land, levels, flat, level)
  require flat.has(wet) and land.is_wet(wet)
  claim every inner in land.lake(wet) { flat.has(inner) }

  grid.joined_stays_within(land.grid, land.lake(wet), flat)
}

// A lake's lowest rims are on its flat, so whatever is beyond them is on the flat or beside it.
proof fn no_outlet_is_lower(land: Land, levels: [Int], flat: [Patch], level: Int, height: Int) {
  require are_levels(land, levels) and reach_their_rims(land, levels)
  require is_flat(land, levels, flat, level) and height <= level
  require every patch in flat {
    every other in land.grid.neighbors[patch] { height <= levels[other] }
  }

  claim every wet in flat {
    if land.is_wet(wet) { has_no_outlet_below(land, wet, height) }
  }

  prove every wet in flat {
    if land.is_wet(wet) { has_no_outlet_below(land, wet, height) }
  } by {
    lake_is_in_flat(land, levels, flat, level, wet)
    prove every rim in land.shore(wet) {
      if is_lowest_rim(land, wet, rim) { flat.has(rim) }
    }
  }
}

// A lake beside a flat's dry patch is on that flat, so none of it is left at the flat's level.
proof fn lakes_are_full(land: Land, levels: [Int], flat: [Patch], level: Int, place: Patch) {
  require are_levels(land, levels) and is_flat(land, levels, flat, level) and flat.has(place)
  require every other in land.grid.neighbors[place] { level <= levels[other] }
  require land.is_wet(place)
    or every patch in flat { not land.is_wet(patch) or land.surface(patch) != level }
  claim fills_lakes_first(land, place)

  if land.is_wet(place) { return }
  prove every wet in land.grid.neighbors[place] {
    if land.is_wet(wet) {
      every inner in land.lake(wet) { land.ground[place] < land.surface(inner) }
    }
  } by {
    prove flat.has(wet)
    lake_is_in_flat(land, levels, flat, level, wet)
  }
}

proof fn only_descends(levels: [Int], path: [Patch]) {
  require (every patch in path { patch < levels.size }) and never_climbs(levels, path)
  claim every later in 0..path.size {
    every earlier in 0..later { levels[path[later]] <= levels[path[earlier]] }
  }

  if path.size > 0 { only_descends(levels, path[..path.size - 1]) }
}
