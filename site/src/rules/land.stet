// The ground and the liquid that lies on it. One unit of liquid covers one patch to a depth of one.
import ./grid { Grid, Patch }
import ./flow

pub type Land {
  pub readonly grid: Grid,
  pub readonly ground: List<u8>,
  pub readonly depth: List<u32>,
}
  claim @ground.size == @grid.size() and @depth.size == @grid.size()
  // Liquid never piles up. A layer that's only partly filled is the most that it can stand above
  // anything beside it.
  claim every patch in 0..@grid.size() {
    every other in @grid.neighbors[patch] {
      if @depth[patch] > 0 {
        Int(@ground[patch]) + @depth[patch] <= Int(@ground[other]) + @depth[other] + 1
      }
    }
  }

pub fn Land.dry(take grid: Grid, take ground: List<u8>) -> Land {
  require ground.size == grid.size()
  claim result.volume() == 0 and result.grid == grid and result.ground == ground

  Land { depth: List.filled(grid.size(), u32(0)), grid, ground }
}

pub fn Land.size(self) -> Size { @grid.size() }
pub fn Land.is_wet(self, patch: Patch) -> Bool { @depth[patch] > 0 }
pub spec fn Land.volume(self) -> Int { @depth.sum(units => Int(units)) }

// The height of the liquid on a patch, or of its ground if it's dry.
pub fn Land.surface(self, patch: Patch) -> Int { Int(@ground[patch]) + @depth[patch] }

pub fn Land.patches_where(self, is_wanted: fn(Patch) -> Bool) -> List<Patch> {
  claim every patch in result { patch < @size() and is_wanted(patch) }

  var found = List<Patch>()
  for patch in 0..@size() {
    if is_wanted(patch) { found.push(patch) }
  }

  found
}

// Returns the lake that covers a wet patch: all the wet patches that are joined to it.
pub fn Land.lake(self, patch: Patch) -> List<Patch> {
  require patch < @size() and @is_wet(patch)
  claim result.size > 0 and result[0] == patch and @grid.is_joined(result)
  claim every inner in result { inner < @size() and @is_wet(inner) }
  claim every inner in result {
    every other in @grid.neighbors[inner] {
      if @is_wet(other) { result.has(other) }
    }
  }

  @grid.spread(patch, @depth.map(units => units > 0))
}

// Returns the shore of the lake that covers a wet patch: exactly the dry patches that touch it.
pub fn Land.shore(self, patch: Patch) -> List<Patch> {
  require patch < @size() and @is_wet(patch)
  claim every other in result { other < @size() }
  claim every other in 0..@size() {
    result.has(other)
      == (not @is_wet(other) and any inner in @lake(patch) { @grid.touches(inner, other) })
  }

  @grid.border(@lake(patch))
}

// Raises a dry patch's ground, and moves no liquid.
pub fn Land.raise(edit self, patch: Patch, height: u8) {
  require patch < @size() and not @is_wet(patch)
  claim @grid == old @grid and @depth == old @depth
  claim every other in 0..@size() {
    @ground[other] == (old @ground)[other] + (if other == patch { height } else { 0 })
  }

  @ground[patch] += height
}

// For claims, which can't call `raise` since it edits.
pub fn Land.after_raising(self, patch: Patch, height: u8) -> Land? {
  if patch >= @size() or @is_wet(patch) { return none }
  var land = self
  land.raise(patch, height)
  land
}

// Whether the liquid beside a patch would still be no more than one unit above it, if it were
// lower.
pub fn Land.can_lower(self, patch: Patch, height: u8) -> Bool {
  @grid.neighbors[patch].all(
    other => not @is_wet(other) or @surface(other) <= Int(@ground[patch]) - height + 1
  )
}

// Lowers a dry patch's ground, and moves no liquid.
pub fn Land.lower(edit self, patch: Patch, height: u8) {
  require patch < @size() and not @is_wet(patch) and @can_lower(patch, height)
  claim @grid == old @grid and @depth == old @depth
  claim every other in 0..@size() {
    @ground[other] == (old @ground)[other] - (if other == patch { height } else { 0 })
  }

  @ground[patch] -= height
}

// For claims, which can't call `lower` since it edits.
pub fn Land.after_lowering(self, patch: Patch, height: u8) -> Land? {
  if patch >= @size() or @is_wet(patch) or not @can_lower(patch, height) { return none }
  var land = self
  land.lower(patch, height)
  land
}

// Lets one unit of rain fall on a patch, and returns the route by which it runs to where it
// settles.
pub fn Land.add_drop(edit self, patch: Patch) -> List<Patch> {
  require patch < @size()
  claim @grid == old @grid and @ground == old @ground
  claim @volume() == old @volume() + 1
  claim result.size > 0 and result[0] == patch and @grid.is_path(result)
  claim every other in 0..@size() {
    @depth[other] == (old @depth)[other] + (if other == result[result.size - 1] { 1 } else { 0 })
  }

  claim flow.obeys_the_rules(old self, result)

  route = flow.route(self, patch)
  @depth[route[route.size - 1]] += 1
  route
}

// A unit that fell on `patch` took the route by the rules, and came to rest at its end.
spec fn Land.drains_by(self, patch: Patch, route: [Patch], after: Land) -> Bool {
  route.size > 0
    and route[0] == patch
    and flow.obeys_the_rules(self, route)
    and after.size() == @size()
    and every other in 0..@size() {
      after.depth[other] == @depth[other] + (if other == route[route.size - 1] { 1 } else { 0 })
    }
}

// For claims, which can't call `add_drop` since it edits. To a proof, the result is none if the
// drop never comes to rest.
fn Land.after_drop(self, patch: Patch) -> Land? {
  claim if result is some(after) {
    any route: List<Patch> { @drains_by(patch, route, after) }
  }

  if patch >= @size() { return none }
  var land = self
  route = land.add_drop(patch)

  // This is the route that the claim asks for.
  prove @drains_by(patch, route, land)
  land
}

// The land once some units have fallen on a patch, one at a time.
pub spec fn Land.after_rain(self, patch: Patch, units: Int) -> Land? {
  opaque

  claim if result is some(after) {
    after.grid == @grid
      and after.ground == @ground
      and every other in 0..@size() { after.depth[other] >= @depth[other] }
  }

  if units <= 0 { return self }
  (try @after_rain(patch, units - 1)).after_drop(patch)
}

// Each of the units falls on `patch`, and runs by the rules over the land that the last one left.
pub spec fn Land.drains_each(self, patch: Patch, units: Int) -> Bool {
  opaque

  every fallen in 0..units {
    @after_rain(patch, fallen) is some(before)
      and @after_rain(patch, fallen + 1) is some(after)
      and any route: List<Patch> { before.drains_by(patch, route, after) }
  }
}

// Lets whole units of rain fall on a patch, one after another.
pub fn Land.rain(edit self, patch: Patch, units: Size) {
  require patch < @size()
  claim @grid == old @grid and @ground == old @ground
  claim @volume() == old @volume() + units
  claim every other in 0..@size() { @depth[other] >= (old @depth)[other] }
  claim (old self).after_rain(patch, units) == some(self)
  claim (old self).drains_each(patch, units)

  for fallen in 0..units {
    invariant (old self).after_rain(patch, fallen) == some(self)

    _ = @add_drop(patch)
  }

  proof every_drop_drains(old self, patch, units)
}

proof fn every_drop_drains(start: Land, patch: Patch, units: Int) {
  require start.after_rain(patch, units) is not none
  claim start.drains_each(patch, units)

  if units > 0 { every_drop_drains(start, patch, units - 1) }
}

// Two showers on one patch come to the same as a single shower.
pub proof fn showers_add_up(start: Land, patch: Patch, first: Int, midway: Land, second: Int) {
  require first >= 0 and second >= 0 and start.after_rain(patch, first) == some(midway)
  claim start.after_rain(patch, first + second) == midway.after_rain(patch, second)
}

// A lake only grows, so a patch leaves its shore only by going under.
pub proof fn shore_stays_until_drowned(before: Land, after: Land, wet: Patch) {
  require after.grid == before.grid and wet < before.size() and before.is_wet(wet)
  require every patch in 0..before.size() { after.depth[patch] >= before.depth[patch] }
  claim if before.shore(wet) returns shore {
    if after.shore(wet) returns next_shore {
      every patch in shore { after.is_wet(patch) or next_shore.has(patch) }
    }
  }

  grid.joined_stays_within(before.grid, before.lake(wet), after.lake(wet))
}
