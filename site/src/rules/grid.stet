// The hexagonal patches of a map, and which of them touch.

// A patch is named by its position in its grid's list of spots.
pub type Patch = Size

// Columns count half patches, so each row is shifted half a patch from the one above it.
pub data Spot { column: u8, row: u8 }

pub fn Spot.touches(self, other: Spot) -> Bool {
  across = (Int(@column) - Int(other.column)).abs()
  down = (Int(@row) - Int(other.row)).abs()
  (across == 2 and down == 0) or (across == 1 and down == 1)
}

pub type Grid { pub readonly spots: List<Spot>, pub readonly neighbors: List<List<Patch>> }
  claim @neighbors.size == @spots.size
  claim every patch in 0..@spots.size {
    every other in @neighbors[patch] { other < @spots.size }
  }
  claim every patch in 0..@spots.size {
    every other in 0..@spots.size {
      @neighbors[patch].has(other) == @spots[patch].touches(@spots[other])
    }
  }
  claim every patch in 0..@spots.size {
    every other in @neighbors[patch] { @neighbors[other].has(patch) }
  }

pub fn Grid.new(take spots: List<Spot>) -> Grid {
  claim result.spots == spots

  var neighbors = List<List<Patch>>()
  for spot in spots { neighbors.push(patches_touching(spots, spot)) }
  Grid { spots, neighbors }
}

fn patches_touching(spots: [Spot], spot: Spot) -> List<Patch> {
  claim every patch in result { patch < spots.size }
  claim every patch in 0..spots.size { result.has(patch) == spot.touches(spots[patch]) }

  var found = List<Patch>()
  for patch, other in spots {
    if spot.touches(other) { found.push(patch) }
  }

  found
}

pub fn Grid.size(self) -> Size { @spots.size }

pub fn Grid.touches(self, patch: Patch, other: Patch) -> Bool { @neighbors[patch].has(other) }

pub type Direction = left | right | up | down

// Returns the next patch in a direction, or the same one if there's none. Left and right go on to
// the next row, as reading does. Up and down lean left and right by turns, so as to keep straight.
pub fn Grid.step(self, from: Patch, direction: Direction) -> Patch {
  require from < @size()

  row = Int(@spots[from].row)
  next_row = match direction {
    :left => return max(Int(from) - 1, 0)
    :right => return min(from + 1, @size() - 1)
    :up => row - 1
    :down => row + 1
  }

  choices = @neighbors[from].filter(other => @spots[other].row == next_row)
  (if row % 2 == 0 { choices.last() } else { choices.first() }) else from
}

// Each patch after the first touches an earlier one, so they're all joined to the first.
pub spec fn Grid.is_joined(self, region: [Patch]) -> Bool {
  every later in 1..region.size {
    any earlier in 0..later { @touches(region[earlier], region[later]) }
  }
}

// A set that has a joined region's first patch, and that no step within the region leaves, has it
// all.
pub proof fn joined_stays_within(grid: Grid, region: [Patch], set: [Patch]) {
  require region.size > 0 and every patch in region { patch < grid.size() }
  require grid.is_joined(region) and set.has(region[0])
  require every patch in region {
    every other in region {
      if set.has(patch) and grid.touches(patch, other) { set.has(other) }
    }
  }

  claim every patch in region { set.has(patch) }

  if region.size > 1 { joined_stays_within(grid, region[..region.size - 1], set) }
}

// Each patch touches the one before it.
pub spec fn Grid.is_path(self, path: [Patch]) -> Bool {
  every step in 1..path.size { @touches(path[step - 1], path[step]) }
}

// Returns `start` and all the open patches that can be reached from it through open ones, nearest
// first.
pub fn Grid.spread(self, start: Patch, is_open: [Bool]) -> List<Patch> {
  require start < @size() and is_open.size == @size()
  claim result.size > 0 and result[0] == start and @is_joined(result)
  claim every patch in result { patch < @size() and (patch == start or is_open[patch]) }
  claim every patch in result {
    every other in @neighbors[patch] {
      if is_open[other] { result.has(other) }
    }
  }

  var region: List<Patch> = [start], is_found = List.filled(@size(), false), done = 0
  is_found[start] = true
  while done < region.size {
    invariant every each in 0..@size() { is_found[each] == region.has(each) }

    patch = region[done]
    for at, other in @neighbors[patch] {
      invariant every earlier in @neighbors[patch][..at] {
        if is_open[earlier] { is_found[earlier] }
      }

      if is_open[other] and not is_found[other] {
        is_found[other] = true
        region.push(other)
      }
    }

    done += 1
  }

  region
}

// Returns the patches that touch a region and aren't in it, in the grid's order.
pub fn Grid.border(self, region: [Patch]) -> List<Patch> {
  require every patch in region { patch < @size() }
  claim every patch in result { patch < @size() }
  claim every patch in 0..@size() {
    result.has(patch) == (not region.has(patch) and any inner in region { @touches(inner, patch) })
  }

  var is_inside = List.filled(@size(), false)
  for inner in region { is_inside[inner] = true }
  prove every patch in 0..@size() { is_inside[patch] == region.has(patch) }

  var found = List<Patch>()
  for patch in 0..@size() {
    invariant every each in found { each < patch }
    invariant every each in 0..patch {
      found.has(each) == (not region.has(each) and any inner in region { @touches(inner, each) })
    }

    if not is_inside[patch] and @neighbors[patch].any(other => is_inside[other]) {
      found.push(patch)
    }
  }

  found
}

// Returns a path through a joined region, from its first patch to `goal`, which is in the region or
// beside it. If the region is in order of distance, no such path is shorter.
pub fn Grid.path_through(self, region: [Patch], goal: Patch) -> List<Patch> {
  require region.size > 0 and every patch in region { patch < @size() }
  claim result.size > 0 and result[0] == region[0] and result[result.size - 1] == goal
  claim @is_path(result)
  claim every step in 0..result.size - 1 { region.has(result[step]) }

  var path: List<Patch> = [goal]
  while path[0] != region[0] {
    nearer = region.first_where(patch => @touches(patch, path[0]))
    path.insert(0, nearer else panic("the goal isn't joined to the region"))
  }

  path
}
