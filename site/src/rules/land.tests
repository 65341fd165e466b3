import ./grid { Spot }

// A single row of patches, each of which touches only those to its left and right.
fn valley(take ground: List<u8>) -> Land {
  Land.dry(Grid(List.filled_by(ground.size, n => Spot { column: u8(n * 2), row: 0 })), ground)
}

fn after_rain(take land: Land, patch: Patch, units: Int) -> Land {
  land.rain(patch, units)
  land
}

test "a drop runs down the steeper side of a hill" {
  var land = valley([0, 3, 4, 2, 1, 5])
  expect land.add_drop(2) == [2, 3, 4]
  expect land.depth == [0, 0, 0, 0, 1, 0]
}

test "a lake fills its top layer before it spreads" {
  land = valley([5, 1, 0, 0, 1, 5])
  expect after_rain(land, 2, 2).depth == [0, 0, 1, 1, 0, 0]
  expect after_rain(land, 2, 4).depth == [0, 0, 2, 2, 0, 0]
  expect after_rain(land, 2, 5).depth == [0, 1, 2, 2, 0, 0]
}

test "a lake spills over its lower rim, though the hollow past the higher one is deeper" {
  var land = after_rain(valley([0, 4, 1, 3, 2, 9]), 2, 2)
  expect land.depth == [0, 0, 2, 0, 0, 0]
  expect land.add_drop(2) == [2, 3, 4]
  expect land.depth == [0, 0, 2, 0, 1, 0]
}

test "of two rims of the same height, a lake takes the one with the lower surface beyond it" {
  // The ground is lower on the left, but the lake there already stands higher than the right.
  land = after_rain(valley([0, 5, 1, 5, 2]), 0, 4)
  expect after_rain(land, 2, 5).depth == [4, 0, 4, 0, 1]
  expect after_rain(after_rain(valley([2, 5, 1, 5, 0]), 4, 4), 2, 5).depth == [1, 0, 4, 0, 4]
}

test "whatever lies under two surfaces, the lower gets the spill, and a tie goes to the first" {
  (left_surface, right_surface) = (each(0..5), each(0..5))
  for left_ground in 0..=left_surface {
    for right_ground in 0..=right_surface {
      var land = valley([u8(left_ground), 5, 1, 5, u8(right_ground)])
      land = after_rain(land, 0, left_surface - left_ground)
      land = after_rain(land, 4, right_surface - right_ground)
      land = after_rain(land, 2, 4)
      expect land.add_drop(2) == if left_surface <= right_surface { [2, 1, 0] } else { [2, 3, 4] }
    }
  }
}

test "what's beyond a rim is the first step down, however wide the rim or deep the hollow" {
  expect after_rain(valley([0, 5, 5, 1, 5, 2]), 3, 5).depth == [1, 0, 0, 4, 0, 0]
  expect after_rain(valley([0, 4, 5, 1, 5, 2]), 3, 5).depth == [0, 0, 0, 4, 0, 1]
}

test "a lake beyond a rim counts at its lowest surface, while its top layer is partly filled" {
  land = after_rain(valley([3, 5, 1, 5, 0, 0]), 4, 5)
  expect land.depth == [0, 0, 0, 0, 3, 2]
  expect after_rain(land, 2, 5).depth == [0, 0, 4, 0, 3, 3]
}

test "a lake stops rising while it spills, and then the two merge" {
  land = valley([9, 0, 2, 0, 0, 9])
  expect after_rain(land, 1, 5).depth == [0, 2, 0, 2, 1, 0]
  expect after_rain(land, 1, 5).shore(1) == [0, 2]
  expect after_rain(land, 1, 10).depth == [0, 3, 1, 3, 3, 0]
  expect after_rain(land, 1, 10).shore(1) == [0, 5]
}

test "a second hollow fills completely before a third gets any" {
  land = valley([0, 2, 0, 0, 0, 2, 0])
  expect after_rain(land, 0, 8).depth == [2, 0, 2, 2, 2, 0, 0]
  expect after_rain(land, 0, 9).depth == [2, 0, 2, 2, 2, 0, 1]
}

test "nothing runs off the edge of the map" {
  land = after_rain(valley([0, 1]), 0, 9)
  expect land.depth == [5, 4] and land.shore(0) == []
}

test "ground can be lowered to one unit below the liquid on either side of it, and no further" {
  (left, right) = each((5, 1), (1, 5))
  land = after_rain(after_rain(valley([0, 8, 0]), 0, left), 2, right)
  expect land.can_lower(1, 4) and not land.can_lower(1, 5)
  expect valley([9, 4, 9]).can_lower(1, 4)
}

test "lowering a rim moves no liquid, and the next drop runs over it" {
  var land = after_rain(valley([0, 8, 0]), 0, 5)
  land.lower(1, 4)
  expect land.ground == [0, 4, 0] and land.depth == [5, 0, 0]
  expect land.add_drop(0) == [0, 1, 2]
}

type Height = u8 where it <= 5
type Patch25 = Int where 0 <= it < 25

fn hills(heights: [Height; 25]) -> Land {
  spots = List.filled_by(25, n => Spot { column: u8(n % 5 * 2 + n / 5 % 2), row: u8(n / 5) })
  Land.dry(Grid(spots), heights.map(height => u8(height)))
}

// For each patch, the lowest height to which liquid has to rise to get there from `start`.
fn pass_heights(land: Land, start: Patch) -> List<Int> {
  var heights = List.filled(land.size(), 1000)
  heights[start] = land.ground[start]
  for _ in 0..land.size() {
    for patch, neighbors in land.grid.neighbors {
      for other in neighbors {
        heights[other] = min(heights[other], max(heights[patch], Int(land.ground[other])))
      }
    }
  }

  heights
}

// This model knows nothing of drops or routes. It only asks what a flood of each height covers.
test "just enough rain for a level flood makes exactly that flood" (
  heights: [Height; 25],
  start: Patch25,
  rise: Height,
) {
  land = hills(heights)
  flood = Int(land.ground[start]) + 1 + rise
  passes = pass_heights(land, start)
  expected = List.filled_by(25, patch => if passes[patch] < flood {
    u32(flood - land.ground[patch])
  } else {
    0
  })

  expect after_rain(land, start, expected.sum(units => Int(units))).depth == expected
}

test "wherever rain falls, every lake stays level to within one unit" (
  heights: [Height; 25],
  showers: List<(Patch25, Height)>,
) {
  var land = hills(heights)
  for (patch, units) in showers { land = after_rain(land, patch, units) }
  for patch in 0..25 {
    if land.is_wet(patch) {
      expect land.lake(patch).all(other => land.surface(other) <= land.surface(patch) + 1)
    }
  }
}

// Each shower falls while its two patches are raised, and they're lowered after it if they can be.
test "wherever ground is raised and lowered between showers, every lake stays level" (
  heights: [Height; 25],
  showers: [(Patch25, Height, [Patch25; 2]); 12],
) {
  var land = hills(heights)
  for (patch, units, places) in showers {
    raised = places.filter(place => not land.is_wet(place))
    for place in raised { land.raise(place, 4) }
    land.rain(patch, Int(units) * 3)
    for place in raised {
      if not land.is_wet(place) and land.can_lower(place, 4) { land.lower(place, 4) }
    }

    for wet in land.patches_where(other => land.is_wet(other)) {
      expect land.lake(wet).all(other => land.surface(other) <= land.surface(wet) + 1)
    }
  }
}
