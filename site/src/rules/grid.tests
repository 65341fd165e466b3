// Three rows of three patches, numbered like this:
//
//     0 1 2
//      3 4 5
//     6 7 8
fn nine_patches() -> Grid {
  Grid(List.filled_by(9, n => Spot { column: u8(n % 3 * 2 + n / 3 % 2), row: u8(n / 3) }))
}

fn all_but(closed: [Int]) -> List<Bool> { List.filled_by(9, patch => not closed.has(patch)) }

test "a patch has six neighbors, or fewer at the edge" {
  grid = nine_patches()
  expect grid.neighbors[4] == [1, 2, 3, 5, 7, 8]
  expect grid.neighbors[0] == [1, 3]
  expect grid.neighbors[5] == [2, 4, 8]
}

test "steps keep straight, wrap as reading does, and stop at the edge" {
  grid = nine_patches()
  expect [1, 4, 7].map(patch => grid.step(Patch(patch), :down)) == [4, 7, 7]
  expect [7, 4, 1].map(patch => grid.step(Patch(patch), :up)) == [4, 1, 1]
  expect [1, 2, 8].map(patch => grid.step(Patch(patch), :right)) == [2, 3, 8]
  expect [4, 3, 0].map(patch => grid.step(Patch(patch), :left)) == [3, 2, 0]
}

test "spreading finds the nearest patches first, and stops at closed ones" {
  grid = nine_patches()
  expect grid.spread(0, all_but([1, 4])) == [0, 3, 6, 7, 8, 5, 2]
  expect grid.spread(0, all_but([1, 4, 7])) == [0, 3, 6]
  expect grid.spread(0, all_but([1, 3])) == [0]
}

test "a border lists each patch once" {
  expect nine_patches().border([0, 3]) == [1, 4, 6, 7]
  expect nine_patches().border([]) == []
}

test "a path goes round closed patches by the shortest way" {
  grid = nine_patches()
  region = grid.spread(0, all_but([1, 2, 4]))
  expect grid.path_through(region, 2) == [0, 3, 7, 8, 5, 2]
  expect grid.path_through(region, 0) == [0]
}
