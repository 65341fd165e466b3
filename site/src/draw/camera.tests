import ../rules/lakes

test "every patch of every lake is on the canvas, and a click on its letter finds it" {
  land = lakes.all[each(0..9)].chart().land
  (width, height) = each((1000.0, 560.0), (360.0, 300.0))
  camera = Camera(land, width, height)
  for patch in 0..land.size() {
    point = camera.to_canvas(top_of(land, patch))
    expect 0.0 < point.x < width and 0.0 < point.y < height
    expect camera.patch_at(land, point) == patch
  }

  expect camera.patch_at(land, Point { x: 1.0, y: 1.0 }) is none
}

test "a shared edge lies halfway between its two patches" {
  grid = lakes.all[0].chart().land.grid
  for neighbor in grid.neighbors[20] {
    (spot, other) = (grid.spots[20], grid.spots[neighbor])
    edge = shared_edge(spot, other)
    error = center(spot, 0.0) + corner(edge) + corner(edge + 1) - center(other, 0.0)
    expect error.x.hypot(error.y) < 0.01
  }
}
