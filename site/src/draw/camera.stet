// Where things are in the picture. The map is seen from above and in front, with each patch as a
// hexagonal column. Picture units are fixed to the map, and a camera scales them to the canvas.
import math { tau }
import ../rules/grid { Patch, Spot }
import ../rules/land { Land }

pub data Point { x: F64 = 0.0, y: F64 = 0.0 }
pub Point is vector

// From a patch's center to its corners.
pub const radius = 40.0
const half_width = 34.641

// How much the slanted view squashes distances from front to back.
pub const tilt = 0.8

// How far one unit of height lifts a thing.
const lift = 2.2

// The columns go down to this height, which gives the map a thick edge.
pub const bedrock = -7.0

pub fn center(spot: Spot, height: F64) -> Point {
  Point { x: F64(spot.column) * half_width, y: F64(spot.row) * 1.5 * radius * tilt - height * lift }
}

pub fn top_of(land: Land, patch: Patch) -> Point {
  center(land.grid.spots[patch], F64(land.surface(patch)))
}

// The offset of one of a patch's corners, which are numbered clockwise from the one at the back.
pub fn corner(number: Int) -> Point {
  angle = F64(number) * tau / 6.0
  Point { x: angle.sin() * radius, y: -angle.cos() * radius * tilt }
}

// The corner at which the edge that a patch shares with its neighbor begins, going clockwise.
pub fn shared_edge(spot: Spot, neighbor: Spot) -> Int {
  is_right = neighbor.column > spot.column
  if neighbor.row < spot.row {
    return if is_right { 0 } else { 5 }
  }

  if neighbor.row > spot.row {
    return if is_right { 2 } else { 3 }
  }

  if is_right { 1 } else { 4 }
}

pub data Camera { origin: Point, scale: F64 }

// Fits the whole map on a canvas, with some sky above it. It's given a chart's own land, so that
// a dam doesn't move the picture.
pub fn Camera.new(land: Land, width: F64, height: F64) -> Camera {
  tops = land
    .patches_where(_ => true)
    .map(patch => center(land.grid.spots[patch], F64(land.ground[patch])))
  left = -half_width - 8.0
  right = (tops.map(top => top.x).max() else 0.0) + half_width + 8.0
  back = (tops.map(top => top.y).min() else 0.0) - radius * 2.0
  front = (land.grid.spots.map(spot => center(spot, bedrock).y).max() else 0.0) + radius
  scale = min(width / (right - left), height / (front - back))
  origin = Point { x: width - (left + right) * scale, y: height - (back + front) * scale } / 2.0
  Camera { origin, scale }
}

pub fn Camera.to_canvas(self, point: Point) -> Point { @origin + point * @scale }

// Returns the patch whose top is at a point of the canvas. Nearer rows hide those behind them.
pub fn Camera.patch_at(self, land: Land, on_canvas: Point) -> Patch? {
  point = (on_canvas - @origin) / @scale
  land.patches_where(patch => is_in_hexagon(point - top_of(land, patch))).last()
}

fn is_in_hexagon(offset: Point) -> Bool {
  (across, down) = (offset.x.abs(), offset.y.abs() / tilt)
  across <= half_width and down <= radius - across * radius / 2.0 / half_width
}
