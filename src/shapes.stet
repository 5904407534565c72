// Works out which pixels a stroke covers.
import ./geometry { Coordinate, Point, TileKey }
import ./picture { Picture }
import ./refusal { Refusal }
import ./tile { Color, Colors }

// A stroke is saved in one change, which other painters wait for.
const max_stroke_pixels = 4096

pub type FillLimit = Int where 1 <= it <= max_stroke_pixels

pub type Shape = dot(Point) | line(from: Point, to: Point) | fill(start: Point, limit: FillLimit)

// Returns each pixel of the shape once. It changes nothing, so a refusal can't leave a part behind.
pub fn Shape.points(self, picture: Picture) -> List<Point> {
  match self {
    :dot(point) => [point]
    :line(from, to) => line(from, to)
    :fill(start, limit) => flood(picture, start, limit)
  }
}

// ## Lines

// Returns a pixel for each step along the line's longer side, including both ends.
fn line(from: Point, to: Point) -> List<Point> {
  steps = max((to.x - from.x).abs(), (to.y - from.y).abs())
  if steps == 0 { return [from] }
  if steps + 1 > max_stroke_pixels { fail Refusal.too_large }
  List.filled_by(steps + 1, step => Point {
    x: interpolate(from.x, to.x, step, steps),
    y: interpolate(from.y, to.y, step, steps),
  })
}

// Halves round up whichever way the line runs, so drawing it backward covers the same pixels.
fn interpolate(from: Coordinate, to: Coordinate, step: Int, steps: Int) -> Coordinate {
  scaled = from * (steps - step) + to * step
  (2 * scaled + steps) / (2 * steps)
}

// ## Fills

// Returns the pixels of `start`'s color that are joined to it by their sides.
fn flood(picture: Picture, start: Point, limit: FillLimit) -> List<Point> {
  var cache = TileCache {}
  color = cache.color_at(picture, start)
  var area = Set.of([start]), unexplored: List<Point> = [start]
  while unexplored.pop() is some(point) {
    for neighbor in point.neighbors() {
      if cache.color_at(picture, neighbor) == color and area.add(neighbor) {
        unexplored.push(neighbor)
      }
    }

    if area.size > limit { fail Refusal.too_large }
  }

  area.keys()
}

// Saves a fill from reading a tile again for each of its pixels.
type TileCache { tiles: Map<TileKey, Colors> = Map() }

fn TileCache.color_at(edit self, picture: Picture, point: Point) -> Color {
  key = point.tile()
  @tiles.get_or_insert_by(key, () => picture.tile(key).colors)[point.offset()]
}
