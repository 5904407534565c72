// Works out which pixels a stroke covers.
import ./geometry { Coordinate, Point, TileKey }
import ./picture { Picture }
import ./refusal { Refusal }
import ./tile { Color, Colors }

// A stroke is saved in one change, which other painters wait for.
const max_stroke_pixels = 4096

pub type FillLimit = Int where 1 <= it <= max_stroke_pixels

pub type Shape = dot(Point) | line(from: Point, to: Point) | fill(start: Point, limit: FillLimit)

// Whether `points` has each pixel of the shape once, and no other, and is within its limit. The
// claims take a line's limit from PROTOCOL.md, so that a slip in the code's constant would show.
pub spec fn Shape.covers(self, picture: Picture, points: [Point]) -> Bool {
  points.all_distinct(point => point) and match self {
    :dot(point) => points == [point]
    :line(from, to) => points.size <= 4096 and is_line(from, to, points)
    :fill(start, limit) => points.size <= limit and is_fill(picture, start, points)
  }
}

// However its pixels are listed, a shape has one size.
pub proof fn has_one_size(
  shape: Shape,
  picture: Picture,
  points: List<Point>,
  others: List<Point>,
) {
  require shape.covers(picture, points), shape.covers(picture, others)
  claim points.size == others.size

  if shape is :fill(..) {
    pigeonhole(points, point => point, others)
    pigeonhole(others, point => point, points)
  }
}

// Returns each pixel of the shape once. It changes nothing, so a refusal can't leave a part behind.
pub fn Shape.points(self, picture: Picture) -> List<Point> {
  claim if succeeds { @covers(picture, result) }

  // A shape is only refused if it's over its limit.
  claim if fails {
    fails :too_large and every points: List<Point> { not @covers(picture, points) }
  }

  match self {
    :dot(point) => [point]
    :line(from, to) => line(from, to)
    :fill(start, limit) => flood(picture, start, limit)
  }
}

// ## Lines

spec fn is_line(from: Point, to: Point, points: [Point]) -> Bool {
  steps = max((to.x - from.x).abs(), (to.y - from.y).abs())
  points.size == steps + 1 and points[0] == from and every step in 1..points.size {
    is_nearest(points[step].x - from.x, (to.x - from.x) * step, steps)
      and is_nearest(points[step].y - from.y, (to.y - from.y) * step, steps)
  }
}

// Whether `whole` is the nearest whole number to a fraction, with a tie going to the higher one.
spec fn is_nearest(whole: Int, numerator: Int, denominator: Int) -> Bool {
  -denominator < 2 * (whole * denominator - numerator) <= denominator
}

// Returns a pixel for each step along the line's longer side, including both ends.
fn line(from: Point, to: Point) -> List<Point> {
  claim if succeeds {
    result.size <= 4096 and is_line(from, to, result) and result.all_distinct(point => point)
  }

  claim if fails {
    fails :too_large and max((to.x - from.x).abs(), (to.y - from.y).abs()) >= 4096
  }

  steps = max((to.x - from.x).abs(), (to.y - from.y).abs())
  if steps == 0 { return [from] }
  if steps + 1 > max_stroke_pixels { fail Refusal.too_large }
  List.filled_by(steps + 1, step => Point {
    x: interpolate(from.x, to.x, step, steps),
    y: interpolate(from.y, to.y, step, steps),
  })
}

// Halves round up whichever way the line runs, so drawing it backward covers the same pixels.
fn interpolate(from: Coordinate, to: Coordinate, step: Int, steps: Int) -> Coordinate {
  claim if steps > 0 and 0 <= step <= steps { is_nearest(result - from, (to - from) * step, steps) }
  claim if steps > 0 and 0 <= step <= steps and (to - from).abs() == steps {
    result == if from < to { from + step } else { from - step }
  }

  scaled = from * (steps - step) + to * step
  (2 * scaled + steps) / (2 * steps)
}

// ## Fills

// Whether paint that's poured at `start` would stay within `points`.
spec fn holds_paint(picture: Picture, start: Point, points: [Point]) -> Bool {
  points.has(start) and every point in points {
    every next: Point {
      if next.touches(point) and picture.color_at(next) == picture.color_at(start) {
        points.has(next)
      }
    }
  }
}

// Whether that paint has to reach each of `points`.
spec fn is_reached(picture: Picture, start: Point, points: [Point]) -> Bool {
  every basin: List<Point> {
    if holds_paint(picture, start, basin) {
      every point in points { basin.has(point) }
    }
  }
}

spec fn is_fill(picture: Picture, start: Point, points: [Point]) -> Bool {
  holds_paint(picture, start, points)
    and is_reached(picture, start, points)
    and every point in points { picture.color_at(point) == picture.color_at(start) }
}

// Returns the pixels of `start`'s color that are joined to it by their sides.
fn flood(picture: Picture, start: Point, limit: FillLimit) -> List<Point> {
  claim if succeeds {
    result.size <= limit and is_fill(picture, start, result) and result.all_distinct(point => point)
  }

  claim if fails {
    fails :too_large and every basin: List<Point> {
      if holds_paint(picture, start, basin) { basin.size > limit }
    }
  }

  var cache = TileCache {}
  color = cache.color_at(picture, start)
  var filled = Set.of([start]), unexplored: List<Point> = [start]
  while unexplored.pop() is some(point) {
    invariant cache.agrees_with(picture) and filled.has(start) and filled.size <= limit
    invariant every waiting in unexplored { filled.has(waiting) }
    invariant every found in filled { picture.color_at(found) == color }
    invariant every basin: List<Point> {
      if holds_paint(picture, start, basin) {
        every found in filled { basin.has(found) }
      }
    }

    invariant every found in filled {
      unexplored.has(found) or is_explored(picture, color, filled, found)
    }

    neighbors = point.neighbors()
    for done, neighbor in neighbors {
      invariant cache.agrees_with(picture) and filled.has(start) and filled.has(point)
      invariant every waiting in unexplored { filled.has(waiting) }
      invariant every found in filled { picture.color_at(found) == color }
      invariant every basin: List<Point> {
        if holds_paint(picture, start, basin) {
          every found in filled { basin.has(found) }
        }
      }

      invariant every found in filled {
        found == point or unexplored.has(found) or is_explored(picture, color, filled, found)
      }

      invariant every i in 0..done {
        picture.color_at(neighbors[i]) != color or filled.has(neighbors[i])
      }

      if cache.color_at(picture, neighbor) == color and filled.add(neighbor) {
        unexplored.push(neighbor)
      }
    }

    prove every basin: List<Point> {
      if holds_paint(picture, start, basin) { filled.size <= basin.size }
    } by {
      pigeonhole(filled.keys(), found => found, basin)
    }

    if filled.size > limit { fail Refusal.too_large }
  }

  filled.keys()
}

spec fn is_explored(picture: Picture, color: Color, filled: Set<Point>, point: Point) -> Bool {
  every next: Point {
    if next.touches(point) and picture.color_at(next) == color { filled.has(next) }
  }
}

// Saves a fill from reading a tile again for each of its pixels.
type TileCache { tiles: Map<TileKey, Colors> = Map() }

spec fn TileCache.agrees_with(self, picture: Picture) -> Bool {
  every point: Point {
    if @tiles.get(point.tile()) is some(colors) {
      colors[point.offset()] == picture.color_at(point)
    }
  }
}

fn TileCache.color_at(edit self, picture: Picture, point: Point) -> Color {
  claim if (old self).agrees_with(picture) {
    result == picture.color_at(point) and @agrees_with(picture)
  }

  key = point.tile()
  @tiles.get_or_insert_by(key, () => picture.tile(key).colors)[point.offset()]
}
