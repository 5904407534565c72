// Points on the canvas, which is 65,536 pixels each way with (0, 0) at the top left.
//
// The picture is saved and sent in square tiles. Tiles are grouped into regions, so that a viewer
// has only a few things to check for changes.

pub const canvas_size = 65_536
pub const tile_size = 32
pub const tile_area = tile_size * tile_size

const tiles_across_region = 16
const max_viewport_size = 2048

pub type Coordinate = Int where 0 <= it < canvas_size
pub type TileCoordinate = Int where 0 <= it < canvas_size / tile_size

// A pixel's position in its tile, counted in reading order.
pub type Offset = Int where 0 <= it < tile_area

pub data Point is Ordered { x: Coordinate, y: Coordinate }
pub data TileKey is Ordered { column: TileCoordinate, row: TileCoordinate }
pub data RegionKey is Ordered { column: Int, row: Int }

// Returns none for a point that's off the canvas.
fn Point.of(x: Int, y: Int) -> Point? { Point { x: try Coordinate.of(x), y: try Coordinate.of(y) } }

pub fn Point.tile(self) -> TileKey { TileKey { column: @x / tile_size, row: @y / tile_size } }

pub fn Point.offset(self) -> Offset { @y % tile_size * tile_size + @x % tile_size }

pub spec fn Point.touches(self, other: Point) -> Bool {
  (@x - other.x).abs() + (@y - other.y).abs() == 1
}

// Returns the points that share a side with this one.
pub fn Point.neighbors(self) -> List<Point> {
  claim every other: Point { result.has(other) == other.touches(self) }

  [(@x - 1, @y), (@x + 1, @y), (@x, @y - 1), (@x, @y + 1)].filter_map(((x, y)) => Point.of(x, y))
}

pub spec fn TileKey.point_at(self, offset: Offset) -> Point {
  claim result.tile() == self and result.offset() == offset

  Point { x: @column * tile_size + offset % tile_size, y: @row * tile_size + offset / tile_size }
}

pub fn TileKey.region(self) -> RegionKey {
  RegionKey { column: @column / tiles_across_region, row: @row / tiles_across_region }
}

// Painting one point can't touch another.
claim every a: Point {
  every b: Point {
    if a.tile() == b.tile() and a.offset() == b.offset() { a == b }
  }
}

// ## Areas

// A rectangle of pixels, from its top left to its bottom right.
pub data Area { first: Point, last: Point } where first.x <= last.x and first.y <= last.y

pub const whole_canvas = Area {
  first: Point { x: 0, y: 0 },
  last: Point { x: canvas_size - 1, y: canvas_size - 1 },
}

// Returns none if the rectangle is empty, is too large, or goes past the edge of the canvas.
pub fn Area.of(corner: Point, width: u16, height: u16, max_size: Size) -> Area? {
  // It has exactly the pixels that were asked for.
  claim if result is some(area) {
    every point: Point {
      area.has(point)
        == (corner.x <= point.x < corner.x + width and corner.y <= point.y < corner.y + height)
    }
  }

  if not (1 <= width <= max_size and 1 <= height <= max_size) { return none }
  Area { first: corner, last: try Point.of(corner.x + width - 1, corner.y + height - 1) }
}

pub fn Area.width(self) -> Size { @last.x - @first.x + 1 }

pub fn Area.height(self) -> Size { @last.y - @first.y + 1 }

// Returns the x of each column of pixels, from left to right.
pub fn Area.columns(self) -> List<Coordinate> { List.filled_by(@width(), i => @first.x + i) }

pub fn Area.describe(self) -> LogLine { "{@width()} by {@height()} at ({@first.x},{@first.y})" }

pub fn Area.has(self, point: Point) -> Bool {
  @first.x <= point.x <= @last.x and @first.y <= point.y <= @last.y
}

// ## Viewports

// The tiles that a watched rectangle touches, from its top left to its bottom right.
pub type Viewport { first: TileKey, last: TileKey }

// Returns none if the rectangle is empty, is too large, or goes past the edge of the canvas.
pub fn Viewport.of(corner: Point, width: u16, height: u16) -> Viewport? {
  claim if result is some(viewport) {
    every point: Point {
      if corner.x <= point.x < corner.x + width and corner.y <= point.y < corner.y + height {
        viewport.shows(point.tile())
      }
    }
  }

  area = try Area.of(corner, width, height, max_viewport_size)
  Viewport { first: area.first.tile(), last: area.last.tile() }
}

pub fn Viewport.shows(self, key: TileKey) -> Bool {
  @first.column <= key.column <= @last.column and @first.row <= key.row <= @last.row
}

pub fn Viewport.regions(self) -> List<RegionKey> {
  claim every key: TileKey {
    if @shows(key) { result.has(key.region()) }
  }

  (first, last) = (@first.region(), @last.region())
  var regions = List<RegionKey>()
  for row in first.row..last.row + 1 {
    invariant every region: RegionKey {
      if first.row <= region.row < row and first.column <= region.column <= last.column {
        regions.has(region)
      }
    }

    for column in first.column..last.column + 1 { regions.push(RegionKey { column, row }) }
  }

  regions
}
