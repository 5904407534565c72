// Places on the canvas, which is 65,536 pixels each way with (0, 0) at the top left.
//
// The picture is saved and sent in square tiles. Tiles are grouped into regions, so that a viewer
// has only a few things to check for changes.

pub const canvas_size = 65_536
pub const tile_size = 32
pub const tile_area = tile_size * tile_size

const tiles_across_region = 16

pub type Coordinate = Int where 0 <= it < canvas_size
pub type TileCoordinate = Int where 0 <= it < canvas_size / tile_size

// A pixel's position in its tile, counted in reading order.
pub type Offset = Int where 0 <= it < tile_area

pub data Point is Ordered { x: Coordinate, y: Coordinate }
pub data TileKey is Ordered { column: TileCoordinate, row: TileCoordinate }
pub data RegionKey is Ordered { column: Int, row: Int }

pub fn Point.tile(self) -> TileKey { TileKey { column: @x / tile_size, row: @y / tile_size } }

pub fn Point.offset(self) -> Offset { @y % tile_size * tile_size + @x % tile_size }

pub fn TileKey.region(self) -> RegionKey {
  RegionKey { column: @column / tiles_across_region, row: @row / tiles_across_region }
}

// Painting one point can't touch another.
claim every a: Point {
  every b: Point {
    if a.tile() == b.tile() and a.offset() == b.offset() { a == b }
  }
}
