// What the canvas shows now. Only tiles that have been painted on are saved.
import server/store
import ./geometry { Point, RegionKey, TileKey }
import ./tile { blank, Color, Revision, Tile }

const revision_key = "revision"

data TileIndexes { last_change: store.Index<(RegionKey, Revision)> }

TileIndexes is store.Indexes<TileKey, Tile> {
  fn add_keys(edit self, key: TileKey, saved: Tile) {
    @last_change.add((key.region(), saved.version))
  }
}

pub type Picture {
  tiles: store.Table<TileKey, Tile, store.OnDisk, TileIndexes> = store.Table(),
  region_versions: store.Table<RegionKey, Revision> = store.Table(),

  // This has one row. A plain field would do, but changing one wakes every viewer of the canvas.
  counters: store.Table<Text, Revision> = store.Table(),
}

pub Picture is store.Tables

pub fn Picture.new() -> Picture { Picture {} }

pub fn Picture.revision(self) -> Revision { @counters.get(revision_key) else 0 }

pub fn Picture.tile(self, key: TileKey) -> Tile { @tiles.get(key) else Tile() }

// Returns the last revision that changed a pixel in the region.
pub fn Picture.region_version(self, region: RegionKey) -> Revision {
  @region_versions.get(region) else 0
}

pub fn Picture.tiles_changed_since(self, revision: Revision, region: RegionKey) -> List<TileKey> {
  @tiles.all_by(it => it.last_change).under(region).after((region, revision)).keys()
}

pub spec fn Picture.color_at(self, point: Point) -> Color {
  saved = @tiles.row(point.tile()) else return blank
  saved.colors[point.offset()]
}

pub data Dot { point: Point, color: Color }

// Whether a pixel has taken the color of a dot that's on it, or has none and is as it was.
spec fn is_painted(dots: [Dot], point: Point, before: Color, after: Color) -> Bool {
  if dots.any(dot => dot.point == point) {
    dots.any(dot => dot.point == point and dot.color == after)
  } else {
    after == before
  }
}

// Shows the dots as one new revision, and returns it.
pub fn Picture.show(edit self, dots: [Dot]) -> Revision {
  claim result == @revision() and result == (old self).revision() + 1
  claim every point: Point {
    is_painted(dots, point, (old self).color_at(point), @color_at(point))
  }

  revision = @revision() + 1
  @counters.put(revision_key, revision)
  by_tile = dots.group_by(dot => dot.point.tile())
  for key, dots_in_tile in by_tile {
    invariant every point: Point {
      if by_tile.has(point.tile()) and not _rest.has(point.tile()) {
        is_painted(dots, point, (old self).color_at(point), @color_at(point))
      } else {
        @color_at(point) == (old self).color_at(point)
      }
    }

    @show_in_tile(key, dots_in_tile, revision)
  }

  revision
}

fn Picture.show_in_tile(edit self, key: TileKey, dots: [Dot], revision: Revision) {
  proved require dots.all(dot => dot.point.tile() == key)
  claim every point: Point {
    is_painted(dots, point, (old self).color_at(point), @color_at(point))
  }

  var edited = @tile(key)
  spec original = edited
  for done, dot in dots {
    invariant edited.version == revision or edited.colors == original.colors
    invariant every point: Point {
      if point.tile() == key {
        is_painted(dots[..done], point, @color_at(point), edited.colors[point.offset()])
      }
    }

    edited.set(dot.point.offset(), dot.color, revision)
  }

  if edited.version == revision {
    @tiles.put(key, edited)
    @region_versions.put(key.region(), revision)
  }
}
