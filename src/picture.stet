// What the canvas shows now. Only tiles that have been painted on are saved.
import server/store
import ./geometry { Point, RegionKey, tile_area, TileKey }
import ./tile { blank, Color, Revision, Tile }

const revision_key = "revision"

data TileIndexes { last_change: store.Index<(RegionKey, Revision)> }

TileIndexes is store.Indexes<TileKey, Tile> {
  fn add_keys(edit self, key: TileKey, saved: Tile) {
    @last_change.add((key.region(), saved.version))
  }
}

pub type Picture {
  tiles: store.Table<TileKey, Tile, store.OnDisk, TileIndexes> = store.Table(),
  region_versions: store.Table<RegionKey, Revision> = store.Table(),

  // This has one row. A plain field would do, but changing one wakes every viewer of the canvas.
  counters: store.Table<Text, Revision> = store.Table(),
}

pub Picture is store.Tables

pub fn Picture.new() -> Picture { Picture {} }

pub fn Picture.revision(self) -> Revision { @counters.get(revision_key) else 0 }

pub spec fn Picture.tile_at(self, key: TileKey) -> Tile { @tiles.row(key) else Tile() }

pub fn Picture.tile(self, key: TileKey) -> Tile {
  claim result == @tile_at(key)

  @tiles.get(key) else Tile()
}

// Returns the last revision that changed a pixel in the region.
pub fn Picture.region_version(self, region: RegionKey) -> Revision {
  @region_versions.get(region) else 0
}

// Whether `keys` has each tile that `tiles_changed_since` has to find. That uses an index on disk,
// which proofs know nothing about, so they take this as a condition and a test checks it.
pub spec fn Picture.has_changed_only(
  self,
  keys: [TileKey],
  revision: Revision,
  region: RegionKey,
) -> Bool {
  every key: TileKey {
    if key.region() == region and @tile_at(key).version > revision { keys.has(key) }
  }
}

pub fn Picture.tiles_changed_since(self, revision: Revision, region: RegionKey) -> List<TileKey> {
  @tiles.all_by(it => it.last_change).under(region).after((region, revision)).keys()
}

pub spec fn Picture.color_at(self, point: Point) -> Color {
  saved = @tiles.row(point.tile()) else return blank
  saved.colors[point.offset()]
}

// Whether each tile's changes show in its version, its region's and the picture's.
pub spec fn Picture.is_valid(self) -> Bool {
  (every region: RegionKey { @region_version(region) <= @revision() }) and every key: TileKey {
    @tile_at(key).is_valid() and @tile_at(key).version <= @region_version(key.region())
  }
}

// Whether this is `earlier`, apart from changes that are recorded as later than `revision`.
spec fn Picture.has_changed_after(self, earlier: Picture, revision: Int) -> Bool {
  every key: TileKey { @tile_at(key).extends(earlier.tile_at(key), revision) }
}

// Whether this picture has a record of all that has changed since `earlier`.
pub spec fn Picture.extends(self, earlier: Picture) -> Bool {
  earlier.revision() <= @revision() and @has_changed_after(earlier, earlier.revision())
}

// What holds from each change to the next holds over any number of them.
pub proof fn changes_add_up(first: Picture, second: Picture, third: Picture) {
  require second.extends(first), third.extends(second)
  claim third.extends(first)
}

// However long a viewer has kept a tile, the current one knows all that their copy lacks.
pub proof fn a_tile_follows_its_old_copies(earlier: Picture, later: Picture, key: TileKey) {
  require earlier.is_valid(), later.is_valid(), later.extends(earlier)
  claim later.tile_at(key).follows(earlier.tile_at(key))
  claim later.tile_at(key).follows(Tile())
}

pub data Dot { point: Point, color: Color }

// Whether a pixel has taken the color of a dot that's on it, or has none and is as it was.
spec fn is_painted(dots: [Dot], point: Point, before: Color, after: Color) -> Bool {
  if dots.any(dot => dot.point == point) {
    dots.any(dot => dot.point == point and dot.color == after)
  } else {
    after == before
  }
}

spec fn have_one_color(dots: [Dot]) -> Bool {
  every dot in dots { dot.color == dots[0].color }
}

// Shows the dots as one new revision, and returns it.
pub fn Picture.show(edit self, dots: [Dot]) -> Revision {
  claim result == @revision() and result == (old self).revision() + 1
  claim every point: Point {
    is_painted(dots, point, (old self).color_at(point), @color_at(point))
  }

  // No change is hidden from viewers, and a stroke's record has just the pixels that it changed.
  claim @extends(old self) and if (old self).is_valid() { @is_valid() }
  claim every key: TileKey {
    if have_one_color(dots) { @tile_at(key).records_just((old self).tile_at(key), result) }
  }

  revision = @revision() + 1
  @counters.put(revision_key, revision)
  by_tile = dots.group_by(dot => dot.point.tile())
  for key, dots_in_tile in by_tile {
    invariant every point: Point {
      if by_tile.has(point.tile()) and not _rest.has(point.tile()) {
        is_painted(dots, point, (old self).color_at(point), @color_at(point))
      } else {
        @color_at(point) == (old self).color_at(point)
      }
    }

    invariant @revision() == revision and @has_changed_after(old self, revision - 1)
    invariant if (old self).is_valid() { @is_valid() }

    invariant every other: TileKey {
      if by_tile.has(other) and not _rest.has(other) {
        if have_one_color(dots) {
          @tile_at(other).records_just((old self).tile_at(other), revision)
        }
      } else {
        @tile_at(other) == (old self).tile_at(other)
      }
    }

    @show_in_tile(key, dots_in_tile, revision)
  }

  revision
}

fn Picture.show_in_tile(edit self, key: TileKey, dots: [Dot], revision: Revision) {
  proved require dots.all(dot => dot.point.tile() == key)
  claim every point: Point {
    is_painted(dots, point, (old self).color_at(point), @color_at(point))
  }

  claim @revision() == (old self).revision() and @has_changed_after(old self, revision - 1)
  claim if (old self).is_valid() and 0 < revision and revision == (old self).revision() {
    @is_valid()
  }

  claim every other: TileKey { other == key or @tile_at(other) == (old self).tile_at(other) }
  claim if have_one_color(dots) {
    @tile_at(key).records_just((old self).tile_at(key), revision)
  }

  var edited = @tile(key)
  spec original = edited
  for done, dot in dots {
    invariant edited.version == revision or edited.colors == original.colors
    invariant if have_one_color(dots) {
      edited.records_just(original, revision) and every offset in 0..tile_area {
        edited.colors[offset] == original.colors[offset] or edited.colors[offset] == dots[0].color
      }
    }

    invariant edited.extends(original, revision - 1)
    invariant if original.is_valid() and revision > 0 { edited.is_valid() }
    invariant every point: Point {
      if point.tile() == key {
        is_painted(dots[..done], point, @color_at(point), edited.colors[point.offset()])
      }
    }

    edited.set(dot.point.offset(), dot.color, revision)
  }

  if edited.version == revision {
    @tiles.put(key, edited)
    @region_versions.put(key.region(), revision)
  }
}
