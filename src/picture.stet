// What the canvas shows now. Only tiles that have been painted on are saved.
import server/store
import ./geometry { Point, RegionKey, TileKey }
import ./tile { Color, Revision, Tile }

const revision_key = "revision"

data TileIndexes { last_change: store.Index<(RegionKey, Revision)> }

TileIndexes is store.Indexes<TileKey, Tile> {
  fn add_keys(edit self, key: TileKey, saved: Tile) {
    @last_change.add((key.region(), saved.version))
  }
}

pub type Picture {
  tiles: store.Table<TileKey, Tile, store.OnDisk, TileIndexes> = store.Table(),
  region_versions: store.Table<RegionKey, Revision> = store.Table(),

  // This has one row. A plain field would do, but changing one wakes every viewer of the canvas.
  counters: store.Table<Text, Revision> = store.Table(),
}

pub Picture is store.Tables

pub fn Picture.new() -> Picture { Picture {} }

pub fn Picture.revision(self) -> Revision { @counters.get(revision_key) else 0 }

pub fn Picture.tile(self, key: TileKey) -> Tile { @tiles.get(key) else Tile() }

// Returns the last revision that changed a pixel in the region.
pub fn Picture.region_version(self, region: RegionKey) -> Revision {
  @region_versions.get(region) else 0
}

pub fn Picture.tiles_changed_since(self, revision: Revision, region: RegionKey) -> List<TileKey> {
  @tiles.all_by(it => it.last_change).under(region).after((region, revision)).keys()
}

pub data Dot { point: Point, color: Color }

// Shows the dots as one new revision, and returns it.
pub fn Picture.show(edit self, dots: [Dot]) -> Revision {
  revision = @revision() + 1
  @counters.put(revision_key, revision)
  for key, dots_in_tile in dots.group_by(dot => dot.point.tile()) {
    var edited = @tile(key)
    for dot in dots_in_tile { edited.set(dot.point.offset(), dot.color, revision) }
    if edited.version == revision {
      @tiles.put(key, edited)
      @region_versions.put(key.region(), revision)
    }
  }

  revision
}
