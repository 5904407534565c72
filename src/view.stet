// What one viewer is watching, and how much of it they have been sent.
//
// Nothing is queued for a viewer. Updates are worked out from the picture when they can be sent, so
// a slow viewer skips ahead, and costs no memory meanwhile.
import ./geometry { RegionKey, TileKey, Viewport }
import ./picture { Picture }
import ./tile { Revision, Update }

// A tile that a viewer says they have kept from before.
pub data HeldTile { key: TileKey, version: Revision }

pub data TileUpdate { key: TileKey, version: Revision, update: Update }

// What brings a viewer's part of one region up to `version`.
pub data CatchUp { region: RegionKey, version: Revision, updates: List<TileUpdate> }

// The viewer has a region's tiles as they were at `seen`, apart from those in `held`.
data Progress { seen: Revision = 0, held: Map<TileKey, Revision> = Map() }

pub type View { viewport: Viewport, regions: Map<RegionKey, Progress> }

pub fn View.new(viewport: Viewport, held_tiles: [HeldTile]) -> View {
  var regions = Map.of(viewport.regions(), region => (region, Progress {}))
  for held in held_tiles {
    if viewport.shows(held.key) and edit regions.get(held.key.region()) is some(progress) {
      progress.held[held.key] = held.version
    }
  }

  View { viewport, regions }
}

// Returns the regions in which the viewer may have missed something. It doesn't read the disk.
pub fn View.stale_regions(self, picture: Picture) -> List<RegionKey> {
  @regions.filter_map((region, progress) => {
    is_stale = picture.region_version(region) > progress.seen or not progress.held.is_empty()
    if is_stale { some(region) } else { none }
  })
}

pub fn View.catch_up(self, picture: Picture, region: RegionKey) -> CatchUp {
  progress = @regions.get(region) else panic("a stale region is in view")
  var keys = Set.of(progress.held.keys())
  keys.extend(
    picture.tiles_changed_since(progress.seen, region).filter(key => @viewport.shows(key))
  )

  var updates = List<TileUpdate>()
  for key in keys {
    current = picture.tile(key)
    update = current.update_since(progress.held.get(key) else progress.seen) else continue
    updates.push(TileUpdate { key, version: current.version, update })
  }

  CatchUp { region, version: picture.region_version(region), updates }
}

pub fn View.record_sent(edit self, sent: CatchUp) {
  @regions[sent.region] = Progress { seen: sent.version }
}
