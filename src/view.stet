// What one viewer is watching, and how much of it they have been sent.
//
// Nothing is queued for a viewer. Updates are worked out from the picture when they can be sent, so
// a slow viewer skips ahead, and costs no memory meanwhile.
import ./geometry { RegionKey, TileKey, Viewport }
import ./picture { Picture }
import ./tile { Revision, Tile, Update }

// A tile that a viewer says they have kept from before.
pub data HeldTile { key: TileKey, version: Revision }

pub data TileUpdate { key: TileKey, version: Revision, update: Update }

// What brings a viewer's part of one region up to `version`.
pub data CatchUp { region: RegionKey, version: Revision, updates: List<TileUpdate> }

// The viewer has a region's tiles as they were at `seen`, apart from those in `held`.
data Progress { seen: Revision = 0, held: Map<TileKey, Revision> = Map() }

pub type View { viewport: Viewport, regions: Map<RegionKey, Progress> }

// The revision as of which the viewer is taken to have a tile, or none if it's out of view.
spec fn View.known(self, key: TileKey) -> Revision? {
  if not @viewport.shows(key) { return none }
  progress = try @regions.get(key.region())
  progress.held.get(key) else progress.seen
}

// Whether a viewer's `held` copy of a tile in view has all that they're taken to have.
pub spec fn View.is_in_step(self, picture: Picture, key: TileKey, held: Tile) -> Bool {
  @known(key) is some(known)
    and known <= picture.revision()
    and picture.tile_at(key).was_copied(held, known)
}

pub fn View.new(viewport: Viewport, held_tiles: [HeldTile]) -> View {
  // Each tile in view is taken to be as the viewer listed it, or else blank.
  claim every key: TileKey {
    if viewport.shows(key) {
      result.known(key) is some(known)
        and (held_tiles.has(HeldTile { key, version: known })
          or (known == 0 and held_tiles.all(held => held.key != key)))
    }
  }

  var regions = Map.of(viewport.regions(), region => (region, Progress {}))
  for done, held in held_tiles {
    invariant every key: TileKey {
      if viewport.shows(key) {
        regions.get(key.region()) is some(progress)
          and progress.seen == 0
          and match progress.held.get(key) {
            some(version) => held_tiles[..done].has(HeldTile { key, version })
            none => held_tiles[..done].all(listed => listed.key != key)
          }
      }
    }

    if viewport.shows(held.key) and edit regions.get(held.key.region()) is some(progress) {
      progress.held[held.key] = held.version
    }
  }

  View { viewport, regions }
}

// Returns the regions in which the viewer may have missed something. It doesn't read the disk.
pub fn View.stale_regions(self, picture: Picture) -> List<RegionKey> {
  // In any other region, the viewer's tiles are up to date.
  claim every key: TileKey {
    every held: Tile {
      if picture.is_valid() and @is_in_step(picture, key, held) and not result.has(key.region()) {
        picture.tile_at(key).is_up_to_date_in(held)
      }
    }
  }

  @regions.filter_map((region, progress) => {
    is_stale = picture.region_version(region) > progress.seen or not progress.held.is_empty()
    if is_stale { some(region) } else { none }
  })
}

// Whether the picture's index has missed no tile, each time that it was asked.
spec fn has_found_changes(picture: Picture) -> Bool {
  every Picture.tiles_changed_since(_, revision, region) returned keys {
    picture.has_changed_only(keys, revision, region)
  }
}

pub fn View.catch_up(self, picture: Picture, region: RegionKey) -> CatchUp {
  claim result.region == region and result.version == picture.region_version(region)

  // Each update brings the viewer's copy fully up to date.
  claim every sent in result.updates {
    sent.version == picture.tile_at(sent.key).version and every held: Tile {
      if sent.key.region() == region and @is_in_step(picture, sent.key, held) {
        picture.tile_at(sent.key).is_result_of(held, sent.update)
      }
    }
  }

  // If they have some other copy by then, it's either brought fully up to date or left alone.
  claim every sent in result.updates {
    every held: Tile {
      if picture.tile_at(sent.key).follows(held) {
        picture.tile_at(sent.key).is_result_of(held, sent.update)
          or (sent.update is :pixels(base, _) and held.version < base)
      }
    }
  }

  // It's the update that the tile chooses for their copy, which is the smaller kind.
  claim every sent in result.updates {
    if sent.key.region() == region and @known(sent.key) is some(known) {
      picture.tile_at(sent.key).update_since(known) == some(sent.update)
    }
  }

  // Every tile in view gets one, unless it's up to date already.
  claim every key: TileKey {
    every held: Tile {
      if has_found_changes(picture) and key.region() == region and @is_in_step(picture, key, held) {
        result.updates.any(sent => sent.key == key) or picture.tile_at(key).is_up_to_date_in(held)
      }
    }
  }

  progress = @regions.get(region) else panic("a stale region is in view")
  var keys = Set.of(progress.held.keys())
  keys.extend(
    picture.tiles_changed_since(progress.seen, region).filter(key => @viewport.shows(key))
  )

  var updates = List<TileUpdate>()
  for key in keys {
    invariant every done in keys {
      _rest.has(done)
        or updates.any(sent => sent.key == done)
        or picture.tile_at(done).version == (progress.held.get(done) else progress.seen)
    }

    current = picture.tile(key)
    update = current.update_since(progress.held.get(key) else progress.seen) else continue
    updates.push(TileUpdate { key, version: current.version, update })
  }

  CatchUp { region, version: picture.region_version(region), updates }
}

pub fn View.record_sent(edit self, sent: CatchUp) {
  claim every key: TileKey {
    if (old self).known(key) is some(known) {
      @known(key) == some(if key.region() == sent.region { sent.version } else { known })
    }
  }

  @regions[sent.region] = Progress { seen: sent.version }
}

// ## Why a viewer is always in step

// A viewer starts in step if each tile that they have is blank or was once the real one, and is no
// older than they said. It can be newer, since updates may arrive after they send their list.
pub proof fn starts_in_step(
  view: View,
  earlier: Picture,
  picture: Picture,
  key: TileKey,
  held: Tile,
) {
  require earlier.is_valid(), picture.is_valid(), picture.extends(earlier)
  require held == earlier.tile_at(key) or held == Tile()
  require view.known(key) is some(known) and known <= held.version
  claim view.is_in_step(picture, key, held)
}

// They stay in step while the picture changes, however long they go without an update.
pub proof fn stays_in_step(
  view: View,
  earlier: Picture,
  picture: Picture,
  key: TileKey,
  held: Tile,
) {
  require earlier.is_valid(), picture.is_valid(), picture.extends(earlier)
  require view.is_in_step(earlier, key, held)
  claim view.is_in_step(picture, key, held)
}

// They're in step after `record_sent` too, whether they applied an update or needed none.
pub proof fn is_in_step_once_sent(view: View, picture: Picture, key: TileKey, held: Tile) {
  spec current = picture.tile_at(key)

  require picture.is_valid(), view.known(key) == some(picture.region_version(key.region()))
  require current.is_up_to_date_in(held)
    or (held.colors == current.colors and held.version == current.version)

  claim view.is_in_step(picture, key, held)
}
