// One tile of the picture, and the update that brings an older copy of it up to date.
//
// A tile records when each pixel last changed, so it can update a copy of any age without a log.
import server/store
import ./geometry { Offset, tile_area }

// A position in the palette that PROTOCOL.md lists.
pub type Color = u8 where it < 16

pub const blank: Color = 0

// Numbers the changes to the picture, in order. Revision 0 is the blank canvas.
pub type Revision = Int where it >= 0

pub type Colors = List<Color> where it.size == tile_area

pub type Tile {
  pub readonly version: Revision,  // the last revision that changed a pixel here
  pub readonly colors: Colors,
  changed_at: List<Revision>,
} where changed_at.size == tile_area

pub Tile is store.Row

pub fn Tile.new() -> Tile {
  claim result.version == 0 and result.is_valid()

  Tile { version: 0, colors: List.filled(tile_area, blank), changed_at: List.filled(tile_area, 0) }
}

// Whether its version is as late as any change, and a pixel that has never changed is blank.
pub spec fn Tile.is_valid(self) -> Bool {
  every offset in 0..tile_area {
    @changed_at[offset] <= @version and (@changed_at[offset] > 0 or @colors[offset] == blank)
  }
}

// Whether this is `earlier`, apart from changes that are recorded as later than `revision`.
pub spec fn Tile.extends(self, earlier: Tile, revision: Int) -> Bool {
  earlier.version <= @version and every offset in 0..tile_area {
    revision < @changed_at[offset]
      or (@colors[offset] == earlier.colors[offset]
        and @changed_at[offset] == earlier.changed_at[offset])
  }
}

// Whether this is `earlier` in other colors, with a record of just the pixels that differ.
pub spec fn Tile.records_just(self, earlier: Tile, revision: Revision) -> Bool {
  @version == (if @colors == earlier.colors { earlier.version } else { revision })
    and every offset in 0..tile_area {
      @changed_at[offset]
        == if @colors[offset] == earlier.colors[offset] {
          earlier.changed_at[offset]
        } else {
          revision
        }
    }
}

// Whether this tile knows of every pixel in which it differs from an earlier copy.
pub spec fn Tile.follows(self, earlier: Tile) -> Bool {
  earlier.version <= @version and every offset in 0..tile_area {
    @colors[offset] == earlier.colors[offset] or earlier.version < @changed_at[offset] <= @version
  }
}

pub fn Tile.set(edit self, offset: Offset, color: Color, revision: Revision) {
  require revision >= @version
  claim every at in 0..tile_area {
    @colors[at] == if at == offset { color } else { (old @colors)[at] }
  }

  // No change is hidden from a viewer who has an earlier copy.
  claim every earlier: Tile {
    if (old self).follows(earlier) and earlier.version < revision { @follows(earlier) }
  }

  claim if (old self).is_valid() and revision > 0 { @is_valid() }
  claim @extends(old self, revision - 1) and @version <= revision

  if @colors[offset] == color { return }
  @colors[offset] = color
  @changed_at[offset] = revision
  @version = revision
}

// ## Updates

pub data Pixel { offset: Offset, color: Color }

// The `pixels` of an update are enough for any copy whose version is `base` or later.
pub type Update = pixels(base: Revision, pixels: List<Pixel>) | whole(Colors)

// What each kind of update takes on the wire, in bytes, after the header that they share.
const whole_size = tile_area / 2

fn pixels_size(count: Size) -> Int { 8 + 2 * count }

// Whether a client that has `held` applies `update`, and is left with this tile's colors.
pub spec fn Tile.is_result_of(self, held: Tile, update: Update?) -> Bool {
  match update {
    none => held.colors == @colors
    some(:whole(colors)) => colors == @colors
    some(:pixels(base, pixels)) => {
      base <= held.version
        and pixels.all(pixel => pixel.color == @colors[pixel.offset])
        and every offset in 0..tile_area {
          held.colors[offset] == @colors[offset] or pixels.any(pixel => pixel.offset == offset)
        }
    }
  }
}

// Whether `held` is a copy of this tile that has all of its changes up to `known`.
pub spec fn Tile.was_copied(self, held: Tile, known: Int) -> Bool {
  @follows(held)
    and every offset in 0..tile_area { not (held.version < @changed_at[offset] <= known) }
}

pub spec fn Tile.is_up_to_date_in(self, held: Tile) -> Bool {
  held.colors == @colors and @was_copied(held, @version)
}

// Returns the smaller update for a viewer who has this tile as it was at `known`, or none if they
// need none.
pub fn Tile.update_since(self, known: Revision) -> Update? {
  // However old a viewer's copy is, the update brings it fully up to date.
  claim every held: Tile {
    if @was_copied(held, known) { @is_result_of(held, result) }
  }

  // A viewer may have dropped that copy by the time that the update arrives. `base` is high enough
  // that whatever copy they apply it to is brought fully up to date too.
  claim every held: Tile {
    if @follows(held) and result is some(:pixels(base, _)) and base <= held.version {
      @is_result_of(held, result)
    }
  }

  claim (result is none) == (known == @version)

  // It's the changed pixels or the whole tile, whichever is smaller.
  spec changed_count = @changed_at.count(revision => revision > known)
  claim if result is some(:pixels(base, pixels)) {
    base <= known and pixels.size == changed_count and pixels_size(pixels.size) < whole_size
  }

  claim if result is some(:whole(_)) and known < @version {
    whole_size <= pixels_size(changed_count)
  }

  if known == @version { return none }
  if known > @version { return :whole(@colors) }  // That copy didn't come from this tile.

  var base: Revision = 0, pixels = List<Pixel>()
  for offset in 0..tile_area {
    // `base` is the latest change that's left out, so a copy that's as late has all of those.
    invariant every at in 0..offset { @changed_at[at] > known or @changed_at[at] <= base }

    if @changed_at[offset] > known {
      pixels.push(Pixel { offset, color: @colors[offset] })
    } else {
      base = max(base, @changed_at[offset])
    }
  }

  if pixels_size(pixels.size) < whole_size { :pixels(base, pixels) } else { :whole(@colors) }
}
