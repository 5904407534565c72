// These tiles are on both sides of the edges between four regions.
const places: List<(Int, Int)> = [(14, 15), (15, 15), (16, 15), (15, 16), (16, 16), (17, 16)]

type Place = Int where 0 <= it < 6
type Changes = List<List<(Place, Bool)>> where it.size <= 8

// The proofs about viewers rely on this.
test "the index finds just the tiles that have changed since any revision" (changes: Changes) {
  keys = places.map(((column, row)) => TileKey { column, row })
  var picture = Picture()
  for change in changes {
    _ = picture.show(change.map(((place, is_blank)) => Dot {
      point: Point { x: keys[place].column * 32, y: keys[place].row * 32 },
      color: if is_blank { blank } else { 5 },
    }))
  }

  for region in keys.map(key => key.region()) {
    for revision in 0..=picture.revision() {
      changed = keys.filter(key => key.region() == region and picture.tile(key).version > revision)
      expect picture.tiles_changed_since(revision, region).sorted() == changed.sorted()
    }
  }
}
