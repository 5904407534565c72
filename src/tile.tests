// Returns a tile whose first `count` pixels were painted one at a time, from revision 1 on.
fn painted(count: Size) -> Tile {
  var tile = Tile()
  for offset in 0..count { tile.set(offset, 5, offset + 1) }
  tile
}

test "an update has just the pixels that have changed since" {
  expect painted(3).update_since(3) is none
  expect painted(3).update_since(2) == :pixels(2, [Pixel { offset: 2, color: 5 }])
}

test "the whole tile is sent once the pixels would be no smaller" {
  expect painted(300).update_since(49) is some(:pixels(_, pixels)) and pixels.size == 251
  expect painted(300).update_since(48) is some(:whole(_))
}

test "repainting a pixel in its own color needs no update" {
  var tile = painted(1)
  tile.set(0, 5, 2)
  expect tile.update_since(1) is none
}

test "a pixel that is blank again is still sent, for a copy that was made in between" {
  var tile = painted(1)
  tile.set(0, blank, 2)
  expect tile.update_since(0) == :pixels(0, [Pixel { offset: 0, color: blank }])
}

test "a copy with a version from the future is replaced whole" {
  expect painted(each(0, 1)).update_since(9) is some(:whole(_))
}
