import ./picture { Dot }

fn at(x: Coordinate, y: Coordinate) -> Point { Point { x, y } }

test "a line takes the nearest pixel at each step" {
  expect line(at(3, 3), at(3, 3)) == [at(3, 3)]
  expect line(at(0, 0), at(4, 1)) == [at(0, 0), at(1, 0), at(2, 1), at(3, 1), at(4, 1)]
  expect line(at(1, 0), at(0, 3)) == [at(1, 0), at(1, 1), at(0, 2), at(0, 3)]
}

test "a line joins its ends with no gap or repeat, and is the same backward" (ends: [u8; 4]) {
  (from, to) = (at(ends[0], 65_535 - ends[1]), at(ends[2], 65_535 - ends[3]))
  points = line(from, to)
  expect points.first() == from and points.last() == to
  expect Set.of(points).size == points.size
  expect points.reversed() == line(to, from)
  for i in 1..points.size {
    expect (points[i].x - points[i - 1].x).abs() <= 1 and (points[i].y - points[i - 1].y).abs() <= 1
  }
}

test "a line has at most 4,096 pixels" {
  expect line(at(0, 0), at(4095, 4095)).size == 4096
  expect line(at(0, 0), at(0, 4096)) fails :too_large
}

// Returns a picture with a wall at each # of the rows, whose top left is at `corner`.
fn walls(corner: Point, rows: [Str]) -> Picture {
  var walled = Picture()
  for y, row in rows {
    for x, byte in row.bytes {
      if byte == '#' {
        _ = walled.show([Dot { point: at(corner.x + x, corner.y + y), color: 3 }])
      }
    }
  }

  walled
}

test "a fill crosses tiles, but doesn't leak through a diagonal" {
  ring = walls(at(30, 30), [".##.", "#..#", "#..#", ".##."])
  expect flood(ring, at(31, 31), 4).sorted() == [at(31, 31), at(31, 32), at(32, 31), at(32, 32)]
  expect flood(ring, at(31, 30), 4).sorted() == [at(31, 30), at(32, 30)]
}

test "a fill is refused if it would be over the limit, even by a pixel" {
  ring = walls(at(30, 30), [".##.", "#..#", "#..#", ".##."])
  expect flood(ring, at(31, 31), 3) fails :too_large
  expect flood(ring, at(30, 30), 4096) fails :too_large
}

test "the edges of the canvas bound a fill" {
  expect flood(walls(at(0, 0), [".#", "#."]), at(0, 0), 1) == [at(0, 0)]

  last = at(65_535, 65_535)
  expect flood(walls(at(65_534, 65_534), [".#", "#."]), last, 1) == [last]
}
