import ./paint { Interval }
import ./tile { Pixel, Tile, Update }

test "any body is either read as a request or refused" (fields: List<u8>) {
  kinds: List<u8> = [
    0x01, 0x02, 0x03, 0x04, 0x05, 0x06, 0x07, 0x10, 0x11, 0x12, 0x13, 0x14, 0x15, 0x16,
  ]
  for kind in kinds {
    _ = parse([kind] + fields) catch reason { expect reason is :malformed | :out_of_range }
  }
}

fn size_on_wire(update: Update) -> Size {
  update_frame(TileUpdate { key: TileKey { column: 0, row: 0 }, version: 1, update }).size
}

test "the update that a tile chooses is the one with the smaller frame" {
  var painted = Tile(), pixels = List<Pixel>()
  for offset in 0..1024 {
    painted.set(offset, 5, 1)
    pixels.push(Pixel { offset, color: 5 })
    smallest = min(size_on_wire(:pixels(0, pixels)), size_on_wire(:whole(painted.colors)))
    expect painted.update_since(0).map(size_on_wire) == smallest
  }
}

test "HELLO gives the exact refill interval, for any that the server accepts" {
  refill_interval = Interval.of(each(1ms, 1900us, 1.5s, 4_294_967_295ms)) else return
  hello = Reply.hello(Ration { capacity: 1, refill_interval }, 0).frame()
  expect hello.be32(7) is some(ms) and Duration.from_ms(ms) == refill_interval
}
