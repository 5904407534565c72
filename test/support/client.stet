// The client's side of the protocol, for tests. It's written from PROTOCOL.md and uses none of the
// server's code, so that a slip in one isn't also in the other.
import cursor { Cursor }

pub const greeting: [u8; 4] = [0x50, 0x49, 0x58, 0x01]

// ## Requests

pub fn frame(body: [u8]) -> List<u8> { concat([shorts([body.size]), body]) }

fn shorts(numbers: [Int]) -> List<u8> {
  var bytes = List<u8>()
  for number in numbers { bytes.put_be16(u16(number)) }
  bytes
}

fn sized(text: Str) -> List<u8> { concat([[u8(text.size)], text]) }

pub fn sign_in(token: Str) -> List<u8> { frame(concat([[0x01], sized(token)])) }

pub fn check_paint() -> List<u8> { frame([0x02]) }

pub data Rectangle { x: Int, y: Int, width: Int, height: Int }
pub data TileVersion { column: Int, row: Int, version: u64 }

pub fn watch(area: Rectangle, held: [TileVersion] = []) -> List<u8> {
  var body = concat([[0x03], shorts([area.x, area.y, area.width, area.height])])
  for tile in held {
    body.extend(shorts([tile.column, tile.row]))
    body.put_be64(tile.version)
  }

  frame(body)
}

pub fn dot(color: u8, x: Int, y: Int) -> List<u8> { frame(concat([[0x04, color], shorts([x, y])])) }

pub fn line(color: u8, from_x: Int, from_y: Int, to_x: Int, to_y: Int) -> List<u8> {
  frame(concat([[0x05, color], shorts([from_x, from_y, to_x, to_y])]))
}

pub fn fill(color: u8, x: Int, y: Int, limit: Int) -> List<u8> {
  frame(concat([[0x06, color], shorts([x, y, limit])]))
}

pub fn undo() -> List<u8> { frame([0x07]) }

pub fn enroll(name: Str) -> List<u8> { frame(concat([[0x10], sized(name)])) }

pub fn replace_token(name: Str) -> List<u8> { frame(concat([[0x16], sized(name)])) }

pub fn inspect(x: Int, y: Int) -> List<u8> { frame(concat([[0x11], shorts([x, y])])) }

pub fn strike(painter: Str, from: u64, until: u64) -> List<u8> {
  frame(concat([[0x12], from.be_bytes(), until.be_bytes(), sized(painter)]))
}

pub fn strike_everything(painter: Str) -> List<u8> { strike(painter, 0, 1 << 48) }

pub data Span { from: u64 = 0, until: u64 = 1 << 48 }

fn area_request(kind: u8, area: Rectangle, span: Span, name: Str) -> List<u8> {
  place = shorts([area.x, area.y, area.width, area.height])
  frame(concat([[kind], place, span.from.be_bytes(), span.until.be_bytes(), sized(name)]))
}

pub fn survey(area: Rectangle, span: Span = Span {}, after: Str = "") -> List<u8> {
  area_request(0x13, area, span, after)
}

pub fn preview(painter: Str, area: Rectangle, span: Span = Span {}) -> List<u8> {
  area_request(0x14, area, span, painter)
}

pub fn strike_area(painter: Str, area: Rectangle, span: Span = Span {}) -> List<u8> {
  area_request(0x15, area, span, painter)
}

// ## What the server sends

pub data Mark { time: u64, color: u8, painter: Text }

// A painter, their marks, how many of those are showing, and their first and last times.
pub type Tally = (Text, u64, u32, u64, u64)

pub type Message =
  | hello(capacity: Int, refill_ms: Int, epoch: u64)
  | ok
  | refused(reason: Text)
  | paint(available: Int)
  | drawn(cost: Int, paint_left: Int)
  | enrolled(token: Text)
  | marks(List<Mark>)
  | struck(marks_removed: u64)
  | surveyed(more: u8, tallies: List<Tally>)
  | previewed(marks: u64, packed_colors: List<u8>)
  | pixels(tile: TileVersion, base: u64, pixels: List<(Int, u8)>)
  | tile(tile: TileVersion, colors: List<u8>)

const reasons: List<Text> = [
  "malformed", "bad_token", "forbidden", "out_of_range", "try_later", "unconfirmed", "no_paint",
  "too_large", "no_such_painter", "nothing_to_undo", "name_taken", "held_up",
]

// Removes the whole frames from the front of `input`, and returns their messages.
pub fn take_messages(edit input: List<u8>) -> List<Message> {
  var messages = List<Message>(), start = 0
  while input.be16(start) is some(size) and input.slice(start + 2, start + 2 + size) is some(body) {
    var fields = cursor.new(body)
    messages.push(read_message(edit fields) catch _ { panic("a frame is too short") })
    if not fields.is_at_end() { panic("a frame is too long") }
    start += 2 + body.size
  }

  input.remove_range(0, start)
  messages
}

fn read_message(edit fields: Cursor) -> Message {
  match fields.u8() {
    0x80 => :hello(fields.be32(), fields.be32(), fields.be64())
    0x81 => :ok
    0x82 => :refused(reasons[fields.u8() - 1])
    0x83 => :paint(fields.be32())
    0x84 => :drawn(fields.be32(), fields.be32())
    0x90 => :enrolled(read_text(edit fields))
    0x91 => :marks(read_marks(edit fields))
    0x92 => :struck(fields.be64())
    0x93 => :surveyed(fields.u8(), read_tallies(edit fields))
    0x94 => :previewed(fields.be64(), fields.bytes(fields.rest.size))
    0xa0 => :pixels(read_tile_version(edit fields), fields.be64(), read_pixels(edit fields))
    0xa1 => :tile(read_tile_version(edit fields), read_colors(edit fields))
    else => panic("a frame is of an unknown kind")
  }
}

fn read_text(edit fields: Cursor) -> Text {
  size = fields.u8()
  fields.bytes(size).utf8_lossy()
}

fn read_marks(edit fields: Cursor) -> List<Mark> {
  var marks = List<Mark>()
  while not fields.is_at_end() {
    marks.push(Mark { time: fields.be64(), color: fields.u8(), painter: read_text(edit fields) })
  }

  marks
}

fn read_tile_version(edit fields: Cursor) -> TileVersion {
  TileVersion { column: fields.be16(), row: fields.be16(), version: fields.be64() }
}

fn read_tallies(edit fields: Cursor) -> List<Tally> {
  var tallies = List<Tally>()
  while not fields.is_at_end() {
    (marks, showing, first, last) = (fields.be64(), fields.be32(), fields.be64(), fields.be64())
    tallies.push((read_text(edit fields), marks, showing, first, last))
  }

  tallies
}

fn read_pixels(edit fields: Cursor) -> List<(Int, u8)> {
  var pixels = List<(Int, u8)>()
  while not fields.is_at_end() {
    packed = fields.be16()
    pixels.push((Int(packed >> 4), u8(packed & 15)))
  }

  pixels
}

fn read_colors(edit fields: Cursor) -> List<u8> {
  fields.bytes(512).flat_map(byte => [byte >> 4, byte & 15])
}

// ## The client's copy of the picture

data KeptTile { version: u64 = 0, colors: List<u8> = List.filled(1024, u8(0)) }

pub type Screen { tiles: Map<(Int, Int), KeptTile> = Map() }

pub fn Screen.new() -> Screen { Screen {} }

// Applies the updates among `messages`, and returns the rest.
pub fn Screen.apply(edit self, messages: [Message]) -> List<Message> {
  var replies = List<Message>()
  for message in messages {
    match message {
      :tile(tile, colors) => @tiles[(tile.column, tile.row)] = KeptTile {
        version: tile.version,
        colors,
      }
      :pixels(tile, base, pixels) => {
        edit kept = @tiles.get_or_insert((tile.column, tile.row), KeptTile {})
        if kept.version < base { continue }
        kept.version = tile.version
        for (offset, color) in pixels { kept.colors[offset] = color }
      }
      else => replies.push(message)
    }
  }

  replies
}

pub fn Screen.held(self) -> List<TileVersion> {
  @tiles.map((key, kept) => TileVersion { column: key.0, row: key.1, version: kept.version })
}

pub fn Rectangle.touches(self, column: Int, row: Int) -> Bool {
  @x / 32 <= column <= (@x + @width - 1) / 32 and @y / 32 <= row <= (@y + @height - 1) / 32
}

pub fn Screen.drop_tiles_outside(edit self, area: Rectangle) {
  @tiles.retain((key, _) => area.touches(key.0, key.1))
}

pub fn Screen.colors(self, column: Int, row: Int) -> List<u8> {
  (@tiles.get((column, row)) else KeptTile {}).colors
}

pub fn Screen.color_at(self, x: Int, y: Int) -> u8 {
  kept = @tiles.get((x / 32, y / 32)) else return 0
  kept.colors[y % 32 * 32 + x % 32]
}

// Returns how many pixels of the kept tiles have a color.
pub fn Screen.count(self, color: u8) -> Int {
  @tiles.map((_, kept) => kept.colors.count(each => each == color)).sum()
}
