// Reads requests from bytes, and writes replies as bytes. PROTOCOL.md has the layouts.
import cursor { Cursor }
import ./drawing { Receipt, Stroke }
import ./geometry { Area, Point, TileCoordinate, TileKey, Viewport, whole_canvas }
import ./history { Mark }
import ./paint { Amount, Ration }
import ./painters { Name }
import ./preview { Preview }
import ./refusal { Refusal }
import ./shapes { FillLimit, Shape }
import ./strikes { Target }
import ./survey { Query, Survey, Tally }
import ./tile { Color, Revision }
import ./view { HeldTile, TileUpdate }

// What a client sends first. The last byte is the protocol's version.
pub const greeting: [u8; 4] = ['P', 'I', 'X', 1]

const max_area_size = 2048
const max_preview_size = 256

pub type Request =
  | sign_in(token: Text)
  | check_paint
  | watch(Viewport, List<HeldTile>)
  | draw(Stroke)
  | undo
  | enroll(Name)
  | replace_token(Name)
  | inspect(Point)
  | strike(Target)
  | survey(Query)
  | preview(Target)

pub type Reply =
  | hello(ration: Ration, epoch: u64)
  | ok
  | refused(Refusal)
  | paint(available: Amount)
  | drawn(Receipt)
  | enrolled(token: Text)
  | marks(List<Mark>)
  | struck(marks_removed: Int)
  | surveyed(Survey)
  | previewed(Preview)

// ## Requests

// Parses a frame's body, which is all that follows its size.
pub fn parse(body: [u8]) -> Request fails Refusal {
  var fields = cursor.new(body)
  request = read_request(edit fields) catch cursor.Error(_) { fail Refusal.malformed }
  if not fields.is_at_end() { fail Refusal.malformed }
  request
}

fn read_request(edit fields: Cursor) -> Request {
  match fields.u8() {
    0x01 => :sign_in(read_text(edit fields))
    0x02 => :check_paint
    0x03 => :watch(read_viewport(edit fields), read_held_tiles(edit fields))
    0x04 => :draw(Stroke { color: read_color(edit fields), shape: :dot(read_point(edit fields)) })
    0x05 => :draw(Stroke { color: read_color(edit fields), shape: read_line(edit fields) })
    0x06 => :draw(Stroke { color: read_color(edit fields), shape: read_fill(edit fields) })
    0x07 => :undo
    0x10 => :enroll(read_name(edit fields))
    0x11 => :inspect(read_point(edit fields))
    0x12 => :strike(read_target(edit fields, whole_canvas))
    0x13 => :survey(read_query(edit fields))
    0x14 => :preview(read_area_target(edit fields, max_preview_size))
    0x15 => :strike(read_area_target(edit fields, max_area_size))
    0x16 => :replace_token(read_name(edit fields))
    else => fail Refusal.malformed
  }
}

fn read_point(edit fields: Cursor) -> Point { Point { x: fields.be16(), y: fields.be16() } }

fn read_line(edit fields: Cursor) -> Shape {
  :line(read_point(edit fields), read_point(edit fields))
}

fn read_fill(edit fields: Cursor) -> Shape {
  start = read_point(edit fields)
  limit = FillLimit.of(fields.be16()) else fail Refusal.out_of_range
  :fill(start, limit)
}

fn read_viewport(edit fields: Cursor) -> Viewport {
  Viewport.of(read_point(edit fields), fields.be16(), fields.be16()) else fail Refusal.out_of_range
}

fn read_held_tiles(edit fields: Cursor) -> List<HeldTile> {
  var tiles = List<HeldTile>()
  while not fields.is_at_end() {
    column = TileCoordinate.of(fields.be16()) else fail Refusal.out_of_range
    row = TileCoordinate.of(fields.be16()) else fail Refusal.out_of_range
    version = Revision.of(fields.be64()) else fail Refusal.out_of_range
    tiles.push(HeldTile { key: TileKey { column, row }, version })
  }

  tiles
}

fn read_area(edit fields: Cursor, max_size: Size) -> Area {
  corner = read_point(edit fields)
  Area.of(corner, fields.be16(), fields.be16(), max_size) else fail Refusal.out_of_range
}

fn read_area_target(edit fields: Cursor, max_size: Size) -> Target {
  area = read_area(edit fields, max_size)
  read_target(edit fields, area)
}

fn read_target(edit fields: Cursor, area: Area) -> Target {
  (from, until) = read_span(edit fields)
  Target { painter: read_name(edit fields), from, until, area }
}

fn read_query(edit fields: Cursor) -> Query {
  area = read_area(edit fields, max_area_size)
  (from, until) = read_span(edit fields)
  after = read_text(edit fields)
  if not after.is_empty() and Name.of(after) is none { fail Refusal.out_of_range }
  Query { area, from, until, after }
}

fn read_span(edit fields: Cursor) -> (Moment, Moment) {
  (from, until) = (read_time(edit fields), read_time(edit fields))
  if from > until { fail Refusal.out_of_range }
  (from, until)
}

fn read_time(edit fields: Cursor) -> Moment {
  ms = Int.of(fields.be64()) else fail Refusal.out_of_range
  Moment.checked_from_ms(ms) else fail Refusal.out_of_range
}

fn read_color(edit fields: Cursor) -> Color { Color.of(fields.u8()) else fail Refusal.out_of_range }

fn read_text(edit fields: Cursor) -> Text {
  size = fields.u8()
  fields.bytes(size).utf8() else fail Refusal.malformed
}

fn read_name(edit fields: Cursor) -> Name {
  Name.of(read_text(edit fields)) else fail Refusal.out_of_range
}

// ## Replies

pub fn Reply.frame(self) -> List<u8> {
  match self {
    :hello(ration, epoch) => frame(0x80, body => {
      body.put_be32(u32(ration.capacity))
      body.put_be32(u32(ration.refill_interval.ms()))
      body.put_be64(epoch)
    })
    :ok => frame(0x81, _ => {})
    :refused(reason) => frame(0x82, body => body.push(reason.code))
    :paint(available) => frame(0x83, body => body.put_be32(u32(available)))
    :drawn(receipt) => frame(0x84, body => {
      body.put_be32(u32(receipt.cost))
      body.put_be32(u32(receipt.paint_left))
    })
    :enrolled(token) => frame(0x90, body => put_text(edit body, token))
    :marks(marks) => frame(0x91, body => {
      for mark in marks { put_mark(edit body, mark) }
    })
    :struck(marks_removed) => frame(0x92, body => body.put_be64(u64(marks_removed)))
    :surveyed(survey) => frame(0x93, body => {
      body.push(u8(survey.first_left_out is not none))
      for (painter, tally) in survey.tallies.pairs() { put_tally(edit body, painter, tally) }
    })
    :previewed(preview) => frame(0x94, body => {
      body.put_be64(u64(preview.marks))
      put_colors(edit body, preview.colors)
    })
  }
}

pub fn update_frame(sent: TileUpdate) -> List<u8> {
  match sent.update {
    :pixels(base, pixels) => frame(0xa0, body => {
      put_tile_header(edit body, sent)
      body.put_be64(u64(base))
      for pixel in pixels { body.put_be16(u16(pixel.offset * 16 + pixel.color)) }
    })
    :whole(colors) => frame(0xa1, body => {
      put_tile_header(edit body, sent)
      put_colors(edit body, colors)
    })
  }
}

fn frame(kind: u8, put_fields: fn(edit List<u8>)) -> List<u8> {
  var body: List<u8> = [kind]
  put_fields(edit body)
  concat([u16(body.size).be_bytes(), body])
}

fn put_text(edit body: List<u8>, text: Str) {
  body.push(u8(text.size))
  body.extend(text)
}

// An odd number of colors ends with four zero bits.
fn put_colors(edit body: List<u8>, colors: [Color]) {
  for pair in colors.chunks(2) { body.push(pair[0] * 16 + (pair.get(1) else 0)) }
}

fn put_mark(edit body: List<u8>, mark: Mark) {
  body.put_be64(u64(mark.time.ms()))
  body.push(mark.color)
  put_text(edit body, mark.painter)
}

fn put_tally(edit body: List<u8>, painter: Name, tally: Tally) {
  body.put_be64(u64(tally.marks))
  body.put_be32(u32(tally.showing))
  body.put_be64(u64(tally.first.ms()))
  body.put_be64(u64(tally.last.ms()))
  put_text(edit body, painter)
}

fn put_tile_header(edit body: List<u8>, sent: TileUpdate) {
  body.put_be16(u16(sent.key.column))
  body.put_be16(u16(sent.key.row))
  body.put_be64(u64(sent.version))
}
