// Reads requests from bytes, and writes replies as bytes. PROTOCOL.md has the layouts.
import cursor { Cursor }
import ./paint { Amount, Ration }
import ./painters { Name }
import ./refusal { Refusal }

// What a client sends first. The last byte is the protocol's version.
pub const greeting: [u8; 4] = ['P', 'I', 'X', 1]

pub type Request = sign_in(token: Text) | check_paint | enroll(Name)

pub type Reply =
  | hello(Ration)
  | ok
  | refused(Refusal)
  | paint(available: Amount)
  | enrolled(token: Text)

// ## Requests

// Parses a frame's body, which is all that follows its size.
pub fn parse(body: [u8]) -> Request fails Refusal {
  var fields = cursor.new(body)
  request = read_request(edit fields) catch cursor.Error(_) { fail Refusal.malformed }
  if not fields.is_at_end() { fail Refusal.malformed }
  request
}

fn read_request(edit fields: Cursor) -> Request {
  match fields.u8() {
    0x01 => :sign_in(read_text(edit fields))
    0x02 => :check_paint
    0x10 => :enroll(read_name(edit fields))
    else => fail Refusal.malformed
  }
}

fn read_text(edit fields: Cursor) -> Text {
  size = fields.u8()
  fields.bytes(size).utf8() else fail Refusal.malformed
}

fn read_name(edit fields: Cursor) -> Name {
  Name.of(read_text(edit fields)) else fail Refusal.out_of_range
}

// ## Replies

pub fn Reply.frame(self) -> List<u8> {
  match self {
    :hello(ration) => frame(0x80, body => {
      body.put_be32(u32(ration.capacity))
      body.put_be32(u32(ration.refill_interval.ms()))
    })
    :ok => frame(0x81, _ => {})
    :refused(reason) => frame(0x82, body => body.push(reason.code))
    :paint(available) => frame(0x83, body => body.put_be32(u32(available)))
    :enrolled(token) => frame(0x90, body => put_text(edit body, token))
  }
}

fn frame(kind: u8, put_fields: fn(edit List<u8>)) -> List<u8> {
  var body: List<u8> = [kind]
  put_fields(edit body)
  concat([u16(body.size).be_bytes(), body])
}

fn put_text(edit body: List<u8>, text: Str) {
  body.push(u8(text.size))
  body.extend(text)
}
