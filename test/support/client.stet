// The client's side of the protocol, for tests. It's written from PROTOCOL.md and uses none of the
// server's code, so that a slip in one isn't also in the other.
import cursor { Cursor }

pub const greeting: [u8; 4] = [0x50, 0x49, 0x58, 0x01]

// ## Requests

pub fn frame(body: [u8]) -> List<u8> { concat([shorts([body.size]), body]) }

fn shorts(numbers: [Int]) -> List<u8> {
  var bytes = List<u8>()
  for number in numbers { bytes.put_be16(u16(number)) }
  bytes
}

fn sized(text: Str) -> List<u8> { concat([[u8(text.size)], text]) }

pub fn sign_in(token: Str) -> List<u8> { frame(concat([[0x01], sized(token)])) }

pub fn check_paint() -> List<u8> { frame([0x02]) }

pub fn dot(color: u8, x: Int, y: Int) -> List<u8> { frame(concat([[0x04, color], shorts([x, y])])) }

pub fn enroll(name: Str) -> List<u8> { frame(concat([[0x10], sized(name)])) }

pub fn inspect(x: Int, y: Int) -> List<u8> { frame(concat([[0x11], shorts([x, y])])) }

// ## What the server sends

pub data Mark { time: Int, color: u8, painter: Text }

pub type Message =
  | hello(capacity: Int, refill_ms: Int)
  | ok
  | refused(reason: Text)
  | paint(available: Int)
  | drawn(cost: Int, paint_left: Int)
  | enrolled(token: Text)
  | marks(List<Mark>)

const reasons: List<Text> = [
  "malformed", "bad_token", "forbidden", "out_of_range", "try_later", "unconfirmed", "no_paint",
]

// Removes the whole frames from the front of `input`, and returns their messages.
pub fn take_messages(edit input: List<u8>) -> List<Message> {
  var messages = List<Message>(), start = 0
  while input.be16(start) is some(size) and input.slice(start + 2, start + 2 + size) is some(body) {
    var fields = cursor.new(body)
    messages.push(read_message(edit fields) catch _ { panic("a frame is too short") })
    if not fields.is_at_end() { panic("a frame is too long") }
    start += 2 + body.size
  }

  input.remove_range(0, start)
  messages
}

fn read_message(edit fields: Cursor) -> Message {
  match fields.u8() {
    0x80 => :hello(fields.be32(), fields.be32())
    0x81 => :ok
    0x82 => :refused(reasons[fields.u8() - 1])
    0x83 => :paint(fields.be32())
    0x84 => :drawn(fields.be32(), fields.be32())
    0x90 => :enrolled(read_text(edit fields))
    0x91 => :marks(read_marks(edit fields))
    else => panic("a frame is of an unknown kind")
  }
}

fn read_text(edit fields: Cursor) -> Text {
  size = fields.u8()
  fields.bytes(size).utf8_lossy()
}

fn read_marks(edit fields: Cursor) -> List<Mark> {
  var marks = List<Mark>()
  while not fields.is_at_end() {
    marks.push(Mark {
      time: Int(fields.be64()),
      color: fields.u8(),
      painter: read_text(edit fields),
    })
  }

  marks
}
