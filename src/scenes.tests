// Helpers for the tests that run the real main on a simulated network, disk and clock.
import server/scenarios { Reply, write_bytes, write_bytes_until }
import /test/support/client { Message }

pub const moderator_token = "the-moderators-long-token"

fn messages_in(reply: Reply) -> List<Message> {
  var input = copy reply.bytes()
  client.take_messages(edit input)
}

// Sends bytes on the named connection, which stays open, and returns the messages that arrive
// before a pause of 100 ms.
pub fn send(connection: Str, bytes: [u8]) -> List<Message> {
  messages_in(write_bytes(connection, bytes, 2s))
}

// Like `send`, but reads on through pauses until `count` messages have arrived.
pub fn send_and_await(connection: Str, bytes: [u8], count: Size) -> List<Message> {
  messages_in(write_bytes_until(connection, bytes, 2s, reply => messages_in(reply).size >= count))
}

pub fn receive(connection: Str) -> List<Message> { send(connection, []) }

// Like `send`, but the server has to close the connection afterward.
pub fn send_last(connection: Str, bytes: [u8]) -> List<Message> {
  reply = write_bytes(connection, bytes, 2s)
  expect reply.is_closed()
  messages_in(reply)
}

pub fn connect(connection: Str) { expect send(connection, client.greeting) is [:hello(..)] }

pub fn connect_as(connection: Str, token: Str) {
  connect(connection)
  expect send(connection, client.sign_in(token)) == [:ok]
}

// Has the moderator on the connection "mod" enroll a painter, and returns their token.
pub fn enroll(name: Str) -> Text {
  [:enrolled(token)] = send("mod", client.enroll(name)) else panic("the painter wasn't enrolled")
  token
}

// Likewise, but for a painter who is already enrolled.
pub fn replace_token(name: Str) -> Text {
  [:enrolled(token)] = send("mod", client.replace_token(name)) else panic("no token was given")
  token
}

// Enrolls each painter, and signs them in on a connection with their name.
pub fn join(names: [Str]) {
  for name in names { connect_as(name, enroll(name)) }
}

// Returns who painted each of a pixel's marks and in what color, with the latest first.
pub fn marks_at(x: Int, y: Int) -> List<(Text, u8)> {
  [:marks(marks)] = send("mod", client.inspect(x, y)) else panic("the pixel wasn't inspected")
  marks.map(mark => (mark.painter, mark.color))
}

// Has the named connection watch a rectangle with no tiles held, and returns what it's sent.
pub fn look(connection: Str, area: client.Rectangle) -> client.Screen {
  var screen = client.Screen()
  expect screen.apply(send(connection, client.watch(area))) == [:ok]
  screen
}
