// Helpers for this folder's tests, which run the real main on a simulated network, disk and clock.
import server/scenarios { main_host, port, Reply, wait, write_bytes, write_bytes_until }
import /test/support/caller { Caller }
import /test/support/client { Message, Rectangle, Screen }
import ../main

pub const moderator_token = "the-moderators-long-token"
pub const corner = Rectangle { x: 0, y: 0, width: 64, height: 64 }
pub const strip = Rectangle { x: 0, y: 0, width: 2048, height: 32 }

pub data Tokens { ann: Text, bob: Text }

// ## The server

// Returns the server's arguments. One that's none is left out, so the server uses its default.
pub fn arguments(paint: Int?, refill: Duration?) -> List<Text> {
  var words: List<Text> = ["--listen", "127.0.0.1:{port}", "MODERATORS=mod:{moderator_token}"]
  if paint is some(units) { words.append(["--paint", "{units}"]) }
  if refill is some(interval) { words.append(["--refill", "{interval}"]) }
  words
}

// Starts the server, signs a moderator in on the connection "mod", and runs `scene`.
pub fn with_server(paint: Int? = 100, refill: Duration? = 1h, scene: fn()) {
  start_server(arguments(paint, refill), room: none, () => {
    connect_as("mod", moderator_token)
    scene()
  })
}

// Runs `scene` on a fresh server that nobody is connected to. `room` limits its connections.
pub fn start_server(words: [Text], room: Int?, scene: fn()) {
  settings = words.map(word => word[..])

  // Only `main` itself gets new rate limits and the like at each restart.
  if room is none { return scenarios.run(main.main, settings: settings, scene) }
  scenarios.run(() => {
    main.run(max_connections: room) catch _ { return 1 }
    0
  }, settings: settings, scene)
}

// Leaves the store that many bytes beyond its reserve.
pub fn set_free_bytes(count: Int) {
  main_host().edit_disk(disk => { disk.free_bytes = count })
}

// Leaves the store only its reserve, which the named painter then finds too little for a stroke.
pub fn fill_disk(painter: Str) {
  set_free_bytes(0)
  expect send(painter, client.line(9, 0, 31, 1023, 31)) == [:refused("try_later")]
  wait(10s)
}

// ## Connections by name

fn messages_in(reply: Reply) -> List<Message> {
  var input = copy reply.bytes()
  client.take_messages(edit input)
}

// Sends bytes on the named connection, which stays open, and returns the messages that arrive
// before a pause of 100 ms.
pub fn send(connection: Str, bytes: [u8]) -> List<Message> {
  messages_in(write_bytes(connection, bytes, 2s))
}

// Like `send`, but reads on through pauses until `count` messages have arrived.
pub fn send_and_await(connection: Str, bytes: [u8], count: Size) -> List<Message> {
  messages_in(write_bytes_until(connection, bytes, 2s, reply => messages_in(reply).size >= count))
}

pub fn receive(connection: Str) -> List<Message> { send(connection, []) }

// Like `send`, but the server has to close the connection afterward.
pub fn send_last(connection: Str, bytes: [u8]) -> List<Message> {
  reply = write_bytes(connection, bytes, 2s)
  expect reply.is_closed()
  messages_in(reply)
}

pub fn connect(connection: Str) { expect send(connection, client.greeting) is [:hello(..)] }

pub fn connect_as(connection: Str, token: Str) {
  connect(connection)
  expect send(connection, client.sign_in(token)) == [:ok]
}

// Has the moderator on the connection "mod" enroll a painter, and returns their token.
pub fn enroll(name: Str) -> Text {
  [:enrolled(token)] = send("mod", client.enroll(name)) else panic("the painter wasn't enrolled")
  token
}

// Likewise, but for a painter who is already enrolled.
pub fn replace_token(name: Str) -> Text {
  [:enrolled(token)] = send("mod", client.replace_token(name)) else panic("no token was given")
  token
}

// Enrolls each painter, and signs them in on a connection with their name.
pub fn join(names: [Str]) {
  for name in names { connect_as(name, enroll(name)) }
}

// Returns who painted each of a pixel's marks and in what color, with the latest first.
pub fn marks_at(x: Int, y: Int) -> List<(Text, u8)> {
  [:marks(marks)] = send("mod", client.inspect(x, y)) else panic("the pixel wasn't inspected")
  marks.map(mark => (mark.painter, mark.color))
}

// Has the named connection watch a rectangle with no tiles held, and returns what it's sent.
pub fn look(connection: Str, area: Rectangle) -> Screen {
  var screen = Screen()
  expect screen.apply(send(connection, client.watch(area))) == [:ok]
  screen
}

// Like `look`, but on a new connection that doesn't sign in.
pub fn onlooker(connection: Str, area: Rectangle = corner) -> Screen {
  connect(connection)
  look(connection, area)
}

// ## Callers, whose replies are read as soon as they arrive

pub fn signed_in(token: Str) -> Caller { Caller(port, client.sign_in(token)) }

// ## Strokes

// Returns a line that cuts off the canvas's top left corner, leaving `size` pixels on each edge.
pub fn fence(size: Int) -> List<u8> { client.line(3, 0, size, size, 0) }
