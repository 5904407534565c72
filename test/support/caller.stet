// A test's connection to the server, on a real network or a simulated one.
import net
import ./client { Message, Screen }

pub type Caller { pub socket: net.Conn, input: List<u8> = [], pub screen: Screen = Screen() }

// Connects and sends `bytes`, without waiting to be let in.
pub fn Caller.knock(port: net.Port, bytes: [u8]) -> Caller {
  caller = Caller { socket: net.connect("127.0.0.1", port) }
  _ = Net.write(caller.socket, bytes)
  caller
}

// Connects, and sends nothing but the greeting.
pub fn Caller.greet(port: net.Port) -> Caller {
  var caller = Caller.knock(port, [])
  if caller.ask(copy client.greeting[..]) is not :hello(..) { panic("a caller wasn't let in") }
  caller
}

pub fn Caller.new(port: net.Port, first_request: List<u8>) -> Caller {
  var caller = Caller.greet(port)
  if caller.ask(first_request) != :ok { panic("a caller's first request was refused") }
  caller
}

// Waits for more input, applies its updates, and returns its replies.
pub fn Caller.receive(edit self) -> List<Message> {
  @input.extend(@socket.next() else panic("the server closed a connection"))
  @screen.apply(client.take_messages(edit @input))
}

pub fn Caller.replies(edit self, count: Size) -> List<Message> {
  var replies = @screen.apply(client.take_messages(edit @input))
  while replies.size < count { replies.append(@receive()) }
  replies
}

fn Caller.ask_all(edit self, requests: [List<u8>]) -> List<Message> {
  @socket.add(requests.join([]))
  @replies(requests.size)
}

pub fn Caller.ask(edit self, request: List<u8>) -> Message { @ask_all([request])[0] }

pub fn Caller.draw(edit self, requests: [List<u8>], pixels_in_each: Int) {
  for reply in @ask_all(requests) {
    if not (reply is :drawn(cost, _) and cost == pixels_in_each) {
      panic("a stroke wasn't drawn whole")
    }
  }
}

// Whether the server has yet to close the connection. It doesn't wait.
pub fn Caller.is_open(edit self) -> Bool {
  loop {
    :ok(size) = Net.read_some(@socket, edit @input, 64 << 10) else return false
    if size == 0 { return true }
  }
}

// Whether the server has sent anything that's yet to be handled. It doesn't wait.
pub fn Caller.has_input(edit self) -> Bool {
  if not @is_open() { panic("the server closed a connection") }
  not @input.is_empty()
}
