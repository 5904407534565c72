// Tests the greeting, and how frames are read and answered.
import server/scenarios { set_disk_fault, wait }
import /test/support/client
import ./helpers {
  connect, corner, enroll, join, marks_at, send, send_last, signed_in, with_server,
}

with scenarios

test "a wrong greeting closes the connection" {
  with_server(() => {
    expect send_last("stranger", "HELO\n") == [:refused("malformed")]
  })
}

test "a frame that isn't a request closes the connection, and later frames aren't run" {
  with_server(() => {
    body: List<u8> = each([], [0x7f], [0x10, 5, 'a'], [0x10, 1, 'a', 0], [0x10, 1, 0xff])
    expect send_last("mod", client.frame(body) + client.enroll("ann")) == [:refused("malformed")]
  })
}

test "a frame is refused for its first fault, whoever sends it" {
  with_server(paint: 1000, () => {
    join(["ann", "bob"])
    connect("visitor")
    expect send("ann", client.frame([0x04, 16, 0, 0, 0, 0, 0])) == [:refused("out_of_range")]
    expect send("ann", client.check_paint()) == [:paint(1000)]
    expect send("visitor", client.dot(16, 0, 0)) == [:refused("out_of_range")]
    expect send_last("ann", client.frame([0x04, 15, 0, 0, 0, 0, 0])) == [:refused("malformed")]
    expect marks_at(0, 0) == []
  })
}

test "a request may arrive a byte at a time" {
  with_server(() => {
    request = client.enroll("ann")
    for byte in request[..request.size - 1] { expect send("mod", [byte]) == [] }
    expect send("mod", request.last_items(1)) is [:enrolled(_)]
  })
}

test "a frame that's begun has 30 seconds to arrive, even from a caller who may stay for ever" {
  with_server(() => {
    var ann = signed_in(enroll("ann"))
    expect ann.ask(client.watch(corner)) == :ok
    for byte in client.line(5, 0, 0, 9, 0)[..3] {
      ann.socket.add([byte])
      wait(9.5s)
    }

    expect ann.is_open()
    wait(2s)
    expect not ann.is_open()
  })
}

test "a reply isn't held back while the next request waits for the disk" {
  with_server(() => {
    join(["ann"])
    set_disk_fault(:slow(3s))
    expect send("ann", client.check_paint() + client.dot(1, 0, 0)) == [:paint(100)]
  })
}
