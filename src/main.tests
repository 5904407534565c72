// These tests run the real main on a simulated network, disk and clock.
import server/scenarios { power_loss, start }
import /test/support/client
import ./scenes { connect, connect_as, enroll, moderator_token, send, send_last }

with scenarios

// Starts the server, signs a moderator in on the connection "mod", and runs `scenario`. Painters
// have 100 units of paint, and get one back each hour.
fn with_server(scenario: fn()) {
  scenarios.run(
    main,
    settings: [
      "--listen",
      "127.0.0.1:8090",
      "--paint",
      "100",
      "--refill",
      "1h",
      "MODERATORS=mod:{moderator_token}",
    ],
    () => {
      connect_as("mod", moderator_token)
      scenario()
    },
  )
}

// ## Connections and roles

test "a wrong greeting closes the connection" {
  with_server(() => {
    expect send_last("stranger", "HELO\n") == [:refused("malformed")]
  })
}

test "a frame that isn't a request closes the connection, and later frames aren't run" {
  with_server(() => {
    body: List<u8> = each([], [0x7f], [0x10, 5, 'a'], [0x10, 1, 'a', 0], [0x10, 1, 0xff])
    expect send_last("mod", client.frame(body) + client.enroll("ann")) == [:refused("malformed")]
  })
}

test "a request may arrive a byte at a time" {
  with_server(() => {
    request = client.enroll("ann")
    for byte in request[..request.size - 1] { expect send("mod", [byte]) == [] }
    expect send("mod", request.last_items(1)) is [:enrolled(_)]
  })
}

test "a wrong token closes the connection" {
  with_server(() => {
    connect("stranger")
    expect send_last("stranger", client.sign_in(each("", "mod", "0".repeat(32))))
      == [:refused("bad_token")]
  })
}

test "only a moderator can enroll a painter" {
  with_server(() => {
    connect("visitor")
    connect_as("ann", enroll("ann"))
    expect send(each("visitor", "ann"), client.enroll("bob")) == [:refused("forbidden")]
  })
}

test "a name has one spelling" {
  with_server(() => {
    for name in ["", "Ann", "ann ", "ánn", "a".repeat(33)] {
      expect send("mod", client.enroll(name)) == [:refused("out_of_range")]
    }

    expect send("mod", client.enroll("a-0_".repeat(8))) is [:enrolled(_)]
  })
}

test "enrolling a painter again replaces their token, even across a power failure" {
  with_server(() => {
    (first_token, second_token) = (enroll("ann"), enroll("ann"))
    power_loss()
    start([])
    connect_as("ann", second_token)
    expect send("ann", client.sign_in(first_token)) == [:refused("bad_token")]
  })
}

// ## Paint

test "a caller is told the ration, and a new painter has all of it" {
  with_server(() => {
    expect send("ann", client.greeting) is [:hello(100, 3_600_000)]
    expect send("ann", client.check_paint()) == [:refused("forbidden")]
    expect send("ann", client.sign_in(enroll("ann")) + client.check_paint()) == [:ok, :paint(100)]
  })
}
