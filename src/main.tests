// These tests run the real main on a simulated network, disk and clock.
import codec
import tasks
import server/scenarios {
  checkpoint, close, count_writes_containing, kill, move_clock, power_loss, set_disk_fault, start,
  wait,
}
import /test/support/client { Message, Rectangle }
import ./scenes/helpers {
  arguments, connect, connect_as, corner, enroll, fence, join, look, marks_at, moderator_token,
  onlooker, receive, replace_token, send, send_last, with_server,
}

with scenarios

// ## Connections and roles

test "a wrong greeting closes the connection" {
  with_server(() => {
    expect send_last("stranger", "HELO\n") == [:refused("malformed")]
  })
}

test "a frame that isn't a request closes the connection, and later frames aren't run" {
  with_server(() => {
    body: List<u8> = each([], [0x7f], [0x10, 5, 'a'], [0x10, 1, 'a', 0], [0x10, 1, 0xff])
    expect send_last("mod", client.frame(body) + client.enroll("ann")) == [:refused("malformed")]
  })
}

test "a frame is refused for its first fault, whoever sends it" {
  with_server(paint: 1000, () => {
    join(["ann", "bob"])
    connect("visitor")
    expect send("ann", client.frame([0x04, 16, 0, 0, 0, 0, 0])) == [:refused("out_of_range")]
    expect send("ann", client.check_paint()) == [:paint(1000)]
    expect send("visitor", client.dot(16, 0, 0)) == [:refused("out_of_range")]
    expect send_last("ann", client.frame([0x04, 15, 0, 0, 0, 0, 0])) == [:refused("malformed")]
    expect marks_at(0, 0) == []
  })
}

test "a request may arrive a byte at a time" {
  with_server(() => {
    request = client.enroll("ann")
    for byte in request[..request.size - 1] { expect send("mod", [byte]) == [] }
    expect send("mod", request.last_items(1)) is [:enrolled(_)]
  })
}

test "a reply isn't held back while the next request waits for the disk" {
  with_server(() => {
    join(["ann"])
    set_disk_fault(:slow(3s))
    expect send("ann", client.check_paint() + client.dot(1, 0, 0)) == [:paint(100)]
  })
}

test "a wrong token closes the connection" {
  with_server(() => {
    connect("stranger")
    expect send_last("stranger", client.sign_in(each("", "mod", "0".repeat(32))))
      == [:refused("bad_token")]
  })
}

test "only a moderator can enroll a painter" {
  with_server(() => {
    connect("visitor")
    connect_as("ann", enroll("ann"))
    expect send(each("visitor", "ann"), client.enroll("bob")) == [:refused("forbidden")]
  })
}

test "a name has one spelling" {
  with_server(() => {
    for name in ["", "Ann", "ann ", "ánn", "a".repeat(33)] {
      expect send("mod", client.enroll(name)) == [:refused("out_of_range")]
    }

    expect send("mod", client.enroll("a-0_".repeat(8))) is [:enrolled(_)]
  })
}

test "a name that's taken isn't enrolled again, and its painter keeps their token" {
  with_server(paint: 100_000, () => {
    token = enroll("ann")
    connect_as("ann", token)
    expect send("ann", client.line(12, 0, 0, 9, 0)) == [:drawn(10, 99_990)]
    expect send("mod", client.enroll("ann")) == [:refused("name_taken")]
    expect send("ann", client.dot(12, 0, 5)) == [:drawn(1, 99_989)]
    expect marks_at(0, 5) == [("ann", 12)]

    kill()
    start([])
    connect_as("ann again", token)
  })
}

test "of two moderators who enroll a name at once, one gets a token that works" {
  with_server(() => {
    connect_as("other mod", moderator_token)
    replies = simulate(
      only: [],
      () => tasks.map(["mod", "other mod"], moderator => send(moderator, client.enroll("cy"))),
    ).join([])
    expect replies.count(reply => reply == :refused("name_taken")) == 1
    :enrolled(token) = replies[if replies[0] is :refused(_) { 1 } else { 0 }] else panic("no token")
    connect_as("cy", token)
  })
}

test "a painter whose token is replaced keeps their paint and their work" {
  with_server(paint: 100_000, () => {
    join(["ann"])
    expect send("ann", client.line(12, 0, 0, 9, 0)) is [:drawn(..)]
    token = replace_token("ann")
    expect send_last("ann", client.dot(12, 0, 5)) == [:refused("bad_token")]
    connect_as("ann again", token)
    expect send("ann again", client.check_paint()) == [:paint(99_990)]
    expect look("ann again", corner).count(12) == 10
  })
}

test "replacing a token needs a moderator, and a painter who exists" {
  with_server(() => {
    join(["ann", "bob"])
    _ = onlooker("onlooker")
    for (connection, name, reason) in [
      ("mod", "cy", "no_such_painter"),
      ("mod", "Ann", "out_of_range"),
      ("bob", "ann", "forbidden"),
      ("onlooker", "ann", "forbidden"),
    ] {
      expect send(connection, client.replace_token(name)) == [:refused(reason)]
    }

    expect send("ann", client.check_paint()) == [:paint(100)]
    join(["cy"])
  })
}

test "replacing a token is logged, and its connections can watch until they ask for more" {
  with_server(paint: 1000, () => {
    join(["ann", "bob"])
    first_tile = Rectangle { x: 0, y: 0, width: 32, height: 32 }
    var screen = look("ann", first_tile)
    since = checkpoint()
    expect send("mod", client.enroll("ann")) == [:refused("name_taken")]
    expect send("mod", client.replace_token("cy")) == [:refused("no_such_painter")]
    expect since.log_lines() == []
    _ = replace_token("ann")
    expect since.log_lines() == [`"mod" replaced the token of ann`]

    wait(11s)
    expect send("bob", client.dot(3, 1, 0)) is [:drawn(..)]
    expect screen.apply(receive("ann")) == [] and screen.color_at(1, 0) == 3
    expect send("ann", client.watch(first_tile, screen.held())) == [:ok]
    expect send_last("ann", client.check_paint()) == [:refused("bad_token")]
  })
}

test "enrolling a painter is logged" {
  with_server(() => {
    since = checkpoint()
    _ = enroll("ann")
    expect since.log_lines() == [`"mod" enrolled ann`]
  })
}

test "a replaced token stops working on a connection that was already open" {
  with_server(() => {
    join(["ann"])
    _ = replace_token("ann")
    request = each(
      client.dot(1, 0, 0),
      client.check_paint(),
      client.undo(),
      client.fill(1, 0, 0, 4096),  // This and the next are too large.
      client.line(1, 0, 0, 9000, 0),
    )
    expect send_last("ann", request) == [:refused("bad_token")]
    expect marks_at(0, 0) == []
  })
}

test "a token stays replaced across a power failure" {
  with_server(() => {
    (first_token, second_token) = (enroll("ann"), replace_token("ann"))
    power_loss()
    start([])
    connect_as("ann", second_token)
    expect send("ann", client.sign_in(first_token)) == [:refused("bad_token")]
  })
}

// ## Paint

test "a caller is told the ration, and a new painter has all of it" {
  with_server(() => {
    expect send("ann", client.greeting) is [:hello(100, 3_600_000, _)]
    expect send("ann", client.check_paint()) == [:refused("forbidden")]
    expect send("ann", client.sign_in(enroll("ann")) + client.check_paint()) == [:ok, :paint(100)]
  })
}

// Returns requests for `count` dots in a row.
fn dots(count: Size, y: Int) -> List<u8> {
  List.filled_by(count, x => client.dot(3, x, y)).join([])
}

test "a painter who has run out waits for paint to refill" {
  with_server(() => {
    join(["ann"])
    expect send("ann", dots(101, 0)).last_items(2) is [:drawn(1, 0), :refused("no_paint")]
    expect marks_at(100, 0) == []

    move_clock(2h)
    expect send("ann", dots(3, 1)) is [:drawn(1, 1), :drawn(1, 0), :refused("no_paint")]
  })
}

test "a painter's connections can't spend the same paint at once" {
  with_server(() => {
    token = enroll("ann")
    for i in 0..3 { connect_as("ann-{i}", token) }
    _ = send("ann-0", dots(98, 9))

    replies = simulate(only: [], () => tasks.map_index(3, i => send("ann-{i}", dots(2, i))))
    expect replies.join([]).count(reply => reply is :drawn(..)) == 2
    expect replies.join([]).count(reply => reply is :refused("no_paint")) == 4
  })
}

test "neither a new token nor a restart gives paint back" {
  with_server(() => {
    join(["ann"])
    _ = send("ann", dots(3, 0))
    token = replace_token("ann")
    power_loss()
    start([])
    connect_as("ann again", token)
    expect send("ann again", client.check_paint()) == [:paint(97)]
  })
}

// Restarts the server with another capacity, and signs "mod" and "ann" in again.
fn restart_with_capacity(capacity: Int, anns_token: Str) {
  start(arguments(paint: capacity, refill: 1h))
  for (name, token) in [("mod", moderator_token), ("ann", anns_token)] {
    close(name)
    expect send(name, client.greeting) is [:hello(told, _, _)] and told == capacity
    expect send(name, client.sign_in(token)) == [:ok]
  }
}

test "a smaller capacity holds a painter's paint down, and a larger one adds none" {
  with_server(paint: 1000, () => {
    token = enroll("ann")
    connect_as("ann", token)
    join(["bob"])
    expect send("ann", client.line(12, 0, 0, 9, 0)) == [:drawn(10, 990)]

    restart_with_capacity(50, token)
    expect send("ann", client.check_paint()) == [:paint(50)]

    restart_with_capacity(2000, token)
    expect send("ann", client.check_paint()) == [:paint(990)]
    join(["cy"])
    expect send("cy", client.check_paint()) == [:paint(2000)]
  })
}

// ## Secrets

// Plays a scene on a new canvas, where `under` and then `over` paint, and `over`'s latest line is
// struck. Returns all that a visitor and another painter are sent, apart from the greeting.
fn seen_by_outsiders(world: Str, under: Str, over: Str) -> List<Message> {
  start(["DATA={world}"])
  close("mod")
  connect_as("mod", moderator_token)
  (visitor, cy, first, second) = ("{world}-visitor", "{world}-cy", "{world}-1", "{world}-2")
  token = enroll(under)
  connect_as(first, token)
  connect_as(second, if over == under { token } else { enroll(over) })
  connect_as(cy, enroll("cy"))
  connect(visitor)

  probes = concat([
    client.inspect(0, 0),
    client.inspect(63, 63),
    client.strike_everything("ann"),
    client.survey(corner),
    client.preview("ann", corner),
    client.strike_area("ann", corner),
    client.enroll("ann"),
    client.replace_token("ann"),
    client.check_paint(),
    client.undo(),  // The second time, this takes back a dot from under the others' marks.
    client.fill(4, 0, 0, 1),  // The refusals come first, while the others' marks are on top.
    client.line(4, 0, 0, 200, 0),
    client.dot(4, 3, 0),
    client.fill(4, 0, 0, 6),
    client.watch(corner),
  ])

  var seen = send(visitor, probes) + send(cy, probes)
  expect send(first, fence(3) + client.fill(5, 0, 0, 6)) is [:drawn(..), :drawn(..)]
  seen.append(receive(visitor) + receive(cy))
  expect send(second, client.line(9, 0, 0, 40, 0)) is [:drawn(..)]
  seen.append(send(visitor, probes) + send(cy, probes))

  [:marks([mark])] = send("mod", client.inspect(40, 0)) else panic("there's one mark")
  expect mark.painter == over
  expect send("mod", client.strike(over, mark.time, mark.time)) == [:struck(41)]
  seen + send(visitor, probes) + send(cy, probes) + send_last(visitor, client.sign_in("ann"))
}

test "an outsider is sent the same, whoever painted and whatever the tokens are" {
  with_server(() => {
    (under, over) = each(("bob", "ann"), ("ann", "ann"), ("a-much-longer-name", "z"))
    expect seen_by_outsiders("one", "ann", "bob") == seen_by_outsiders("two", under, over)
  })
}

test "a token is never logged or saved, even when it's refused or the disk fails" {
  with_server(() => {
    since = checkpoint()
    (replaced, token) = (enroll("annabel"), replace_token("annabel"))
    connect_as("ann", token)
    expect send("ann", client.dot(1, 0, 0)) is [:drawn(..)]
    expect send("mod", client.sign_in(moderator_token)) == [:ok]
    connect("stranger")
    expect send_last("stranger", client.sign_in(replaced)) == [:refused("bad_token")]
    set_disk_fault(:full)
    expect send("ann", client.dot(1, 0, 0)) == [:refused("try_later")]

    // The name shows that these checks can find a text.
    expect since.places_reached("annabel") == [:log] and count_writes_containing("annabel") > 0
    for secret in [replaced, token, moderator_token] {
      expect since.places_reached(secret) == [] and count_writes_containing(secret) == 0
    }
  })
}

test "each token is 16 new random bytes" {
  with_server(() => {
    tokens = [enroll("ann"), replace_token("ann"), enroll("bob")]
    start(["DATA=other"])
    close("mod")
    connect_as("mod", moderator_token)
    expect Set.of(tokens[..] + [enroll("ann")]).size == 4
    expect tokens.all(token => codec.from_hex(token)?.size == 16)
  })
}
