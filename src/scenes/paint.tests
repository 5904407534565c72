// Tests CHECK_PAINT, and how paint is spent and refills.
import tasks
import server/scenarios { close, move_clock, power_loss, start }
import /test/support/client
import ./helpers {
  arguments, connect_as, enroll, join, marks_at, moderator_token, replace_token, send, with_server,
}

with scenarios

test "a caller is told the ration, and a new painter has all of it" {
  with_server(() => {
    expect send("ann", client.greeting) is [:hello(100, 3_600_000, _)]
    expect send("ann", client.check_paint()) == [:refused("forbidden")]
    expect send("ann", client.sign_in(enroll("ann")) + client.check_paint()) == [:ok, :paint(100)]
  })
}

// Returns requests for `count` dots in a row.
fn dots(count: Size, y: Int) -> List<u8> {
  List.filled_by(count, x => client.dot(3, x, y)).join([])
}

test "a painter who has run out waits for paint to refill" {
  with_server(() => {
    join(["ann"])
    expect send("ann", dots(101, 0)).last_items(2) is [:drawn(1, 0), :refused("no_paint")]
    expect marks_at(100, 0) == []

    move_clock(2h)
    expect send("ann", dots(3, 1)) is [:drawn(1, 1), :drawn(1, 0), :refused("no_paint")]
  })
}

test "a painter's connections can't spend the same paint at once" {
  with_server(() => {
    token = enroll("ann")
    for i in 0..3 { connect_as("ann-{i}", token) }
    _ = send("ann-0", dots(98, 9))

    replies = simulate(only: [], () => tasks.map_index(3, i => send("ann-{i}", dots(2, i))))
    expect replies.join([]).count(reply => reply is :drawn(..)) == 2
    expect replies.join([]).count(reply => reply is :refused("no_paint")) == 4
  })
}

test "neither a new token nor a restart gives paint back" {
  with_server(() => {
    join(["ann"])
    _ = send("ann", dots(3, 0))
    token = replace_token("ann")
    power_loss()
    start([])
    connect_as("ann again", token)
    expect send("ann again", client.check_paint()) == [:paint(97)]
  })
}

// Restarts the server with another capacity, and signs "mod" and "ann" in again.
fn restart_with_capacity(capacity: Int, anns_token: Str) {
  start(arguments(paint: capacity, refill: 1h))
  for (name, token) in [("mod", moderator_token), ("ann", anns_token)] {
    close(name)
    expect send(name, client.greeting) is [:hello(told, _, _)] and told == capacity
    expect send(name, client.sign_in(token)) == [:ok]
  }
}

test "a smaller capacity holds a painter's paint down, and a larger one adds none" {
  with_server(paint: 1000, () => {
    token = enroll("ann")
    connect_as("ann", token)
    join(["bob"])
    expect send("ann", client.line(12, 0, 0, 9, 0)) == [:drawn(10, 990)]

    restart_with_capacity(50, token)
    expect send("ann", client.check_paint()) == [:paint(50)]

    restart_with_capacity(2000, token)
    expect send("ann", client.check_paint()) == [:paint(990)]
    join(["cy"])
    expect send("cy", client.check_paint()) == [:paint(2000)]
  })
}
