// Tests SIGN_IN, ENROLL and REPLACE_TOKEN.
import tasks
import server/scenarios { checkpoint, kill, power_loss, start, wait }
import /test/support/client { Rectangle }
import ./helpers {
  connect, connect_as, corner, enroll, join, look, marks_at, moderator_token, onlooker, receive,
  replace_token, send, send_last, with_server,
}

with scenarios

test "a wrong token closes the connection" {
  with_server(() => {
    connect("stranger")
    expect send_last("stranger", client.sign_in(each("", "mod", "0".repeat(32))))
      == [:refused("bad_token")]
  })
}

test "only a moderator can enroll a painter" {
  with_server(() => {
    connect("visitor")
    connect_as("ann", enroll("ann"))
    expect send(each("visitor", "ann"), client.enroll("bob")) == [:refused("forbidden")]
  })
}

test "a name has one spelling" {
  with_server(() => {
    for name in ["", "Ann", "ann ", "ánn", "a".repeat(33)] {
      expect send("mod", client.enroll(name)) == [:refused("out_of_range")]
    }

    expect send("mod", client.enroll("a-0_".repeat(8))) is [:enrolled(_)]
  })
}

test "a name that's taken isn't enrolled again, and its painter keeps their token" {
  with_server(paint: 100_000, () => {
    token = enroll("ann")
    connect_as("ann", token)
    expect send("ann", client.line(12, 0, 0, 9, 0)) == [:drawn(10, 99_990)]
    expect send("mod", client.enroll("ann")) == [:refused("name_taken")]
    expect send("ann", client.dot(12, 0, 5)) == [:drawn(1, 99_989)]
    expect marks_at(0, 5) == [("ann", 12)]

    kill()
    start([])
    connect_as("ann again", token)
  })
}

test "of two moderators who enroll a name at once, one gets a token that works" {
  with_server(() => {
    connect_as("other mod", moderator_token)
    replies = simulate(
      only: [],
      () => tasks.map(["mod", "other mod"], moderator => send(moderator, client.enroll("cy"))),
    ).join([])
    expect replies.count(reply => reply == :refused("name_taken")) == 1
    :enrolled(token) = replies[if replies[0] is :refused(_) { 1 } else { 0 }] else panic("no token")
    connect_as("cy", token)
  })
}

test "a painter whose token is replaced keeps their paint and their work" {
  with_server(paint: 100_000, () => {
    join(["ann"])
    expect send("ann", client.line(12, 0, 0, 9, 0)) is [:drawn(..)]
    token = replace_token("ann")
    expect send_last("ann", client.dot(12, 0, 5)) == [:refused("bad_token")]
    connect_as("ann again", token)
    expect send("ann again", client.check_paint()) == [:paint(99_990)]
    expect look("ann again", corner).count(12) == 10
  })
}

test "replacing a token needs a moderator, and a painter who exists" {
  with_server(() => {
    join(["ann", "bob"])
    _ = onlooker("onlooker")
    for (connection, name, reason) in [
      ("mod", "cy", "no_such_painter"),
      ("mod", "Ann", "out_of_range"),
      ("bob", "ann", "forbidden"),
      ("onlooker", "ann", "forbidden"),
    ] {
      expect send(connection, client.replace_token(name)) == [:refused(reason)]
    }

    expect send("ann", client.check_paint()) == [:paint(100)]
    join(["cy"])
  })
}

test "replacing a token is logged, and its connections can watch until they ask for more" {
  with_server(paint: 1000, () => {
    join(["ann", "bob"])
    first_tile = Rectangle { x: 0, y: 0, width: 32, height: 32 }
    var screen = look("ann", first_tile)
    since = checkpoint()
    expect send("mod", client.enroll("ann")) == [:refused("name_taken")]
    expect send("mod", client.replace_token("cy")) == [:refused("no_such_painter")]
    expect since.log_lines() == []
    _ = replace_token("ann")
    expect since.log_lines() == [`"mod" replaced the token of ann`]

    wait(11s)
    expect send("bob", client.dot(3, 1, 0)) is [:drawn(..)]
    expect screen.apply(receive("ann")) == [] and screen.color_at(1, 0) == 3
    expect send("ann", client.watch(first_tile, screen.held())) == [:ok]
    expect send_last("ann", client.check_paint()) == [:refused("bad_token")]
  })
}

test "enrolling a painter is logged" {
  with_server(() => {
    since = checkpoint()
    _ = enroll("ann")
    expect since.log_lines() == [`"mod" enrolled ann`]
  })
}

test "a replaced token stops working on a connection that was already open" {
  with_server(() => {
    join(["ann"])
    _ = replace_token("ann")
    request = each(
      client.dot(1, 0, 0),
      client.check_paint(),
      client.undo(),
      client.fill(1, 0, 0, 4096),  // This and the next are too large.
      client.line(1, 0, 0, 9000, 0),
    )
    expect send_last("ann", request) == [:refused("bad_token")]
    expect marks_at(0, 0) == []
  })
}

test "a token stays replaced across a power failure" {
  with_server(() => {
    (first_token, second_token) = (enroll("ann"), replace_token("ann"))
    power_loss()
    start([])
    connect_as("ann", second_token)
    expect send("ann", client.sign_in(first_token)) == [:refused("bad_token")]
  })
}
