// These tests run the real main on a simulated network, disk and clock.
import codec
import tasks
import server/scenarios {
  checkpoint, close, count_writes_containing, kill, move_clock, power_loss, send_sigterm,
  set_disk_fault, start, wait,
}
import /test/support/client { Message, Rectangle, Screen, TileVersion }
import ./scenes/helpers {
  strip, arguments, connect, connect_as, corner, enroll, join, look, marks_at, moderator_token,
  onlooker, receive, replace_token, send, send_last, with_server,
}

with scenarios

// ## Connections and roles

test "a wrong greeting closes the connection" {
  with_server(() => {
    expect send_last("stranger", "HELO\n") == [:refused("malformed")]
  })
}

test "a frame that isn't a request closes the connection, and later frames aren't run" {
  with_server(() => {
    body: List<u8> = each([], [0x7f], [0x10, 5, 'a'], [0x10, 1, 'a', 0], [0x10, 1, 0xff])
    expect send_last("mod", client.frame(body) + client.enroll("ann")) == [:refused("malformed")]
  })
}

test "a frame is refused for its first fault, whoever sends it" {
  with_server(paint: 1000, () => {
    join(["ann", "bob"])
    connect("visitor")
    expect send("ann", client.frame([0x04, 16, 0, 0, 0, 0, 0])) == [:refused("out_of_range")]
    expect send("ann", client.check_paint()) == [:paint(1000)]
    expect send("visitor", client.dot(16, 0, 0)) == [:refused("out_of_range")]
    expect send_last("ann", client.frame([0x04, 15, 0, 0, 0, 0, 0])) == [:refused("malformed")]
    expect marks_at(0, 0) == []
  })
}

test "a request may arrive a byte at a time" {
  with_server(() => {
    request = client.enroll("ann")
    for byte in request[..request.size - 1] { expect send("mod", [byte]) == [] }
    expect send("mod", request.last_items(1)) is [:enrolled(_)]
  })
}

test "a wrong token closes the connection" {
  with_server(() => {
    connect("stranger")
    expect send_last("stranger", client.sign_in(each("", "mod", "0".repeat(32))))
      == [:refused("bad_token")]
  })
}

test "only a moderator can enroll a painter" {
  with_server(() => {
    connect("visitor")
    connect_as("ann", enroll("ann"))
    expect send(each("visitor", "ann"), client.enroll("bob")) == [:refused("forbidden")]
  })
}

test "a name has one spelling" {
  with_server(() => {
    for name in ["", "Ann", "ann ", "ánn", "a".repeat(33)] {
      expect send("mod", client.enroll(name)) == [:refused("out_of_range")]
    }

    expect send("mod", client.enroll("a-0_".repeat(8))) is [:enrolled(_)]
  })
}

test "a name that's taken isn't enrolled again, and its painter keeps their token" {
  with_server(paint: 100_000, () => {
    token = enroll("ann")
    connect_as("ann", token)
    expect send("ann", client.line(12, 0, 0, 9, 0)) == [:drawn(10, 99_990)]
    expect send("mod", client.enroll("ann")) == [:refused("name_taken")]
    expect send("ann", client.dot(12, 0, 5)) == [:drawn(1, 99_989)]
    expect marks_at(0, 5) == [("ann", 12)]

    kill()
    start([])
    connect_as("ann again", token)
  })
}

test "of two moderators who enroll a name at once, one gets a token that works" {
  with_server(() => {
    connect_as("other mod", moderator_token)
    replies = simulate(
      only: [],
      () => tasks.map(["mod", "other mod"], moderator => send(moderator, client.enroll("cy"))),
    ).join([])
    expect replies.count(reply => reply == :refused("name_taken")) == 1
    :enrolled(token) = replies[if replies[0] is :refused(_) { 1 } else { 0 }] else panic("no token")
    connect_as("cy", token)
  })
}

test "a painter whose token is replaced keeps their paint and their work" {
  with_server(paint: 100_000, () => {
    join(["ann"])
    expect send("ann", client.line(12, 0, 0, 9, 0)) is [:drawn(..)]
    token = replace_token("ann")
    expect send_last("ann", client.dot(12, 0, 5)) == [:refused("bad_token")]
    connect_as("ann again", token)
    expect send("ann again", client.check_paint()) == [:paint(99_990)]
    expect look("ann again", corner).count(12) == 10
  })
}

test "replacing a token needs a moderator, and a painter who exists" {
  with_server(() => {
    join(["ann", "bob"])
    _ = onlooker("onlooker")
    for (connection, name, reason) in [
      ("mod", "cy", "no_such_painter"),
      ("mod", "Ann", "out_of_range"),
      ("bob", "ann", "forbidden"),
      ("onlooker", "ann", "forbidden"),
    ] {
      expect send(connection, client.replace_token(name)) == [:refused(reason)]
    }

    expect send("ann", client.check_paint()) == [:paint(100)]
    join(["cy"])
  })
}

test "replacing a token is logged, and its connections can watch until they ask for more" {
  with_server(paint: 1000, () => {
    join(["ann", "bob"])
    first_tile = Rectangle { x: 0, y: 0, width: 32, height: 32 }
    var screen = look("ann", first_tile)
    since = checkpoint()
    expect send("mod", client.enroll("ann")) == [:refused("name_taken")]
    expect send("mod", client.replace_token("cy")) == [:refused("no_such_painter")]
    expect since.log_lines() == []
    _ = replace_token("ann")
    expect since.log_lines() == [`"mod" replaced the token of ann`]

    wait(11s)
    expect send("bob", client.dot(3, 1, 0)) is [:drawn(..)]
    expect screen.apply(receive("ann")) == [] and screen.color_at(1, 0) == 3
    expect send("ann", client.watch(first_tile, screen.held())) == [:ok]
    expect send_last("ann", client.check_paint()) == [:refused("bad_token")]
  })
}

test "enrolling a painter is logged" {
  with_server(() => {
    since = checkpoint()
    _ = enroll("ann")
    expect since.log_lines() == [`"mod" enrolled ann`]
  })
}

test "a token stays replaced across a power failure" {
  with_server(() => {
    (first_token, second_token) = (enroll("ann"), replace_token("ann"))
    power_loss()
    start([])
    connect_as("ann", second_token)
    expect send("ann", client.sign_in(first_token)) == [:refused("bad_token")]
  })
}

// ## Paint

test "a caller is told the ration, and a new painter has all of it" {
  with_server(() => {
    expect send("ann", client.greeting) is [:hello(100, 3_600_000, _)]
    expect send("ann", client.check_paint()) == [:refused("forbidden")]
    expect send("ann", client.sign_in(enroll("ann")) + client.check_paint()) == [:ok, :paint(100)]
  })
}

// Returns requests for `count` dots in a row.
fn dots(count: Size, y: Int) -> List<u8> {
  List.filled_by(count, x => client.dot(3, x, y)).join([])
}

test "a painter who has run out waits for paint to refill" {
  with_server(() => {
    join(["ann"])
    expect send("ann", dots(101, 0)).last_items(2) is [:drawn(1, 0), :refused("no_paint")]
    expect marks_at(100, 0) == []

    move_clock(2h)
    expect send("ann", dots(3, 1)) is [:drawn(1, 1), :drawn(1, 0), :refused("no_paint")]
  })
}

test "a painter's connections can't spend the same paint at once" {
  with_server(() => {
    token = enroll("ann")
    for i in 0..3 { connect_as("ann-{i}", token) }
    _ = send("ann-0", dots(98, 9))

    replies = simulate(only: [], () => tasks.map_index(3, i => send("ann-{i}", dots(2, i))))
    expect replies.join([]).count(reply => reply is :drawn(..)) == 2
    expect replies.join([]).count(reply => reply is :refused("no_paint")) == 4
  })
}

test "neither a new token nor a restart gives paint back" {
  with_server(() => {
    join(["ann"])
    _ = send("ann", dots(3, 0))
    token = replace_token("ann")
    power_loss()
    start([])
    connect_as("ann again", token)
    expect send("ann again", client.check_paint()) == [:paint(97)]
  })
}

// Restarts the server with another capacity, and signs "mod" and "ann" in again.
fn restart_with_capacity(capacity: Int, anns_token: Str) {
  start(arguments(paint: capacity, refill: 1h))
  for (name, token) in [("mod", moderator_token), ("ann", anns_token)] {
    close(name)
    expect send(name, client.greeting) is [:hello(told, _, _)] and told == capacity
    expect send(name, client.sign_in(token)) == [:ok]
  }
}

test "a smaller capacity holds a painter's paint down, and a larger one adds none" {
  with_server(paint: 1000, () => {
    token = enroll("ann")
    connect_as("ann", token)
    join(["bob"])
    expect send("ann", client.line(12, 0, 0, 9, 0)) == [:drawn(10, 990)]

    restart_with_capacity(50, token)
    expect send("ann", client.check_paint()) == [:paint(50)]

    restart_with_capacity(2000, token)
    expect send("ann", client.check_paint()) == [:paint(990)]
    join(["cy"])
    expect send("cy", client.check_paint()) == [:paint(2000)]
  })
}

// ## Drawing

test "a pixel keeps each mark, even one in the color that it already had" {
  with_server(() => {
    join(["ann", "bob"])
    expect send("ann", client.dot(15, 65_535, 65_535)) is [:drawn(1, 99)]
    expect send("bob", client.dot(15, 65_535, 65_535)) is [:drawn(1, 99)]
    expect send("bob", client.dot(16, 65_535, 65_535)) == [:refused("out_of_range")]
    expect marks_at(65_535, 65_535) == [("bob", 15), ("ann", 15)]
  })
}

test "INSPECT gives a pixel's latest hundred marks, and an earlier one after an UNDO" {
  with_server(paint: 1000, () => {
    join(["ann", "bob"])
    expect send("bob", client.dot(9, 5, 5)) is [:drawn(..)]
    colors = List.filled_by(100, i => u8(i % 16))
    _ = send("ann", colors.flat_map(color => client.dot(color, 5, 5)))
    anns_marks: List<(Text, u8)> = colors.reversed().map(color => ("ann", color))
    expect marks_at(5, 5) == anns_marks

    expect send("ann", client.undo()) == [:ok]
    expect marks_at(5, 5) == anns_marks[1..] + [("bob", 9)]
  })
}

test "only a painter can draw, and only a moderator can see who did" {
  with_server(() => {
    connect("visitor")
    join(["ann"])
    for name in ["visitor", "mod"] {
      expect send(name, client.dot(1, 0, 0)) == [:refused("forbidden")]
    }

    for name in ["visitor", "ann"] {
      expect send(name, client.inspect(0, 0)) == [:refused("forbidden")]
    }
  })
}

test "a replaced token stops working on a connection that was already open" {
  with_server(() => {
    join(["ann"])
    _ = replace_token("ann")
    request = each(
      client.dot(1, 0, 0),
      client.check_paint(),
      client.undo(),
      client.fill(1, 0, 0, 4096),  // This and the next are too large.
      client.line(1, 0, 0, 9000, 0),
    )
    expect send_last("ann", request) == [:refused("bad_token")]
    expect marks_at(0, 0) == []
  })
}

// ## Watching

const far_away = Rectangle { x: 65_000, y: 65_000, width: 536, height: 536 }

test "a viewer is sent the changes in the tiles that they watch, however long they wait" {
  with_server(() => {
    token = enroll("ann")
    connect("viewer")
    expect send("viewer", client.watch(corner)) == [:ok]
    wait(20m)

    connect_as("ann", token)
    _ = send("ann", client.dot(5, 64, 0) + client.dot(5, 0, 64) + client.dot(5, 34, 1))
    expect receive("viewer") is [:pixels(TileVersion { column: 1, row: 0, .. }, 0, [(34, 5)])]
  })
}

test "panning back sends just what changed meanwhile" {
  with_server(() => {
    join(["ann"])
    connect("viewer")
    var screen = Screen()
    _ = send("ann", client.dot(1, 0, 0) + client.dot(2, 40, 40))
    expect screen.apply(send("viewer", client.watch(corner))) == [:ok]
    expect send("viewer", client.watch(far_away, screen.held())) == [:ok]

    _ = send("ann", client.dot(3, 1, 0))
    expect receive("viewer") == []
    messages = send("viewer", client.watch(corner, screen.held()))
    expect messages is [:pixels(_, _, [(1, 3)]), :ok]
    _ = screen.apply(messages)
    expect [screen.color_at(0, 0), screen.color_at(40, 40), screen.color_at(1, 0)] == [1, 2, 3]
  })
}

test "panning back sends a pixel that changed and changed back, but only once" {
  with_server(paint: 1000, () => {
    join(["ann", "bob"])
    expect send("ann", client.dot(12, 1, 0)) is [:drawn(..)]
    first_tile = Rectangle { x: 0, y: 0, width: 32, height: 32 }
    var screen = onlooker("viewer", first_tile)
    expect send("viewer", client.watch(Rectangle { ..first_tile, x: 1000 })) == [:ok]

    expect send("bob", client.dot(3, 1, 0) + client.undo()) is [:drawn(..), :ok]
    messages = send("viewer", client.watch(first_tile, screen.held()))
    expect messages is [:pixels(_, _, [(1, 12)]), :ok]
    _ = screen.apply(messages)
    expect send("viewer", client.watch(first_tile, screen.held())) == [:ok]
  })
}

test "a viewer who drops a tile while its update is on the way gets all of it on panning back" {
  with_server(() => {
    join(["ann"])
    connect("viewer")
    _ = send("ann", client.dot(1, 0, 0))
    var screen = look("viewer", corner)

    // The viewer hasn't read this dot's update when they pan away.
    _ = send("ann", client.dot(2, 1, 0))
    screen.drop_tiles_outside(far_away)
    messages = send("viewer", client.watch(far_away))
    expect messages is [:pixels(_, _, [(1, 2)]), :ok]
    _ = screen.apply(messages)

    expect screen.apply(send("viewer", client.watch(corner, screen.held()))) == [:ok]
    expect [screen.color_at(0, 0), screen.color_at(1, 0)] == [1, 2]
  })
}

test "a viewer who pans while others paint and strike ends up with the picture" {
  with_server(() => {
    join(["ann", "vandal"])
    connect("viewer")
    _ = send("ann", client.line(1, 30, 0, 33, 0))
    _ = send("vandal", client.line(9, 29, 0, 32, 0))
    var screen = look("viewer", corner)

    there_and_back = client.watch(far_away) + client.watch(corner, screen.held())
    (messages, _, _) = simulate(
      only: [],
      () => tasks.all(
        () => send("viewer", there_and_back),
        () => send("ann", client.dot(2, 32, 0) + client.dot(3, 34, 0)),
        () => send("mod", client.strike_everything("vandal")),
      ),
    )
    expect screen.apply(messages + receive("viewer")) == [:ok, :ok]
    expect List.filled_by(6, i => screen.color_at(29 + i, 0)) == [0, 1, 1, 2, 1, 3]
  })
}

// Has others paint and strike in `strip`, while "viewer" reads nothing. Ann's lines in color 1 are
// more than its connection can hold. After those, color 9 comes and goes, and color 2 stays.
fn paint_past_a_stalled_viewer() {
  join(["ann", "vandal"])
  _ = onlooker("viewer", strip)
  for y in 0..14 {
    expect send("ann", client.line(1, 0, y, 2047, y)) is [:drawn(2048, _)]
  }

  var screen = look("mod", strip)
  expect send("vandal", client.line(9, 2000, 0, 2000, 19)) is [:drawn(20, _)]
  _ = screen.apply(receive("mod"))
  expect screen.count(9) == 20  // Other viewers aren't held up.
  expect send("ann", client.dot(2, 2000, 5)) is [:drawn(1, _)]
  expect screen.apply(send("mod", client.strike_everything("vandal"))) == [:struck(20)]
}

fn shows_what_was_left(screen: Screen) -> Bool {
  (screen.count(1), screen.count(9), screen.color_at(2000, 5)) == (14 * 2048 - 1, 0, 2)
}

test "a viewer who stops reading holds nobody up, and then skips ahead" {
  set_time_limit(120s)
  with_server(paint: 30_000, () => {
    paint_past_a_stalled_viewer()
    var screen = Screen()
    for message in receive("viewer") {
      expect screen.apply([message]) == [] and screen.color_at(2000, 0) != 9
    }

    expect shows_what_was_left(screen)
  })
}

test "a viewer who stops reading for good is dropped, and their tiles serve a new connection" {
  set_time_limit(120s)
  with_server(paint: 30_000, () => {
    paint_past_a_stalled_viewer()
    wait(2m)
    var screen = Screen()
    expect screen.apply(send_last("viewer", [])) == [] and not shows_what_was_left(screen)

    connect("viewer again")
    expect screen.apply(send("viewer again", client.watch(strip, screen.held()))) == [:ok]
    expect shows_what_was_left(screen)
  })
}

test "a stroke that can't be saved is neither shown nor charged" {
  with_server(() => {
    join(["ann"])
    _ = look("mod", corner)
    set_disk_fault(:full)
    expect send("ann", client.dot(1, 0, 0)) == [:refused("try_later")]
    expect receive("mod") == []

    set_disk_fault(:ok)
    wait(1m)
    expect send("ann", client.dot(2, 1, 0)) is [:drawn(1, 99)]
    expect receive("mod") is [:pixels(_, _, [(1, 2)])]
  })
}

test "a reply isn't held back while the next request waits for the disk" {
  with_server(() => {
    join(["ann"])
    set_disk_fault(:slow(3s))
    expect send("ann", client.check_paint() + client.dot(1, 0, 0)) == [:paint(100)]
  })
}

test "a held tile that this canvas never had is replaced" {
  with_server(() => {
    request = client.watch(corner, [TileVersion { column: 1, row: 1, version: 7 }])
    expect send("mod", request) is [:tile(TileVersion { version: 0, .. }, colors), :ok]
      and colors.all(color => color == 0)
  })
}

test "a held tile has to be on the canvas, and a refused pan leaves the view as it was" {
  with_server(() => {
    join(["ann"])
    _ = look("mod", corner)
    for held in [
      TileVersion { column: 2048, row: 0, version: 0 },
      TileVersion { column: 0, row: 2048, version: 0 },
      TileVersion { column: 0, row: 0, version: u64.max_value() },
    ] {
      expect send("mod", client.watch(far_away, [held])) == [:refused("out_of_range")]
    }

    _ = send("ann", client.dot(1, 0, 0))
    expect receive("mod") is [:pixels(_, _, [(0, 1)])]
  })
}

test "a rectangle has to be on the canvas, and not empty or too large" {
  with_server(() => {
    for area in [
      Rectangle { ..corner, width: 0 },
      Rectangle { ..corner, height: 2049 },
      Rectangle { ..far_away, width: 537 },
      Rectangle { ..far_away, height: 537 },
    ] {
      expect send("mod", client.watch(area)) == [:refused("out_of_range")]
    }
  })
}

test "a shutdown doesn't wait for a viewer, and the next start has a new epoch" {
  with_server(() => {
    [hello, :ok] =
      send("viewer", concat([client.greeting, client.watch(corner)])) else panic("no view")
    since = checkpoint()
    send_sigterm()
    expect since.exit_codes() == [0]
    expect checkpoint().at - since.at < 1000

    start([])
    expect send("viewer again", client.greeting) is [next_hello] and next_hello != hello
  })
}

// ## Lines and fills

// Returns a line that cuts off the canvas's top left corner, leaving `size` pixels on each edge.
fn fence(size: Int) -> List<u8> { client.line(3, 0, size, size, 0) }

// Returns the colors of the canvas's top left 4 by 4 pixels.
fn corner_rows() -> List<Text> {
  screen = look("mod", corner)
  List.filled_by(4, y => List.filled_by(4, x => "{screen.color_at(x, y)}").join(""))
}

test "a fill is applied whole, and costs a unit for each pixel" {
  with_server(() => {
    join(["ann"])
    expect send("ann", fence(3) + client.fill(5, 0, 0, 6)) is [:drawn(4, 96), :drawn(6, 90)]
    expect corner_rows() == ["5553", "5530", "5300", "3000"]
  })
}

test "a fill stays as it is when the line that bounded it is struck" {
  with_server(paint: 1000, () => {
    join(["ann", "bob"])
    expect send("bob", fence(3)) is [:drawn(..)]
    expect send("ann", client.fill(5, 0, 0, 6)) == [:drawn(6, 994)]
    expect send("mod", client.strike_everything("bob")) == [:struck(4)]
    expect corner_rows() == ["5550", "5500", "5000", "0000"]
    expect send("ann", client.fill(6, 0, 0, 6)) == [:drawn(6, 988)]
    expect send("ann", client.fill(6, 3, 0, 4096)) == [:refused("too_large")]
  })
}

test "a line or a fill that's refused paints nothing and costs nothing" {
  with_server(() => {
    join(["ann"])
    expect send("ann", fence(13)) is [:drawn(14, 86)]  // It encloses 91 pixels.
    _ = look("mod", corner)
    for (request, reason) in [
      (client.fill(5, 0, 0, 91), "no_paint"),
      (client.fill(5, 0, 0, 90), "too_large"),
      (client.fill(5, 0, 0, 0), "out_of_range"),
      (client.fill(5, 0, 0, 4097), "out_of_range"),
      (client.line(5, 0, 0, 86, 0), "no_paint"),
      (client.line(5, 0, 0, 65_535, 65_535), "too_large"),
    ] {
      expect send("ann", request + client.check_paint()) == [:refused(reason), :paint(86)]
    }

    expect receive("mod") == []
    expect marks_at(0, 0) == []
  })
}

// This runs many times, with a crash, a power loss or a bad disk at each write and sync in turn.
test "whatever fails, a fill is painted and paid for whole or not at all, and a confirmed one is kept" {
  with_server(() => {
    token = enroll("ann")
    connect_as("ann", token)
    expect send("ann", fence(3)) is [:drawn(4, 96)]
    replies = simulate(() => send("ann", client.fill(5, 0, 0, 6)))

    connect_as("ann again", token)
    outcome = (look("ann again", corner).count(5), send("ann again", client.check_paint()))
    expect outcome is (6, [:paint(90)])
      or (outcome is (0, [:paint(96)]) and replies is not [:drawn(..)])
  })
}

// ## Secrets

// Plays a scene on a new canvas, where `under` and then `over` paint, and `over`'s latest line is
// struck. Returns all that a visitor and another painter are sent, apart from the greeting.
fn seen_by_outsiders(world: Str, under: Str, over: Str) -> List<Message> {
  start(["DATA={world}"])
  close("mod")
  connect_as("mod", moderator_token)
  (visitor, cy, first, second) = ("{world}-visitor", "{world}-cy", "{world}-1", "{world}-2")
  token = enroll(under)
  connect_as(first, token)
  connect_as(second, if over == under { token } else { enroll(over) })
  connect_as(cy, enroll("cy"))
  connect(visitor)

  probes = concat([
    client.inspect(0, 0),
    client.inspect(63, 63),
    client.strike_everything("ann"),
    client.survey(corner),
    client.preview("ann", corner),
    client.strike_area("ann", corner),
    client.enroll("ann"),
    client.replace_token("ann"),
    client.check_paint(),
    client.undo(),  // The second time, this takes back a dot from under the others' marks.
    client.fill(4, 0, 0, 1),  // The refusals come first, while the others' marks are on top.
    client.line(4, 0, 0, 200, 0),
    client.dot(4, 3, 0),
    client.fill(4, 0, 0, 6),
    client.watch(corner),
  ])

  var seen = send(visitor, probes) + send(cy, probes)
  expect send(first, fence(3) + client.fill(5, 0, 0, 6)) is [:drawn(..), :drawn(..)]
  seen.append(receive(visitor) + receive(cy))
  expect send(second, client.line(9, 0, 0, 40, 0)) is [:drawn(..)]
  seen.append(send(visitor, probes) + send(cy, probes))

  [:marks([mark])] = send("mod", client.inspect(40, 0)) else panic("there's one mark")
  expect mark.painter == over
  expect send("mod", client.strike(over, mark.time, mark.time)) == [:struck(41)]
  seen + send(visitor, probes) + send(cy, probes) + send_last(visitor, client.sign_in("ann"))
}

test "an outsider is sent the same, whoever painted and whatever the tokens are" {
  with_server(() => {
    (under, over) = each(("bob", "ann"), ("ann", "ann"), ("a-much-longer-name", "z"))
    expect seen_by_outsiders("one", "ann", "bob") == seen_by_outsiders("two", under, over)
  })
}

test "a token is never logged or saved, even when it's refused or the disk fails" {
  with_server(() => {
    since = checkpoint()
    (replaced, token) = (enroll("annabel"), replace_token("annabel"))
    connect_as("ann", token)
    expect send("ann", client.dot(1, 0, 0)) is [:drawn(..)]
    expect send("mod", client.sign_in(moderator_token)) == [:ok]
    connect("stranger")
    expect send_last("stranger", client.sign_in(replaced)) == [:refused("bad_token")]
    set_disk_fault(:full)
    expect send("ann", client.dot(1, 0, 0)) == [:refused("try_later")]

    // The name shows that these checks can find a text.
    expect since.places_reached("annabel") == [:log] and count_writes_containing("annabel") > 0
    for secret in [replaced, token, moderator_token] {
      expect since.places_reached(secret) == [] and count_writes_containing(secret) == 0
    }
  })
}

test "each token is 16 new random bytes" {
  with_server(() => {
    tokens = [enroll("ann"), replace_token("ann"), enroll("bob")]
    start(["DATA=other"])
    close("mod")
    connect_as("mod", moderator_token)
    expect Set.of(tokens[..] + [enroll("ann")]).size == 4
    expect tokens.all(token => codec.from_hex(token)?.size == 16)
  })
}
